// The page's state. Everything in the kitchen follows from a match, the answers and the clock.
import ./rules/kitchen { replay }
import ./rules/matchday { Matchday }
import ./rules/menu { Answer }
import ./rules/ticket { next_ticket }
import ./rules/timetable { Timetable, closing }

const quiet_minute = 180ms
const rush_minute = 450ms

// An answered ticket stays up for this long, so that a double click can't answer the next one too.
const stamping_time = 400ms

var answers: List<Answer> = []
var clock: Size = 0

pub live day = Matchday(1)
pub live kitchen = replay(@day.orders[..@clock], @answers)
pub live now = @kitchen.now
pub live is_closed = @now == closing

pub live added_time = @day.fixture.announced_time(@now)
pub live timetable = Timetable.expected(@added_time)
pub live is_rush = @timetable.next_rush(@now) is some(rush) and rush.start <= @now

// The last ticket stays up, stamped with its answer, until there's another call to ask.
pub live is_asking = @kitchen.calling() is not none and not answer.running
pub live stamp = if @is_asking { none } else { @answers.last() }

pub live ticket =
  next_ticket(@day, if @stamp is none { @answers[..] } else { @answers[..@answers.size - 1] })

pub action answer(choice: Answer) {
  skip if running

  if @kitchen.calling() is none { return }
  @answers.push(choice)
  await sleep(stamping_time)
}

task run_clock {
  run while @kitchen.calling() is none and not @is_closed

  loop {
    await sleep(if @is_rush { rush_minute } else { quiet_minute })
    @clock = min(@now + 1, closing)
  }
}
