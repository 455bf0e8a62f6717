// The page's state. Everything in the kitchen follows from a match, its menu, the answers and the
// clock.
import storage
import widgets/toasts
import ./rules/advice { forecast_for }
import ./rules/forecast { Forecast }
import ./rules/kitchen { replay, turned_away }
import ./rules/matchday { MatchNumber, Matchday }
import ./rules/menu { Answer, Dish, Menu, standard_menu }
import ./rules/news { news_so_far }
import ./rules/notice { notices_for }
import ./rules/progress { Progress }
import ./rules/ticket { next_ticket }
import ./rules/timetable { Timetable, closing }

const quiet_minute = 180ms
const rush_minute = 450ms

// An answered ticket stays up for this long, so that a double click can't answer the next one too.
const stamping_time = 400ms

// The kitchen stops at the first call that has no answer, so a clock that's set to closing goes
// straight there. That's how a reload or another tab catches up.
var clock: Size = closing

live progress = storage.slot("progress", Progress(), on.outside_change: @clock = closing)
live answers = @progress.value.answers
pub live number = @progress.value.number
pub live menu = @progress.value.menu
pub live is_own_kitchen = @menu != standard_menu

// This has a slot of its own, so that nothing that happens to the shift can change it.
live my_kitchen_slot = storage.slot("my_kitchen", standard_menu)
pub live my_kitchen = @my_kitchen_slot.found

// The match has all that's still to come, so the views aren't given it until the kitchen has
// closed.
live day = Matchday(@number, menu: @menu)
pub live finished_day: Matchday? = if @is_closed { @day } else { none }

pub live kitchen = replay(@day.menu, @day.orders[..@clock], @answers)
pub live now = @kitchen.now
pub live has_begun = not @kitchen.calls.is_empty()
pub live can_undo = @has_begun or @progress.value.kept is not none
pub live is_closed = @now == closing

pub live visitors = @day.fixture.visitors
pub live score = @day.fixture.score(@now)
pub live news = news_so_far(@day.fixture, @now)
pub live added_time = @day.fixture.announced_time(@now)
pub live timetable = Timetable.expected(@added_time)
pub live is_rush = @timetable.next_rush(@now) is some(rush) and rush.start <= @now

pub fn turned_away_from(dish: Dish) -> List<Size> {
  turned_away(@kitchen.station(dish), @day.orders)
}

pub fn forecast(dish: Dish) -> Forecast { forecast_for(@kitchen, @day.fixture, dish) }

// The last ticket stays up, stamped with its answer, until there's another call to ask.
pub live is_asking = @kitchen.calling() is not none and not answer.running
pub live stamp = if @is_asking { none } else { @answers.last() }

pub live ticket =
  next_ticket(@day, if @stamp is none { @answers[..] } else { @answers[..@answers.size - 1] })

pub live notices = notices_for(@kitchen, @day.fixture)

pub action answer(choice: Answer) {
  skip if running

  if @kitchen.calling() is none { return }
  @clock = @now
  _ = save_unless_behind(@progress.value.answered(choice))
  await sleep(stamping_time)
}

pub fn take_advice() {
  if @is_asking and @ticket is some(ticket) { answer(ticket.advice.answer) }
}

pub fn start_match(chosen: MatchNumber) {
  _ = save_and_skip_to_call(@progress.value.started(chosen, @menu))
}

pub fn retake(call: Int) { _ = save_and_skip_to_call(@progress.value.retaken(call)) }

pub fn undo() {
  if @can_undo {
    _ = save_and_skip_to_call(@progress.value.undone(@kitchen.calls.size))
  }
}

// Returns false if the tab had fallen behind, and so has only caught up.
pub fn save_kitchen(chosen_menu: Menu) -> Bool {
  is_saved = start_or_carry_on(@number, chosen_menu)
  if is_saved and chosen_menu != standard_menu { @my_kitchen_slot.set(chosen_menu) }
  is_saved
}

pub fn refresh_my_kitchen() { @my_kitchen_slot.read_again() }

// Starts this match in this kitchen, unless the shift already has both.
pub fn start_or_carry_on(chosen_number: MatchNumber, chosen_menu: Menu) -> Bool {
  next = @progress.value.started_or_carried_on(chosen_number, chosen_menu)

  // A shift that carries on keeps its clock. It's still saved, because that's how a tab finds out
  // that it has fallen behind, and that the real shift may have another match or kitchen by now.
  if next == @progress.value { save_unless_behind(next) } else { save_and_skip_to_call(next) }
}

// Shows the shift at its next call or its report, without playing the minutes before that.
fn save_and_skip_to_call(next: Progress) -> Bool {
  answer.stop()
  @clock = closing
  save_unless_behind(next)
}

// The cook acted on the shift that this tab shows. If another tab has saved since, this one just
// catches up, or else it would erase that work or answer a call that the cook hasn't seen. Returns
// whether it saved.
fn save_unless_behind(next: Progress) -> Bool {
  seen = @progress.value
  @progress.change(it => {
    if it != seen { return false }
    it = next
    true
  })
}

// Saving the upgraded shift is what stops a reload or another tab from saying this again.
task explain_lost_answers {
  run while @progress.value.has_lost_answers

  toasts.show(
    "Your saved answers have been cleared, because the waits have changed and so the calls now come at different times.",
    kind: :warning,
    duration: 0s,
  )
  _ = save_unless_behind(@progress.value.told_of_loss())
}

task run_clock {
  run while @kitchen.calling() is none and not @is_closed

  loop {
    await sleep(if @is_rush { rush_minute } else { quiet_minute })
    @clock = min(@now + 1, closing)
  }
}
