import crc
import random
import ./advice { follow_advice }
import ./matchday { Fixture, MatchNumber, Orders }
import ./review { perfect_profit, review }
import ./timetable { Timetable }
import ./wording { pounds, reason }

// The answers to the calls before this minute, from a cook who takes the advice.
fn advised_before(day: Matchday, minute: Int) -> List<Answer> {
  follow_advice(day).calls.filter(call => call.minute < minute).map(call => call.answer)
}

// The proofs would say little if only a match and its copy looked alike.
test "matches look alike though they differ in who was turned away, and in all that's to come" {
  day = Matchday(1)
  answers = advised_before(day, 60)
  kitchen = replay(day.menu, day.orders, answers)
  mobbed = List.filled_by(kitchen.now, minute => {
    runs_out = kitchen.station(:wings).sales[minute].is_sold_out
    if runs_out { Orders { ..day.orders[minute], wings: 500 } } else { day.orders[minute] }
  })

  other = Matchday {
    fixture: Fixture { ..Matchday(2).fixture, timetable: Timetable { added: 1 } },
    menu: day.menu,
    orders: mobbed + Matchday(2).orders[kitchen.now..],
  }

  expect mobbed != day.orders[..kitchen.now] and day.fixture.timetable.added == 4
  claim look_alike(day, other, closing, answers)
  claim not look_alike(day, Matchday(2), closing, answers)
  expect next_ticket(day, answers) is some(ticket) and next_ticket(other, answers) == ticket
}

test "the added time counts as soon as it's shown" {
  day = Matchday(1)
  other = Matchday { ..day, fixture: Fixture { ..day.fixture, timetable: Timetable { added: 1 } } }
  answers = advised_before(day, 85)
  (late, early) = (next_ticket(day, answers), next_ticket(other, answers))
  expect late?.advice != early?.advice and late?.countdown != early?.countdown
}

// The advice at each call of a shift, and all that its report says of each call.
fn transcript(day: Matchday, answers: [Answer]) -> Text {
  kitchen = replay(day.menu, day.orders, answers)
  var text = "{pounds(kitchen.profit())} {pounds(perfect_profit(day))}"
  for i, verdict in review(day, kitchen) {
    ticket = next_ticket(day, answers[..i]) else panic("each verdict had a ticket")
    text.add("\n{verdict.minute} {ticket.appetite} {reason(ticket.figures, ticket.advice)}")
    for outlook in ticket.advice.outlooks { text.add(" {outlook.sold} {pounds(outlook.profit)}") }
    text.add(" {verdict.advised.name} {verdict.best.name} {pounds(verdict.loss)}")
    text.add(" {verdict.binned} {verdict.blamed_for}")
  }

  text
}

// Each match gets its own run of random answers.
fn checksum_of_matches(first: MatchNumber, last: MatchNumber) -> u32 {
  var checksum: u32 = 0
  for number in first..=last {
    var rng = random.new(number)
    answers = List.filled_by(100, _ => Answer.all[rng.below(3)])
    checksum = crc.crc32(checksum, transcript(Matchday(MatchNumber(number)), answers))
  }

  checksum
}

// Only a change to the rules of the game should change this checksum.
test "in the standard kitchen, matches keep their advice, profits and verdicts" {
  expect checksum_of_matches(1, 10) == 2642821976
}
