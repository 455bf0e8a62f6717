import ./advice { follow_advice }
import ./matchday { Fixture, Orders }
import ./timetable { Timetable }

// The answers to the calls before this minute, from a cook who takes the advice.
fn advised_before(day: Matchday, minute: Int) -> List<Answer> {
  follow_advice(day).calls.filter(call => call.minute < minute).map(call => call.answer)
}

// The proofs would say little if only a match and its copy looked alike.
test "matches look alike though they differ in who was turned away, and in all that's to come" {
  day = Matchday(1)
  answers = advised_before(day, 60)
  kitchen = replay(day.orders, answers)
  mobbed = List.filled_by(kitchen.now, minute => {
    runs_out = kitchen.station(:wings).sales[minute].is_sold_out
    if runs_out { Orders { ..day.orders[minute], wings: 500 } } else { day.orders[minute] }
  })

  other = Matchday {
    fixture: Fixture { ..Matchday(2).fixture, timetable: Timetable { added: 1 } },
    orders: mobbed + Matchday(2).orders[kitchen.now..],
  }

  expect mobbed != day.orders[..kitchen.now] and day.fixture.timetable.added == 4
  claim look_alike(day, other, closing, answers)
  claim not look_alike(day, Matchday(2), closing, answers)
  expect next_ticket(day, answers) is some(ticket) and next_ticket(other, answers) == ticket
}

test "the added time counts as soon as it's shown" {
  day = Matchday(1)
  other = Matchday { ..day, fixture: Fixture { ..day.fixture, timetable: Timetable { added: 1 } } }
  answers = advised_before(day, 85)
  (late, early) = (next_ticket(day, answers), next_ticket(other, answers))
  expect late?.advice != early?.advice and late?.countdown != early?.countdown
}
