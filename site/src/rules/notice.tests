import ../helpers { Pattern }
import ./advice { advice_for }
import ./kitchen { replay }
import ./matchday { MatchNumber, Matchday }
import ./menu { Menu }
import ./timetable { AddedTime, Timetable, gates_open }

test "each call in the queue has a notice, with its tray's portions" {
  day = Matchday(1)
  expect notices_for(replay(day.menu, day.orders[..5], [:half, :wait, :wait, :wait]), day.fixture)
    == [
      Notice { dish: :chips, minute: 6, answer: :wait, portions: 0 },
      Notice { dish: :wings, minute: 7, answer: :half, portions: 22 },
      Notice { dish: :pies, minute: 14, answer: :wait, portions: 0 },
    ]
}

// Nothing is learned before the gates open, so until then even a later call's notice is sure.
test "a notice is its ticket's advice, if there's nothing to learn in between" (
  number: MatchNumber,
  menu: Menu,
  pattern: Pattern,
) {
  day = Matchday(number, menu: menu)
  var kitchen = Kitchen(menu), earlier = List<Notice>(), noticed = 0
  while kitchen.run_to_call(day.orders) is some(dish) {
    if kitchen.now <= gates_open or kitchen.now == noticed {
      for notice in earlier.filter(notice => notice.dish == dish) {
        expect notice.minute == kitchen.now
        expect notice.answer == advice_for(kitchen, day.fixture)?.answer
      }
    }

    kitchen.answer(pattern[kitchen.calls.size % pattern.size])
    if kitchen.now <= gates_open or kitchen.calling() is not none {
      earlier = notices_for(kitchen, day.fixture)
      noticed = kitchen.now
    }
  }
}

// The answers to the next calls at this minute, after a shift of waiting.
fn noticed_at(minute: Int, added: AddedTime) -> List<Answer> {
  day = Matchday(1)
  kitchen = replay(day.menu, day.orders[..minute], List.filled(100, Answer.wait))
  fixture = Fixture { ..day.fixture, timetable: Timetable { added } }
  notices_for(kitchen, fixture).map(notice => notice.answer)
}

// It's shown at minute 85, and at minute 84 all three of the next calls are due then.
test "a notice knows the added time once it's shown, and not before" {
  expect noticed_at(84, each(1, 5)) == [:half, :full, :full]
  expect noticed_at(85, 1) == [:wait, :half, :full] and noticed_at(85, 5) == [:half, :full, :full]
}
