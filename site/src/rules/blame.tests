import ./kitchen { replay }
import ./matchday { MatchNumber, Matchday }
import ./menu { Answer, Dish }

// Chips cook for six minutes and keep for ten, and a full tray has 60.
fn blame_for_chips(answers: [(Size, Answer)], orders: [(Int, Size)]) -> List<Size> {
  var by_minute = List.filled(40, Size(0))
  for (minute, people) in orders { by_minute[minute] = people }

  shortages(answers.map(((minute, answer)) => Call { dish: :chips, minute, answer }), by_minute)
}

test "a wait is blamed for just the minutes in which its batch would have been on sale" {
  expect blame_for_chips([(20, :wait)], [(25, 1), (26, 2), (35, 4), (36, 8)]) == [6]
}

test "a wait of thirteen minutes is blamed for all thirteen, though chips only keep for ten" {
  expect blame_for_chips([(0, :wait)], [(5, 1), (6, 2), (18, 4), (19, 8)]) == [6]
}

test "a half is blamed for no more than the other half, and a full for nothing" {
  expect blame_for_chips([(0, :half)], [(8, 55), (9, 25)]) == [30]
  expect blame_for_chips([(0, :full)], [(8, 85)]) == [0]
}

test "the latest call is blamed first, and an earlier one for the rest" {
  expect blame_for_chips([(0, :half), (6, :half)], [(13, 100)]) == [10, 30]
}

test "the later of two halves answers for those that only it could have served" {
  // Both halves would have been on sale at minute 13, and only the second at minute 18.
  expect blame_for_chips([(0, :half), (6, :half)], [(13, 90), (18, 30)]) == [30, 30]
}

test "a half answers for a shortage after it has expired, if the next tray had to cover for it" {
  // The full tray serves 20 at minute 13, which leaves it 15 short at minute 18.
  expect blame_for_chips([(0, :half), (6, :full)], [(13, 50), (18, 55)]) == [15, 0]
  expect blame_for_chips([(0, :half), (6, :full)], [(13, 30), (18, 75)]) == [0, 0]
}

test "a wait that only delayed a batch is only blamed for the delay" {
  expect blame_for_chips([(0, :wait), (3, :full)], [(8, 2), (9, 65)]) == [2, 0]
  expect blame_for_chips([(0, :wait), (6, :full)], [(8, 2), (14, 65)]) == [7, 0]
}

test "with no calls there's nothing to blame" { expect blame_for_chips([], [(8, 2)]).is_empty() }

test "with no call changed, the line serves as many as the kitchen sold" (
  number: MatchNumber,
  answers: List<Answer>,
  dish: Dish,
) {
  day = Matchday(number)
  kitchen = replay(day.orders, answers + List.filled(100, Answer.half))
  calls = kitchen.calls.filter(call => call.dish == dish)
  expect served(calls, day.orders_of(dish), full_from: calls.size)
    == kitchen.station(dish).stock().sold
}
