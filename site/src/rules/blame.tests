import ./menu { Answer }

// Chips cook for six minutes and keep for ten, and a full tray has 60.
fn blame_for_chips(answers: [(Size, Answer)], missed: [(Int, Size)]) -> List<Size> {
  var by_minute = List.filled(40, Size(0))
  for (minute, people) in missed { by_minute[minute] = people }

  shortages(answers.map(((minute, answer)) => Call { dish: :chips, minute, answer }), by_minute)
}

test "a wait is blamed for just the minutes in which its batch would have been on sale" {
  expect blame_for_chips([(20, :wait)], [(25, 1), (26, 2), (35, 4), (36, 8)]) == [6]
}

test "a wait of thirteen minutes is blamed for all thirteen, though chips only keep for ten" {
  expect blame_for_chips([(0, :wait)], [(5, 1), (6, 2), (18, 4), (19, 8)]) == [6]
}

test "a half is blamed for no more than the other half, and a full for nothing" {
  expect blame_for_chips([(0, :half)], [(8, 25), (9, 25)]) == [30]
  expect blame_for_chips([(0, :full)], [(8, 25)]) == [0]
}

test "the latest call is blamed first, and an earlier one for the rest" {
  expect blame_for_chips([(0, :half), (6, :half)], [(13, 40)]) == [10, 30]
}

test "the later of two halves answers for those that only it could have served" {
  // Both halves would have been on sale at minute 13, and only the second at minute 18.
  expect blame_for_chips([(0, :half), (6, :half)], [(13, 30), (18, 30)]) == [30, 30]
}

test "a wait that only delayed a batch is only blamed for the delay" {
  expect blame_for_chips([(0, :wait), (3, :full)], [(8, 2), (9, 5)]) == [2, 0]
  expect blame_for_chips([(0, :wait), (6, :full)], [(8, 2), (14, 5)]) == [7, 0]
}

test "with no calls there's nothing to blame" { expect blame_for_chips([], [(8, 2)]).is_empty() }
