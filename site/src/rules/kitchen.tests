import ../helpers { Pattern }
import ./menu { standard_menu }

const steady: List<Orders> = List.filled(closing, Orders { pies: 1, wings: 2, chips: 4 })

test "all three appliances call at opening, and the clock waits for their answers" {
  expect replay(standard_menu, steady, []).calling() == :pies
  expect replay(standard_menu, steady, [:full]).calling() == :wings
  kitchen = replay(standard_menu, steady, [:full, :half])
  expect kitchen.calling() == :chips and kitchen.now == 0
  expect kitchen.stations.map(station => station.stock().cooking) == [60, 22, 0]
}

test "the queue has whichever appliance comes free first at its head" {
  kitchen = replay(standard_menu, steady, [:full, :half, :full])
  expect kitchen.now == 6 and kitchen.calling() == :chips
  expect kitchen.queue().map(due => (due.dish, due.minute))
    == [(:chips, 6), (:wings, 9), (:pies, 14)]
}

test "an answer isn't used before its call has come" {
  kitchen = replay(standard_menu, steady[..5], [:full, :half, :full, :half])
  expect kitchen.now == 5 and kitchen.calling() is none and kitchen.calls.size == 3
}

test "whoever isn't served is turned away" {
  kitchen = replay(standard_menu, steady, [:full, :full, :half, :wait, :full, :wait])
  expect kitchen.now == 14
  expect turned_away(kitchen.station(:chips), steady) == [4, 4, 4, 4, 4, 4, 0, 0, 0, 0, 0, 0, 0, 2]
  expect kitchen.profit() == 30 * 3 + 10 * 4
}

test "any answers reach closing, through the calls that the queue promised" (
  menu: Menu,
  pattern: Pattern,
) {
  var kitchen = Kitchen(menu)
  while kitchen.queue().first() is some(due) {
    expect kitchen.run_to_call(steady) == due.dish and kitchen.now == due.minute
    kitchen.answer(pattern[kitchen.calls.size % pattern.size])
  }

  expect kitchen.run_to_call(steady) is none and kitchen.now == closing
  expect replay(menu, steady, kitchen.calls.map(call => call.answer) + [:full]) == kitchen
  cooked = kitchen.calls.sum(call => menu.figures(call.dish).portions(call.answer))
  expect cooked == kitchen.stations.sum(station => station.stock().sold + station.stock().discarded)
}
