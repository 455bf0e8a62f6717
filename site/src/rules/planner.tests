import ../helpers { Pattern, idle }
import ./kitchen { Kitchen }
import ./matchday { MatchNumber, Matchday }
import ./menu { Menu, standard_menu }

fn one_rush(minute: Int, people: Size) -> List<Size> {
  List.filled_by(closing, i => if i == minute { people } else { 0 })
}

test "the best plan for one rush is the one worked out by hand" {
  // Half a tray of chips costs £60, so it takes 13 people at £5 to be worth cooking.
  expect best_possible(:chips, standard_menu.chips, one_rush(90, 12)) == 0
  expect best_possible(:chips, standard_menu.chips, one_rush(90, 13)) == 5
  expect best_possible(:chips, standard_menu.chips, one_rush(90, 50)) == 50 * 5 - 120

  // Chips keep for ten minutes and cook in six, so the shelf never has more than two trays.
  expect best_possible(:chips, standard_menu.chips, one_rush(90, 500)) == 120 * 3
}

test "a new batch only sells to those that the older tray can't serve" {
  var station = Station(:chips, standard_menu.chips)
  station.cook(20)
  idle(edit station, 6)
  expect outcomes(station, 6, one_rush(15, 45)).map(outcome => outcome.sold) == [25, 25, 0]
  expect outcomes(station, 6, one_rush(16, 45)).map(outcome => outcome.sold) == [45, 30, 0]
}

test "a call that's still to come is planned just as it will be, if the orders go as supposed" (
  number: MatchNumber,
  menu: Menu,
  pattern: Pattern,
) {
  day = Matchday(number, menu: menu)
  var kitchen = Kitchen(menu), planned = Map<Dish, List<Outcome>>()
  while kitchen.run_to_call(day.orders) is some(dish) {
    if planned.get(dish) is some(earlier) {
      expect outcomes(kitchen.station(dish), kitchen.now, day.orders_of(dish)) == earlier
    }

    kitchen.answer(pattern[kitchen.calls.size % pattern.size])
    if kitchen.queue().first_where(due => due.dish == dish) is some(due) {
      planned[dish] = outcomes(kitchen.station(dish), due.minute, day.orders_of(dish))
    }
  }
}

test "a real kitchen that follows the plan makes just what was planned" {
  expect_plan_comes_true(Matchday(each(1..=8)))
}

test "a cook's own kitchen that follows the plan makes just what was planned" (
  number: MatchNumber,
  menu: Menu,
) {
  expect_plan_comes_true(Matchday(number, menu: menu))
}

fn expect_plan_comes_true(day: Matchday) {
  var kitchen = Kitchen(day.menu)
  while kitchen.run_to_call(day.orders) is some(dish) {
    planned = outcomes(kitchen.station(dish), kitchen.now, day.orders_of(dish))
    kitchen.answer(Answer.all.max_by(answer => planned[Int(answer)].profit) else :wait)
  }

  for station in kitchen.stations {
    expect station.profit()
      == best_possible(station.dish, station.figures, day.orders_of(station.dish))
  }
}

// Tries every answer to every call that's left, on a real station.
fn best_by_trying(take station: Station, next_call: Int, orders: [Size]) -> Pounds {
  while station.now() < closing and (station.now() < next_call or not station.can_cook()) {
    station.serve(orders[station.now()])
  }

  if not station.can_cook() { return station.profit() }
  profits = Answer.all.map(answer => {
    var tried = copy station
    if answer != :wait { tried.cook(station.figures.portions(answer)) }
    best_by_trying(tried, asks_again(station.figures, station.now(), answer), orders)
  })

  profits.max() else 0
}

test "the plan for halftime is as good as the best of every possible one" {
  dish = each(Dish.pies, Dish.wings, Dish.chips)
  orders = Matchday(each(1..=4)).orders_of(dish)
  var station = Station(dish, standard_menu.figures(dish))
  idle(edit station, 84 - 2 * station.figures.cook_minutes)
  planned = outcomes(station, station.now(), orders).map(outcome => outcome.profit).max()
  expect planned == best_by_trying(station, station.now(), orders)
}

test "in any kitchen, the plan for the last few calls is as good as the best of every possible one" (
  number: MatchNumber,
  menu: Menu,
  dish: Dish,
) {
  orders = Matchday(number, menu: menu).orders_of(dish)
  var station = Station(dish, menu.figures(dish))
  idle(edit station, 98 - station.figures.cook_minutes)
  planned = outcomes(station, station.now(), orders).map(outcome => outcome.profit).max()
  expect planned == best_by_trying(station, station.now(), orders)
}

test "the planner copes with every extreme of the figures, in the busiest match" {
  figures = Figures {
    cook_minutes: each(3, 30),
    hold_minutes: each(5, 60),
    full_batch: each(10, 120),
    cost: each(0.10, 19.99),
    price: 20,
    usual_orders: each(50, 600),
  }

  expect_plan_comes_true(Matchday(7414, menu: Menu { ..standard_menu, chips: figures }))
}
