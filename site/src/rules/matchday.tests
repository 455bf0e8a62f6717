import ./timetable { gates_open }

fn total(orders: [Orders]) -> Int {
  orders.sum(minute => minute.pies + minute.wings + minute.chips)
}

test "a number always gives the same match, and the next gives another" {
  expect Matchday(7) == Matchday(7)
  expect Matchday(7).orders != Matchday(8).orders
}

test "nobody orders before the gates open, and nobody scores while play is stopped" (
  number: MatchNumber,
) {
  day = Matchday(number)
  expect total(day.orders[..gates_open]) == 0
  expect day.fixture.goals.all(
    goal => day.fixture.timetable.period(goal.minute) is :first_half | :second_half
  )
}

test "over a season, most of the food is ordered in the fifteen minutes of halftime" {
  var at_halftime = 0, all_day = 0
  for number in 1..=20 {
    day = Matchday(number)
    whistle = day.fixture.timetable.halftime()
    at_halftime += total(day.orders[whistle..whistle + 15])
    all_day += total(day.orders)
  }

  expect at_halftime * 2 > all_day
}

test "a twist and a goal only sway the crowd once they've happened" {
  fixture = Fixture {
    ..Matchday(1).fixture,
    twist: :cold_wind,
    twist_minute: 50,
    goals: [Goal { minute: 60, is_home: false }],
  }

  expect [49, 50, 59, 60].map(minute => fixture.sway(:pies, minute)) == [1.0, 1.45, 1.45, 1.276]
  expect fixture.sway(:wings, 50) == 0.8
  expect fixture.score(59) == Score { home: 0, away: 0 }
  expect fixture.score(60) == Score { home: 0, away: 1 }
}

test "a dish's orders so far are the standard's, in proportion to its usual orders, rounded down" (
  number: MatchNumber,
  menu: Menu,
) {
  (day, standard) = (Matchday(number, menu: menu), Matchday(number))
  expect day.fixture == standard.fixture
  for (dish, standard_usual) in [(Dish.pies, 210), (Dish.wings, 160), (Dish.chips, 230)] {
    (orders, standard_orders) = (day.orders_of(dish), standard.orders_of(dish))
    for minute in 0..=closing {
      expect orders[..minute].sum()
        == standard_orders[..minute].sum() * menu.figures(dish).usual_orders / standard_usual
    }
  }
}
