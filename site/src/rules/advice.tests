import ../helpers { idle }
import ./matchday { Orders }
import ./menu { Dish, Figures, Menu, standard_menu }
import ./planner { best_possible }

test "the advice is to wait in the lull, fill the fryer for halftime, and stop after it" {
  var station = Station(:chips, standard_menu.chips)
  idle(edit station, 55)
  expect advise(station, 55, none).answer == :wait
  idle(edit station, 30)
  expect advise(station, 85, 3).answer == :full
  idle(edit station, 18)
  expect advise(station, 103, 3).answer == :wait
}

test "a batch that's sure to be wasted is regretted by what it costs" {
  // It would be on the shelf for just the first minute after the gates open, and sell about one.
  advice = advise(Station(:chips, standard_menu.chips), 0, none)
  expect advice.outlook(:full).sold == 1
  expect advice.regret(:wait) == 0 and advice.regret(:full) - advice.regret(:half) == 30 * 2
}

test "the people who were turned away make no difference to the advice" {
  day = Matchday(each(1..=3))
  var kitchen = Kitchen(day.menu), mobbed = Kitchen(day.menu)
  for orders in day.orders {
    while advice_for(kitchen, day.fixture) is some(advice) {
      expect advice_for(mobbed, day.fixture) == advice
      kitchen.answer(advice.answer)
      mobbed.answer(advice.answer)
    }

    mob = Dish.all.map(dish => {
      runs_out = kitchen.station(dish).stock().held <= orders.of_dish(dish)
      if runs_out { Size(500) } else { orders.of_dish(dish) }
    })

    kitchen.serve(orders)
    mobbed.serve(Orders { pies: mob[0], wings: mob[1], chips: mob[2] })
  }
}

test "following the advice makes at least two thirds of what hindsight could" {
  day = Matchday(each(1..=10))
  best = Dish.all.sum(dish => best_possible(dish, day.menu.figures(dish), day.orders_of(dish)))
  expect best * 2 <= follow_advice(day).profit() * 3 <= best * 3
}

test "the advice can lose money on a dish with an ordinary margin, as README.md warns" {
  wings = Figures {
    cook_minutes: 30,
    hold_minutes: 22,
    full_batch: 96,
    cost: 3.33,
    price: 5.39,
    usual_orders: 155,
  }

  day = Matchday(1841, menu: Menu { ..standard_menu, wings })
  expect follow_advice(day).station(:wings).profit() == -55.57
}

fn mean_profit(profits: [Pounds]) -> Pounds {
  average(profits.map(profit => Outcome { sold: 0, profit })).profit
}

test mean_profit {
  [1.49, 1.49, 1.51]    => 1
  [1.49, 1.49, 1.52]    => 2
  [-0.40, -0.40, -0.90] => -1
}
