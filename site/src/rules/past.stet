// What it means for two matches to look alike so far, and the proof that they then have the same
// kitchen. So whatever goes only by that, such as the advice, comes out the same for both. Nothing
// here is ever run.
import ./kitchen { Kitchen, replay }
import ./matchday { Matchday, Orders }
import ./menu { Answer, Menu }
import ./station { Station }
import ./timetable { closing, half_length, kickoff }

// The clock has run to `clock`, or to the first call that has no answer. The matches are played in
// the same kitchen, and have had the same orders so far, or just the same sales, and the same added
// time if the 45 minutes are up.
pub spec fn look_alike(day: Matchday, other: Matchday, clock: Size, answers: [Answer]) -> Bool {
  if clock > closing or other.menu != day.menu { return false }

  // Like every proof here, this leaves out a replay that panics.
  if not (replay(other.menu, other.orders[..clock], answers) returns _) { return false }

  kitchen = replay(day.menu, day.orders[..clock], answers)
  has_same_orders = other.orders[..kitchen.now] == day.orders[..kitchen.now]
  has_same_sales = have_same_sales(kitchen, replay(other.menu, other.orders[..clock], answers))
  (has_same_orders or has_same_sales)
    and (kitchen.now < kickoff + half_length or other.fixture.timetable == day.fixture.timetable)
}

// Whether two kitchens' tills have rung up the same number of each dish, in each minute so far.
pub spec fn have_same_sales(kitchen: Kitchen, other: Kitchen) -> Bool {
  kitchen.now == other.now and every i, station in kitchen.stations {
    every minute, sales in station.sales { sales.sold == other.stations[i].sales[minute].sold }
  }
}

// Either the orders so far are the same, and the kitchen can't see the future, or just the sales
// are, and it can't see the people that it turned away.
pub proof fn alike_days_have_one_kitchen(
  day: Matchday,
  other: Matchday,
  clock: Size,
  answers: [Answer],
) {
  require look_alike(day, other, clock, answers)

  spec kitchen = replay(day.menu, day.orders[..clock], answers)

  claim replay(other.menu, other.orders[..clock], answers) == kitchen
  claim other.fixture.announced_time(kitchen.now) == day.fixture.announced_time(kitchen.now)

  if other.orders[..kitchen.now] != day.orders[..kitchen.now] {
    only_sales_are_seen(day.menu, day.orders[..clock], other.orders[..clock], answers)
  } else if kitchen.calling() is not none {
    the_future_is_hidden(day.menu, day.orders[..clock], other.orders[..clock], answers)
  }
}

// When a call is put to the cook, the kitchen is just as it would be with any other orders to come.
pub proof fn the_future_is_hidden(
  menu: Menu,
  orders: [Orders],
  others: [Orders],
  answers: [Answer],
) {
  require orders.size <= closing and others.size <= closing

  spec kitchen = replay(menu, orders, answers)

  require kitchen.calling() is not none
  require kitchen.now <= others.size and others[..kitchen.now] == orders[..kitchen.now]

  claim replay(menu, others, answers) == kitchen

  decreases orders.size + others.size

  if kitchen.now < orders.size {
    the_future_is_hidden(menu, orders[..orders.size - 1], others, answers)
  } else if kitchen.now < others.size {
    the_future_is_hidden(menu, orders, others[..others.size - 1], answers)
  }
}

// A kitchen keeps no trace of the people that it turned away. Crowds that bought the same leave it
// just the same, however many of them found a shelf empty.
pub proof fn only_sales_are_seen(
  menu: Menu,
  orders: [Orders],
  others: [Orders],
  answers: [Answer],
) {
  require orders.size == others.size <= closing
  require have_same_sales(replay(menu, orders, answers), replay(menu, others, answers))

  claim replay(menu, orders, answers) == replay(menu, others, answers)

  if orders.size > 0 {
    spec last = orders.size - 1
    spec before = replay(menu, orders[..last], answers)
    sales_are_kept(menu, orders, answers)
    sales_are_kept(menu, others, answers)
    only_sales_are_seen(menu, orders[..last], others[..last], answers)
    if before.calling() is none {
      a_minute_shows_only_sales(before, orders[last], others[last])
    }
  }
}

// The same holds of a single minute.
proof fn a_minute_shows_only_sales(kitchen: Kitchen, orders: Orders, others: Orders) {
  require kitchen.now < closing and kitchen.calling() is none
  require have_same_sales(kitchen.after_serving(orders), kitchen.after_serving(others))

  claim kitchen.after_serving(orders) == kitchen.after_serving(others)

  // Each station is left the same, and serving changes nothing else but the clock.
  prove every i, station in kitchen.stations {
    kitchen.after_serving(orders).stations[i] == kitchen.after_serving(others).stations[i]
  } by {
    the_unserved_leave_no_trace(station, orders.of_dish(station.dish), others.of_dish(station.dish))
  }
}

// If two crowds buy the same, it makes no difference to a station how many more wanted to.
pub proof fn the_unserved_leave_no_trace(station: Station, orders: Size, others: Size) {
  require station.now() < closing

  claim if station.after_serving(orders) returns served {
    if station.after_serving(others) returns other {
      if served.sales[station.now()].sold == other.sales[station.now()].sold { served == other }
    }
  }
}

// A later minute doesn't change the sales that came before it.
proof fn sales_are_kept(menu: Menu, orders: [Orders], answers: [Answer]) {
  require 0 < orders.size <= closing

  spec before = replay(menu, orders[..orders.size - 1], answers)
  spec after = replay(menu, orders, answers)

  claim before.now == min(after.now, orders.size - 1)
  claim every i, station in before.stations {
    every minute, sales in station.sales { after.stations[i].sales[minute] == sales }
  }
}
