import ../helpers { idle }
import ./menu { Figures, standard_menu }

// A station with a tray of pies that's ready at minute 14, and these orders in minutes 15 to 24. A
// usual crowd orders 1.05 pies in each of those.
fn after_ten_minutes(portions: Size, orders: Size) -> Station {
  var station = Station(:pies, standard_menu.pies)
  station.cook(portions)
  for minute in 0..25 {
    station.serve(if minute < 15 { 0 } else { orders })
  }

  station
}

fn is_near(a: F64, b: F64) -> Bool { (a - b).abs() < 0.000001 }

test "the appetite starts at the usual, and follows the sales" {
  expect Forecast(Station(:pies, standard_menu.pies), none).appetite == 1.0
  expect is_near(Forecast(after_ten_minutes(60, 3), none).appetite, 50.0 / 30.5)
  expect is_near(Forecast(after_ten_minutes(60, 0), none).appetite, 20.0 / 30.5)
}

test "selling out isn't mistaken for a quiet crowd" {
  expect is_near(Forecast(after_ten_minutes(30, 10), none).appetite, 40.0 / 22.1)
}

test "a trickle of less than one order a minute isn't rounded away" {
  expect Forecast(Station(:pies, standard_menu.pies), none).whole_orders()[40..80].sum() == 17
}

test "once the added time is announced, every possibility has it" {
  station = Station(:wings, standard_menu.wings)
  expect possibilities(station, 2).map(future => future.timetable.added) == [2, 2, 2]
  expect possibilities(station, 2).map(future => future.appetite) == [0.75, 1.0, 1.25]
  expect possibilities(station, none).size == 9
}

test "an early whistle isn't mistaken for a hungry crowd" {
  var station = Station(:pies, standard_menu.pies)
  for minute in 0..90 {
    if minute == 70 { station.cook(60) }
    station.serve(7)
  }

  // 42 pies have sold in six minutes. With one added minute, four of those were in halftime, and a
  // usual crowd would have bought 45.36. With five, none were, and it would have bought 6.3.
  expect is_near(Forecast(station, 1).appetite, 62.0 / 65.36)
  expect is_near(Forecast(station, 5).appetite, 62.0 / 26.3)
}

test "there's less doubt about the crowd once a minute of halftime has been seen" {
  var station = Station(:wings, standard_menu.wings)
  idle(edit station, 87)
  expect possibilities(station, 2).map(future => future.appetite) == [0.75, 1.0, 1.25]
  station.serve(0)
  expect possibilities(station, 2).map(future => future.appetite) == [0.85, 1.0, 1.15]
}

test "the adviser expects a crowd of the kitchen's usual size" {
  doubled = Forecast(Station(:pies, Figures { ..standard_menu.pies, usual_orders: 420 }), none)
  expect doubled.appetite == 1.0 and is_near(doubled.orders_at(90), 2.0 * 12.18)
}
