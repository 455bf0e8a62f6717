import ../helpers { idle }
import ./menu { standard_menu }

test "chips go on sale after six minutes, and are thrown away ten minutes later" {
  var station = Station(:chips, standard_menu.chips)
  station.cook(40)
  for _ in 0..5 { station.serve(1) }
  expect station.stock() == Stock { cooking: 40, held: 0, sold: 0, discarded: 0 }
  station.serve(1)
  expect station.stock() == Stock { cooking: 0, held: 40, sold: 0, discarded: 0 }
  for _ in 0..9 { station.serve(1) }
  expect station.stock() == Stock { cooking: 0, held: 31, sold: 9, discarded: 0 }
  for _ in 0..5 { station.serve(1) }
  expect station.stock() == Stock { cooking: 0, held: 0, sold: 10, discarded: 30 }
  expect station.profit() == 10 * 5 - 40 * 2
}

test "an order empties the older tray before it starts on the newer" {
  var station = Station(:chips, standard_menu.chips)
  station.cook(20)
  idle(edit station, 6)
  station.cook(40)
  idle(edit station, 6)
  station.serve(25)
  expect station.trays.map(tray => tray.sold) == [20, 5]
  expect station.sales.last() == Sales { sold: 25, is_sold_out: false }
  station.serve(99)
  expect station.sales.last() == Sales { sold: 35, is_sold_out: true }
}

test "an oven takes one tray at a time, and none that would finish after closing" {
  var station = Station(:pies, standard_menu.pies)
  station.cook(24)
  idle(edit station, 13)
  expect not station.can_cook()
  idle(edit station, 1)
  expect station.can_cook()
  idle(edit station, 91)
  expect station.can_cook()
  idle(edit station, 1)
  expect not station.can_cook()
}

test "what's on the shelf at closing is thrown away" {
  var station = Station(:pies, standard_menu.pies)
  idle(edit station, 100)
  station.cook(24)
  idle(edit station, 20)
  expect station.stock() == Stock { cooking: 0, held: 0, sold: 0, discarded: 24 }
}

type Few = Int where 0 <= it <= 9
type Steps = List<(Few, Few)> where it.size >= 1

test "a station agrees with a model that tracks each portion by itself" (
  dish: Dish,
  figures: Figures,
  steps: Steps,
) {
  // The model has the minute at which each unsold portion is ready.
  var station = Station(dish, figures), model = List<Int>(), discarded = 0
  for now in 0..closing - 1 {
    (portions, orders) = steps[now % steps.size]
    if station.can_cook() {
      station.cook(portions * 9)
      model.grow_by(portions * 9, now + figures.cook_minutes)
    }

    station.serve(orders)
    var sold = 0
    while sold < orders and model.first() is some(ready) and ready <= now {
      _ = model.remove(0)
      sold += 1
    }

    discarded += model.count(ready => ready + figures.hold_minutes == now + 1)
    model.retain(ready => ready + figures.hold_minutes > now + 1)
    stock = station.stock()
    expect station.sales[now].sold == sold and stock.discarded == discarded
    expect stock.held == model.count(ready => ready <= now + 1)
    expect stock.cooking == model.count(ready => ready > now + 1)
  }
}
