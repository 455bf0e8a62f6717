// Guesses a dish's coming orders from its sales so far. It's never given the match itself.
import ./menu { Dish, UsualOrders }
import ./station { Station }
import ./timetable {
  AddedTime, Timetable, closing, least_added_time, most_added_time, usual_added_time,
}
import ./usual { usual_per_minute }

// The forecast starts as if it had seen this many portions sell at the usual pace, so that the
// first few customers don't swing it wildly.
const prior_portions = 20.0

// How far the crowd's appetite may be from the guess. There's less doubt once halftime has begun.
const doubt_before_halftime = 0.25
const doubt_from_halftime = 0.15

// `appetite` is 1 for a crowd that places the dish's `usual_orders` in a match, and 1.2 for one
// that buys a fifth more.
pub data Forecast { dish: Dish, usual_orders: UsualOrders, timetable: Timetable, appetite: F64 }

// `added` is the first half's added time, if that has been announced.
pub fn Forecast.new(station: Station, added: AddedTime?) -> Forecast {
  timetable = Timetable.expected(added)
  usual_orders = station.figures.usual_orders
  var sold = prior_portions, usual = prior_portions
  for minute, sales in station.sales {
    // An empty shelf sells nothing however hungry the crowd is, so those minutes aren't evidence.
    if sales.is_sold_out { continue }
    sold += F64(sales.sold)
    usual += usual_per_minute(usual_orders, timetable, minute)
  }

  Forecast { dish: station.dish, usual_orders, timetable, appetite: sold / usual }
}

pub fn Forecast.orders_at(self, minute: Int) -> F64 {
  @appetite * usual_per_minute(@usual_orders, @timetable, minute)
}

// Each minute's orders in whole people. The fractions carry over, so a slow trickle still adds up.
pub fn Forecast.whole_orders(self) -> List<Size> {
  var orders = List<Size>(), carried = 0.5
  for minute in 0..closing {
    carried += @orders_at(minute)
    people = carried.floor()
    orders.push(Size(people.to_int() else panic("a forecast is always finite")))
    carried -= people
  }

  orders
}

// The ways that the rest of the day might go: quieter or busier than the forecast, and with an
// early or a late whistle until the added time is announced.
pub fn possibilities(station: Station, added: AddedTime?) -> List<Forecast> {
  likeliest = Forecast(station, added)
  has_seen_halftime = station.now() > likeliest.timetable.halftime()
  doubt = if has_seen_halftime { doubt_from_halftime } else { doubt_before_halftime }
  whistles: List<AddedTime> = if added is some(known) {
    [known]
  } else {
    [least_added_time, usual_added_time, most_added_time]
  }

  var forecasts = List<Forecast>()
  for whistle in whistles {
    for error in [-doubt, 0.0, doubt] {
      appetite = likeliest.appetite * (1.0 + error)
      forecasts.push(Forecast { ..likeliest, timetable: Timetable { added: whistle }, appetite })
    }
  }

  forecasts
}
