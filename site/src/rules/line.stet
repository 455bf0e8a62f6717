// Proves that planner.stet's line of people is true to a real station. Nothing here is ever run.
import ./calls { asks_again }
import ./menu { Answer, Figures }
import ./station { Station, batch }
import ./timetable { closing }
import ./tray { Tray }

// The place in the line of the first person to order in this minute or later.
pub spec fn place_at(orders: [Size], minute: Int) -> Int {
  orders[..minute.clamp(0, orders.size)].sum()
}

// How many people some trays will serve, and how far along the line they reach.
pub spec data Reach { people: Int, place: Int }

pub spec fn reach_with(older: Reach, tray: Tray, orders: [Size]) -> Reach {
  start = max(older.place, place_at(orders, tray.ready))
  people = (place_at(orders, tray.expires) - start).clamp(0, tray.portions - tray.sold)
  Reach { people: older.people + people, place: start + people }
}

pub spec fn reach_of(trays: [Tray], orders: [Size], now: Int) -> Reach {
  newest = trays.last() else return Reach { people: 0, place: place_at(orders, now) }
  reach_with(reach_of(trays[..trays.size - 1], orders, now), newest, orders)
}

// The most people that the calls from this minute on can serve, past this place in the line.
pub spec fn most_from(figures: Figures, orders: [Size], minute: Size, place: Int) -> Int {
  claim result >= 0
  decreases (max(0, closing - minute), 1)

  if minute + figures.cook_minutes >= closing { return 0 }
  full = most_with(figures, orders, minute, place, :full)
  half = most_with(figures, orders, minute, place, :half)
  max(max(full, half), most_with(figures, orders, minute, place, :wait))
}

// The same, if the call in this minute gets this answer.
pub spec fn most_with(
  figures: Figures,
  orders: [Size],
  minute: Size,
  place: Int,
  answer: Answer,
) -> Int {
  claim result >= 0
  decreases (max(0, closing - minute), 0)

  if minute + figures.cook_minutes >= closing { return 0 }
  reach =
    reach_with(Reach { people: 0, place }, batch(figures, minute, figures.portions(answer)), orders)
  reach.people + most_from(figures, orders, asks_again(figures, minute, answer), reach.place)
}

// What a station has sold, what its trays will sell, and the most that its later batches could.
pub spec fn potential(station: Station, next_call: Size, orders: [Size]) -> Int {
  reach = reach_of(station.trays, orders, station.now())
  station.sales.sum(minute => minute.sold)
    + reach.people
    + most_from(station.figures, orders, next_call, reach.place)
}

pub spec fn best_answer(station: Station, orders: [Size]) -> Answer {
  (figures, now) = (station.figures, station.now())
  place = reach_of(station.trays, orders, now).place
  most = most_from(figures, orders, now, place)
  if most_with(figures, orders, now, place, :full) == most { return :full }
  if most_with(figures, orders, now, place, :half) == most { :half } else { :wait }
}

// No answer raises a station's potential, and the best one keeps it.
pub proof fn an_answer_adds_no_potential(
  station: Station,
  answered: Station,
  answer: Answer,
  orders: [Size],
) {
  spec figures = station.figures
  spec now = station.now()
  spec tray = batch(figures, now, figures.portions(answer))

  require orders.size == closing and station.can_cook()
  require answered.figures == figures and answered.sales == station.sales
  require answered.trays == if answer == :wait { station.trays } else { station.trays + [tray] }

  spec before = potential(station, now, orders)
  spec after = potential(answered, asks_again(figures, now, answer), orders)

  claim after <= before
  claim if answer == best_answer(station, orders) { after == before }

  // The planner takes a wait for an empty tray, which passes over those who come before it's ready.
  spec place = reach_of(station.trays, orders, now).place
  the_gone_are_gone(figures, orders, asks_again(figures, now, answer), place, tray.ready)
}

// A minute's sales are just the ones that the line foresaw.
pub proof fn serving_keeps_potential(station: Station, next_call: Size, orders: [Size]) {
  spec now = station.now()

  require orders.size == closing and now < closing
  require now <= next_call or next_call + station.figures.cook_minutes >= closing

  spec served = station.after_serving(orders[now])

  claim potential(served, next_call, orders) == potential(station, next_call, orders)

  spec place = reach_of(station.trays, orders, now).place
  trays_follow_the_line(station.trays, served.trays, orders, now)
  the_gone_are_gone(station.figures, orders, next_call, place, now + 1)
}

// `served` is what's left of `trays` once this minute's people have bought from them.
proof fn trays_follow_the_line(trays: [Tray], served: [Tray], orders: [Size], now: Size) {
  require orders.size == closing and now < closing and served.size == trays.size
  require every i, tray in trays {
    served[i].ready == tray.ready
      and served[i].expires == tray.expires
      and served[i].portions == tray.portions
      and served[i].sold - tray.sold
        == (orders[now] - trays[..i].sum(older => older.held(now))).clamp(0, tray.held(now))
  }

  require every later in 0..trays.size {
    every earlier in 0..later { trays[earlier].ready <= trays[later].ready }
  }

  spec before = reach_of(trays, orders, now)
  spec after = reach_of(served, orders, now + 1)
  spec sold = min(orders[now], trays.sum(tray => tray.held(now)))

  claim before.people == sold + after.people
  claim after.place == max(before.place, place_at(orders, now + 1))
  claim if every tray in trays { tray.ready <= now } {
    min(before.place, place_at(orders, now + 1)) == place_at(orders, now) + sold
  }

  if trays.size > 0 {
    trays_follow_the_line(trays[..trays.size - 1], served[..trays.size - 1], orders, now)
  }
}

// Those who order before a call's batch could be ready make no difference to it.
proof fn the_gone_are_gone(
  figures: Figures,
  orders: [Size],
  minute: Size,
  place: Int,
  gone_by: Int,
) {
  require orders.size == closing and 0 <= gone_by <= min(minute + figures.cook_minutes, closing)

  claim most_from(figures, orders, minute, max(place, place_at(orders, gone_by)))
    == most_from(figures, orders, minute, place)
}

pub proof fn nothing_sells_after_closing(trays: [Tray], orders: [Size]) {
  require orders.size == closing

  claim reach_of(trays, orders, closing) == Reach { people: 0, place: orders.sum() }

  if trays.size > 0 { nothing_sells_after_closing(trays[..trays.size - 1], orders) }
}
