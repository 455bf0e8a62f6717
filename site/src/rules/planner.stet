// Finds the most profitable way to run a station until closing, supposing that its orders are
// known.
//
// The oldest tray sells first and also expires first, so each tray serves one unbroken run of the
// day's line of people. All that a later call needs to know about the earlier ones is how far
// along that line their trays reach. That leaves few enough states to try every plan.
import ./calls { asks_again }
import ./line { Reach, most_from, most_with, place_at, potential, reach_of }
import ./menu { Answer, Dish, Figures, Pounds }
import ./station { Station, batch }
import ./timetable { closing }
import ./tray { Tray }

// `sold` is how much of an answer's own batch sells. `profit` is what that batch and all the later
// ones make, if every later call gets its best answer.
pub data Outcome { sold: Int, profit: Pounds }

// `price` and `cost` are for one portion, in pence. `ordered_before` has the number of people who
// order before each minute. `best_profits` remembers the answers of `best_profit`. Its plans are
// only proved to be the best when it counts people, at a price of 1 and no cost.
type Planner {
  figures: Figures,
  price: Size,
  cost: Size,
  orders: [Size],
  ordered_before: List<Int>,
  best_profits: Map<Int, Int> = Map(),
}
  claim @orders.size >= closing and @ordered_before.size == closing + 1
  claim every minute, people in @ordered_before { people == place_at(@orders, minute) }
  claim if @price == 1 and @cost == 0 {
    every state, best in @best_profits {
      best == most_from(@figures, @orders, Size(state.floor_mod(closing)), state.floor_div(closing))
    }
  }

fn Planner.new(figures: Figures, orders: [Size], price: Size, cost: Size) -> Planner {
  require orders.size >= closing

  var ordered_before = List.filled(closing + 1, 0)
  for minute in 0..closing {
    ordered_before[minute + 1] = ordered_before[minute] + orders[minute]
  }

  Planner { figures, price, cost, orders, ordered_before }
}

// Returns the outcome of each answer to the station's call, in the order of `Answer.all`. `orders`
// has an entry for every minute of the day, and those that have passed make no difference.
pub fn outcomes(station: Station, orders: [Size]) -> List<Outcome> {
  figures = station.figures
  var planner = Planner(figures, orders, Size(figures.price.units), Size(figures.cost.units))
  reached = planner.cover(station).reached
  Answer.all.map(answer => planner.outcome(station.now(), reached, answer))
}

// The most that a station could have sold by closing, if its next call is at this minute.
pub fn most_sold(station: Station, next_call: Size, orders: [Size]) -> Int {
  claim result == potential(station, next_call, orders)

  // If food were free to cook and sold for a penny, its profit would count the people served.
  var planner = Planner(station.figures, orders, 1, 0)
  cover = planner.cover(station)
  station.stock().sold + cover.people + planner.best_profit(next_call, cover.reached)
}

// How many more people a station's trays will serve, and how far along the line they reach.
data Cover { people: Int, reached: Int }

fn Planner.cover(self, station: Station) -> Cover {
  claim reach_of(station.trays, @orders, station.now())
    == Reach { people: result.people, place: result.reached }

  var cover = Cover { people: 0, reached: @ordered_before[station.now()] }
  for i, tray in station.trays {
    invariant reach_of(station.trays[..i], @orders, station.now())
      == Reach { people: cover.people, place: cover.reached }

    run = @run_served(tray, cover.reached)
    cover = Cover { people: cover.people + run.end - run.start, reached: run.end }
  }

  cover
}

// Places in the line, from `start` up to but not including `end`.
data Run { start: Int, end: Int }

// Who a tray serves, if the older trays reach this far along the line.
fn Planner.run_served(self, tray: Tray, reached: Int) -> Run {
  start = max(reached, @ordered_before[tray.ready])
  Run { start, end: max(start, min(start + tray.unsold(), @ordered_before[tray.expires])) }
}

fn Planner.outcome(edit self, minute: Size, reached: Int, answer: Answer) -> Outcome {
  require minute + @figures.cook_minutes < closing
  claim identical(self, Planner { ..old self, best_profits: @best_profits })
  claim if @price == 1 and @cost == 0 {
    result.profit.units == most_with(@figures, @orders, minute, reached, answer)
  }

  next_call = asks_again(@figures, minute, answer)
  portions = @figures.portions(answer)
  run = @run_served(batch(@figures, minute, portions), reached)
  sold = run.end - run.start
  own_profit = sold * @price - portions * @cost
  Outcome { sold, profit: Pounds.units(own_profit + @best_profit(next_call, run.end)) }
}

fn Planner.best_profit(edit self, minute: Size, reached: Int) -> Int {
  claim identical(self, Planner { ..old self, best_profits: @best_profits })
  claim if @price == 1 and @cost == 0 { result == most_from(@figures, @orders, minute, reached) }

  if minute + @figures.cook_minutes >= closing { return 0 }
  state = reached * closing + minute
  if @best_profits.get(state) is some(known) { return known }

  var best = 0
  for answer in Answer.all {
    best = max(best, @outcome(minute, reached, answer).profit.units)
  }

  @best_profits[state] = best
  best
}

// The most that any cook could have made from a dish, knowing every order in advance.
pub fn best_possible(dish: Dish, figures: Figures, orders: [Size]) -> Pounds {
  outcomes(Station(dish, figures), orders).map(outcome => outcome.profit).max() else 0
}
