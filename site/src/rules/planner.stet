// Finds the most profitable way to run a station until closing, supposing that its orders are
// known.
//
// The oldest tray sells first and also expires first, so each tray serves one unbroken run of the
// day's line of people. All that a later call needs to know about the earlier ones is how far
// along that line their trays reach. That leaves few enough states to try every plan.
import ./calls { asks_again }
import ./line { Reach, most_from, most_with, place_at, potential, reach_of }
import ./menu { Answer, Dish, Figures, Pounds }
import ./station { Station, batch }
import ./timetable { closing, gates_open, has_time_to_cook }
import ./tray { Tray }

// `sold` is how much of an answer's own batch sells. `profit` is what that batch and all the later
// ones make, if every later call gets its best answer.
pub data Outcome { sold: Int, profit: Pounds }

// The planner's innermost loop is a third quicker in a browser when its numbers can't be huge.
type Pence = u16
type People = Int where 0 <= it < 1 << 31

// `price` and `cost` are for one portion. `ordered_before` has the number of people who order
// before each minute. Its plans are only proved to be the best when it counts people, at a price
// of 1 and no cost.
//
// `best_profits[minute][covered]` is the most that a call in that minute and the later ones can
// make, if older trays will serve the first `covered` of those who order while its own is on sale.
type Planner {
  figures: Figures,
  price: Pence,
  cost: Pence,
  orders: [Size],
  ordered_before: List<Int>,
  best_profits: List<List<Size>>,
}
  claim @orders.size >= closing and @ordered_before.size == closing + 1
  claim every minute, people in @ordered_before { people == place_at(@orders, minute) }
  claim if @price == 1 and @cost == 0 {
    every minute, row in @best_profits {
      every covered, best in row {
        best == most_from(
          @figures,
          @orders,
          minute,
          place_at(@orders, minute + @figures.cook_minutes) + covered,
        )
      }
    }
  }

// Plans every call that a station could have from `first_call` on, from the last one back.
fn Planner.new(
  figures: Figures,
  first_call: Size,
  orders: [Size],
  price: Pence,
  cost: Pence,
) -> Planner {
  require orders.size >= closing

  var ordered_before = List.filled(closing + 1, 0)
  for minute in 0..closing {
    ordered_before[minute + 1] = ordered_before[minute] + orders[minute]
  }

  best_profits = List.filled(closing, List<Size>())
  var planner = Planner { figures, price, cost, orders, ordered_before, best_profits }
  for minute in reverse first_call..closing {
    if has_time_to_cook(figures, minute) {
      planner.best_profits[minute] = planner.plan_call(minute)
    }
  }

  planner
}

// Returns the outcome of each answer to the station's next call, which is at this minute, in the
// order of `Answer.all`. `orders` has an entry for every minute of the day, and those that have
// passed make no difference.
pub fn outcomes(station: Station, next_call: Size, orders: [Size]) -> List<Outcome> {
  spec expires = next_call + station.figures.cook_minutes + station.figures.hold_minutes

  claim result.size == Answer.all.size

  // If nobody orders before the gates open, a tray that's binned by then loses just what it cost.
  claim if expires <= gates_open and place_at(orders, gates_open) == 0 {
    every answer: Answer {
      result[Int(answer)].profit
        == result[Int(Answer.wait)].profit - station.figures.portions(answer) * station.figures.cost
    }
  }

  figures = station.figures
  planner =
    Planner(figures, next_call, orders, Pence(figures.price.units), Pence(figures.cost.units))
  reached = planner.cover(station).reached
  Answer.all.map(answer => planner.outcome(next_call, reached, answer))
}

// The most that a station could have sold by closing, if its next call is at this minute.
pub fn most_sold(station: Station, next_call: Size, orders: [Size]) -> Int {
  claim result == potential(station, next_call, orders)

  // If food were free to cook and sold for a penny, its profit would count the people served.
  planner = Planner(station.figures, station.now(), orders, 1, 0)
  cover = planner.cover(station)
  station.stock().sold + cover.people + planner.best_profit(next_call, cover.reached)
}

// How many more people a station's trays will serve, and how far along the line they reach.
data Cover { people: Int, reached: Int }

fn Planner.cover(self, station: Station) -> Cover {
  claim reach_of(station.trays, @orders, station.now())
    == Reach { people: result.people, place: result.reached }

  var cover = Cover { people: 0, reached: @ordered_before[station.now()] }
  for i, tray in station.trays {
    invariant reach_of(station.trays[..i], @orders, station.now())
      == Reach { people: cover.people, place: cover.reached }

    run = @run_served(tray, cover.reached)
    cover = Cover { people: cover.people + run.end - run.start, reached: run.end }
  }

  cover
}

// Places in the line, from `start` up to but not including `end`.
data Run { start: Int, end: Int }

// Who a tray serves, if the older trays reach this far along the line.
fn Planner.run_served(self, tray: Tray, reached: Int) -> Run {
  start = max(reached, @ordered_before[tray.ready])
  Run { start, end: max(start, min(start + tray.unsold(), @ordered_before[tray.expires])) }
}

fn Planner.outcome(self, minute: Size, reached: Int, answer: Answer) -> Outcome {
  require has_time_to_cook(@figures, minute)
  claim if @price == 1 and @cost == 0 {
    result.profit.units == most_with(@figures, @orders, minute, reached, answer)
  }

  next_call = asks_again(@figures, minute, answer)
  portions = @figures.portions(answer)
  run = @run_served(batch(@figures, minute, portions), reached)
  sold = run.end - run.start
  own_profit = sold * @price - portions * @cost
  Outcome { sold, profit: Pounds.units(own_profit + @best_profit(next_call, run.end)) }
}

fn Planner.best_profit(self, minute: Size, reached: Int) -> Int {
  claim if @price == 1 and @cost == 0 { result == most_from(@figures, @orders, minute, reached) }

  if not has_time_to_cook(@figures, minute) { return 0 }
  ready = minute + @figures.cook_minutes
  @best_profits[minute][max(0, reached - @ordered_before[ready])]
}

// Returns this minute's row of `best_profits`, from the later rows. It has the best `outcome` for
// each place in the line, but a large kitchen's report waits on this loop, so all that the places
// share is worked out first.
fn Planner.plan_call(self, minute: Size) -> List<Size> {
  require has_time_to_cook(@figures, minute)
  claim if @price == 1 and @cost == 0 {
    every covered, best in result {
      best == most_from(
        @figures,
        @orders,
        minute,
        place_at(@orders, minute + @figures.cook_minutes) + covered,
      )
    }
  }

  tray = batch(@figures, minute, 0)
  first = @ordered_before[tray.ready]
  people = People(@ordered_before[tray.expires] - first)
  (after_tray, gone_after_tray) = @later_row(asks_again(@figures, minute, :full), first, people)
  (after_wait, gone_after_wait) = @later_row(asks_again(@figures, minute, :wait), first, people)
  (full, half) = (Int(@figures.full_batch), @figures.full_batch / 2)
  (price, full_cost, half_cost) = (Int(@price), full * @cost, half * @cost)

  var row = List.filled(people + 1, Size(0))
  for covered in 0..=people {
    invariant if @price == 1 and @cost == 0 {
      every done in 0..covered {
        row[done] == most_from(@figures, @orders, minute, first + done)
      }
    }

    (full_sold, half_sold) = (min(full, people - covered), min(half, people - covered))
    after_full = after_tray[max(0, covered + full_sold - gone_after_tray)]
    after_half = after_tray[max(0, covered + half_sold - gone_after_tray)]
    cooking =
      max(full_sold * price - full_cost + after_full, half_sold * price - half_cost + after_half)
    prove if @price == 1 and @cost == 0 {
      full_sold + after_full == most_with(@figures, @orders, minute, first + covered, :full)
    }

    prove if @price == 1 and @cost == 0 {
      half_sold + after_half == most_with(@figures, @orders, minute, first + covered, :half)
    }

    row[covered] = Size(max(cooking, Int(after_wait[max(0, covered - gone_after_wait)])))
  }

  row
}

const no_profit: List<Size> = [0]

// Returns a later call's row, and how many of the `people` from place `first` on have gone before
// its tray is ready. If it's too late for a call, they all have.
fn Planner.later_row(self, minute: Size, first: Int, people: People) -> ([Size], People) {
  claim if @price == 1 and @cost == 0 {
    every covered in 0..=people {
      if result.0.get(max(0, covered - result.1)) is some(best) {
        best == most_from(@figures, @orders, minute, first + covered)
      }
    }
  }

  if not has_time_to_cook(@figures, minute) { return (no_profit[..], people) }
  ready = minute + @figures.cook_minutes
  (@best_profits[minute][..], People(@ordered_before[ready] - first))
}

// The most that any cook could have made from a dish, knowing every order in advance.
pub fn best_possible(dish: Dish, figures: Figures, orders: [Size]) -> Pounds {
  outcomes(Station(dish, figures), 0, orders).map(outcome => outcome.profit).max() else 0
}
