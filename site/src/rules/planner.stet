// Finds the best way to run a station until closing, supposing that its orders are known. The
// advice and hindsight want the most profit, and blame wants the most people served.
//
// The oldest tray sells first and also expires first, so each tray serves one unbroken run of the
// day's line of people. All that a later call needs to know about the earlier ones is how far
// along that line their trays reach. That leaves few enough states to try every plan.
import ./calls { asks_again }
import ./line { Reach, most_from, most_with, place_at, potential, reach_of }
import ./menu { Answer, Dish, Figures, Pounds }
import ./station { Station, batch }
import ./timetable { closing, gates_open, has_time_to_cook }
import ./tray { Tray }

// `sold` is how much of an answer's own batch sells. `profit` is what that batch and all the later
// ones make, if every later call gets its best answer.
pub data Outcome { sold: Int, profit: Pounds }

// What a plan scores: its profit in pence, or the number of people that it serves. Both use the
// same search, but only the plans for people are proved to be the best.
type Aim = profit | people

// The planner's innermost loop is a third quicker in a browser when its numbers can't be huge.
type Points = u16
type People = Int where 0 <= it < 1 << 31

// `ordered_before` has the number of people who order before each minute.
//
// `best_scores[minute][covered]` is the most that a call in that minute and the later ones can
// score, if older trays will serve the first `covered` of those who order while its own is on sale.
type Planner {
  aim: Aim,
  figures: Figures,
  orders: [Size],
  ordered_before: List<Int>,
  best_scores: List<List<Size>>,
}
  claim @orders.size >= closing and @ordered_before.size == closing + 1
  claim every minute, people in @ordered_before { people == place_at(@orders, minute) }
  claim if @aim == :people {
    every minute, row in @best_scores {
      every covered, best in row {
        best == most_from(
          @figures,
          @orders,
          minute,
          place_at(@orders, minute + @figures.cook_minutes) + covered,
        )
      }
    }
  }

// Plans every call that a station could have from `first_call` on, from the last one back.
fn Planner.new(aim: Aim, figures: Figures, first_call: Size, orders: [Size]) -> Planner {
  require orders.size >= closing

  var ordered_before = List.filled(closing + 1, 0)
  for minute in 0..closing {
    ordered_before[minute + 1] = ordered_before[minute] + orders[minute]
  }

  best_scores = List.filled(closing, List<Size>())
  var planner = Planner { aim, figures, orders, ordered_before, best_scores }
  for minute in reverse first_call..closing {
    if has_time_to_cook(figures, minute) { planner.best_scores[minute] = planner.plan_call(minute) }
  }

  planner
}

// What a plan gains for each portion that's sold, and loses for each that's cooked.
fn Planner.sale_points(self) -> Points {
  if @aim == :people { 1 } else { Points(@figures.price.units) }
}

fn Planner.cost_points(self) -> Points {
  if @aim == :people { 0 } else { Points(@figures.cost.units) }
}

// Returns the outcome of each answer to the station's next call, which is at this minute, in the
// order of `Answer.all`. `orders` has an entry for every minute of the day, and those that have
// passed make no difference.
pub fn outcomes(station: Station, next_call: Size, orders: [Size]) -> List<Outcome> {
  spec expires = next_call + station.figures.cook_minutes + station.figures.hold_minutes

  claim result.size == Answer.all.size

  // If nobody orders before the gates open, a tray that's binned by then loses just what it cost.
  claim if expires <= gates_open and place_at(orders, gates_open) == 0 {
    every answer: Answer {
      result[Int(answer)].profit
        == result[Int(Answer.wait)].profit - station.figures.portions(answer) * station.figures.cost
    }
  }

  planner = Planner(:profit, station.figures, next_call, orders)
  reached = planner.cover(station).reached
  Answer.all.map(answer => {
    trial = planner.try_answer(next_call, reached, answer)
    Outcome { sold: trial.sold, profit: Pounds.units(trial.score) }
  })
}

// The most that a station could have sold by closing, if its next call is at this minute.
pub fn most_sold(station: Station, next_call: Size, orders: [Size]) -> Int {
  claim result == potential(station, next_call, orders)

  planner = Planner(:people, station.figures, station.now(), orders)
  cover = planner.cover(station)
  station.stock().sold + cover.people + planner.best_score(next_call, cover.reached)
}

// How many more people a station's trays will serve, and how far along the line they reach.
data Cover { people: Int, reached: Int }

fn Planner.cover(self, station: Station) -> Cover {
  claim reach_of(station.trays, @orders, station.now())
    == Reach { people: result.people, place: result.reached }

  var cover = Cover { people: 0, reached: @ordered_before[station.now()] }
  for i, tray in station.trays {
    invariant reach_of(station.trays[..i], @orders, station.now())
      == Reach { people: cover.people, place: cover.reached }

    run = @run_served(tray, cover.reached)
    cover = Cover { people: cover.people + run.end - run.start, reached: run.end }
  }

  cover
}

// Places in the line, from `start` up to but not including `end`.
data Run { start: Int, end: Int }

// Who a tray serves, if the older trays reach this far along the line.
fn Planner.run_served(self, tray: Tray, reached: Int) -> Run {
  start = max(reached, @ordered_before[tray.ready])
  Run { start, end: max(start, min(start + tray.unsold(), @ordered_before[tray.expires])) }
}

// How much of an answer's own batch sells, and the best score for that batch and all the later
// ones.
data Trial { sold: Int, score: Int }

fn Planner.try_answer(self, minute: Size, reached: Int, answer: Answer) -> Trial {
  require has_time_to_cook(@figures, minute)
  claim if @aim == :people {
    result.score == most_with(@figures, @orders, minute, reached, answer)
  }

  next_call = asks_again(@figures, minute, answer)
  portions = @figures.portions(answer)
  run = @run_served(batch(@figures, minute, portions), reached)
  sold = run.end - run.start
  own_score = sold * @sale_points() - portions * @cost_points()
  Trial { sold, score: own_score + @best_score(next_call, run.end) }
}

fn Planner.best_score(self, minute: Size, reached: Int) -> Int {
  claim if @aim == :people { result == most_from(@figures, @orders, minute, reached) }

  if not has_time_to_cook(@figures, minute) { return 0 }
  ready = minute + @figures.cook_minutes
  @best_scores[minute][max(0, reached - @ordered_before[ready])]
}

// Returns this minute's row of `best_scores`, from the later rows. It has the best `try_answer` for
// each place in the line, but a large kitchen's report waits on this loop, so all that the places
// share is worked out first.
fn Planner.plan_call(self, minute: Size) -> List<Size> {
  require has_time_to_cook(@figures, minute)
  claim if @aim == :people {
    every covered, best in result {
      best == most_from(
        @figures,
        @orders,
        minute,
        place_at(@orders, minute + @figures.cook_minutes) + covered,
      )
    }
  }

  tray = batch(@figures, minute, 0)
  first = @ordered_before[tray.ready]
  people = People(@ordered_before[tray.expires] - first)
  LaterRow { scores: after_tray, gone: gone_after_tray } =
    @later_row(asks_again(@figures, minute, :full), first, people)
  LaterRow { scores: after_wait, gone: gone_after_wait } =
    @later_row(asks_again(@figures, minute, :wait), first, people)
  (full, half) = (Int(@figures.full_batch), @figures.full_batch / 2)
  (sale, cost) = (Int(@sale_points()), @cost_points())
  (full_cost, half_cost) = (full * cost, half * cost)

  var row = List.filled(people + 1, Size(0))
  for covered in 0..=people {
    invariant if @aim == :people {
      every done in 0..covered {
        row[done] == most_from(@figures, @orders, minute, first + done)
      }
    }

    (full_sold, half_sold) = (min(full, people - covered), min(half, people - covered))
    after_full = after_tray[max(0, covered + full_sold - gone_after_tray)]
    after_half = after_tray[max(0, covered + half_sold - gone_after_tray)]
    cooking =
      max(full_sold * sale - full_cost + after_full, half_sold * sale - half_cost + after_half)
    row[covered] = Size(max(cooking, Int(after_wait[max(0, covered - gone_after_wait)])))
  }

  row
}

// A later call's row of `best_scores`, and how many people have gone before its tray is ready.
data LaterRow { scores: [Size], gone: People }

const no_score: List<Size> = [0]

// It counts those who have gone from place `first`. If it's too late for a call, all `people` have.
fn Planner.later_row(self, minute: Size, first: Int, people: People) -> LaterRow {
  claim if @aim == :people {
    every covered in 0..=people {
      if result.scores.get(max(0, covered - result.gone)) is some(best) {
        best == most_from(@figures, @orders, minute, first + covered)
      }
    }
  }

  if not has_time_to_cook(@figures, minute) { return LaterRow { scores: no_score, gone: people } }
  ready = minute + @figures.cook_minutes
  LaterRow { scores: @best_scores[minute], gone: People(@ordered_before[ready] - first) }
}

// The most that any cook could have made from a dish, knowing every order in advance.
pub fn best_possible(dish: Dish, figures: Figures, orders: [Size]) -> Pounds {
  outcomes(Station(dish, figures), 0, orders).map(outcome => outcome.profit).max() else 0
}
