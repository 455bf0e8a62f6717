import ../helpers { Pattern, play, total_turned_away }
import ./advice { follow_advice }
import ./calls { asks_again }
import ./matchday { MatchNumber }
import ./menu { Figures, Menu, standard_menu }
import ./review { Verdict, review }
import ./timetable { clock_time }

// A slow model of one dish, which sells from its trays a minute at a time and tries every answer.
data ModelTray { ready: Int, left: Int }
data ModelDish { now: Size = 0, trays: List<ModelTray> = [] }
type Model { figures: Figures, orders: List<Size>, known: Map<ModelDish, Int> = Map() }

// Answers a call, and returns how many are served before the next one, or by closing.
fn Model.answer(self, edit state: ModelDish, answer: Answer) -> Int {
  state.trays.push(ModelTray {
    ready: state.now + @figures.cook_minutes,
    left: @figures.portions(answer),
  })

  next_call = asks_again(@figures, state.now, answer)
  end = if next_call + @figures.cook_minutes < closing { next_call } else { closing }
  var served = 0
  for minute in state.now..end {
    var hungry = Int(@orders[minute])
    for edit tray in state.trays {
      taken = if tray.ready <= minute { min(hungry, tray.left) } else { 0 }
      tray.left -= taken
      hungry -= taken
      served += taken
    }

    state.trays.retain(tray => tray.left > 0 and minute + 1 < tray.ready + @figures.hold_minutes)
  }

  state.now = end
  served
}

fn Model.most_served(edit self, state: ModelDish) -> Int {
  if state.now == closing { return 0 }
  if @known.get(state) is some(most) { return most }
  var most = 0
  for answer in Answer.all {
    var next = copy state
    served = @answer(edit next, answer)
    most = max(most, served + @most_served(next))
  }

  @known[state] = most
  most
}

test "each call is blamed for how far it lowered the most people who could still be served" (
  number: MatchNumber,
  pattern: Pattern,
) {
  expect_blame_as_modeled(Matchday(number), pattern)
}

// The model's states multiply with each tray that a shelf can hold, so here it holds at most three.
type FewTrays = Figures where it.hold_minutes <= 3 * it.cook_minutes

test "in a cook's own kitchen, each call is blamed for how far it lowered the most who could be served" (
  number: MatchNumber,
  own: FewTrays,
  pattern: Pattern,
) {
  expect_blame_as_modeled(Matchday(number, menu: Menu { ..standard_menu, chips: own }), pattern)
}

fn expect_blame_as_modeled(day: Matchday, pattern: Pattern) {
  kitchen = play(day, pattern)
  verdicts = review(day, kitchen)
  var unservable = 0
  for dish in Dish.all {
    var model = Model { figures: day.menu.figures(dish), orders: day.orders_of(dish) }
    var state = ModelDish {}
    unservable += model.orders.sum() - model.most_served(state)
    for verdict in verdicts.filter(verdict => verdict.dish == dish) {
      before = model.most_served(state)
      served = model.answer(edit state, verdict.answer)
      expect verdict.blamed_for == before - (served + model.most_served(state))
    }
  }

  expect fewest_turned_away(day) == unservable
  expect verdicts.sum(verdict => verdict.blamed_for) + unservable == total_turned_away(day, kitchen)
}

// Which call has this number, and how many people it's blamed for.
fn blame_at(verdicts: [Verdict], number: Int) -> (Text, Int) {
  verdict = verdicts[number - 1]
  ("{verdict.answer.name} on {verdict.dish.name}, {clock_time(verdict.minute)}", verdict.blamed_for)
}

test "a half is blamed when it makes the next tray run out early" {
  // These chips sold out early in halftime, and their time was up before anyone was turned away.
  // But the other 30 would have made the next tray last for 30 more people.
  day = Matchday(20)
  expect blame_at(review(day, follow_advice(day)), 32) == ("half on chips, 15:36", 30)
}

test "a wait isn't blamed for people whom the best answers wouldn't have served either" {
  day = Matchday(20)
  kitchen = follow_advice(day)
  expect total_turned_away(day, kitchen) == 221 and fewest_turned_away(day) == 33
  expect blame_at(review(day, kitchen), 23) == ("wait on pies, 15:05", 0)
}

test "nobody goes unblamed whom the cook could have served" {
  day = Matchday(3)
  expect total_turned_away(day, play(day, [:full])) == 0
  expect review(day, play(day, [:half])).sum(verdict => verdict.blamed_for) == 100

  verdicts = review(day, follow_advice(day))
  expect verdicts.sum(verdict => verdict.blamed_for) == 100
  expect blame_at(verdicts, 32) == ("wait on chips, 15:36", 11)
  expect blame_at(verdicts, 37) == ("wait on chips, 15:45", 24)
}

test "a cook who never cooks isn't blamed for the 17 whom nobody could serve" {
  day = Matchday(1)
  kitchen = play(day, [:wait])
  verdicts = review(day, kitchen)
  expect total_turned_away(day, kitchen) == 672 and fewest_turned_away(day) == 17
  expect verdicts.sum(verdict => verdict.blamed_for) == 655
  expect blame_at(verdicts, 43) == ("wait on pies, 15:27", 22)
  expect blame_at(verdicts, 50) == ("wait on pies, 15:36", 1)
}

test "a full tray is blamed if it ties up the appliance at the wrong time" {
  day = Matchday(1)
  kitchen = play(day, [:full])
  verdicts = review(day, kitchen)
  expect total_turned_away(day, kitchen) == 28
  expect blame_at(verdicts, 28) == ("full on chips, 15:32", 11)
  expect verdicts[27].binned == 54 and verdicts[27].loss == 145
  expect verdicts.count(verdict => verdict.blamed_for != 0) == 1
}
