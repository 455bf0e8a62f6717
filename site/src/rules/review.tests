import ../helpers { Pattern, all_alike, largest, quick_chips, smallest, with_pence }
import ./advice { follow_advice }
import ./blame { fewest_turned_away }
import ./calls { asks_again }
import ./kitchen { replay, turned_away }
import ./matchday { MatchNumber }
import ./menu { CookMinutes, Figures, HoldMinutes, Menu, standard_menu }
import ./timetable { clock_time, closing, gates_open }

fn play(day: Matchday, pattern: Pattern) -> Kitchen {
  replay(day.menu, day.orders, List.filled_by(closing, i => pattern[i % pattern.size]))
}

fn total_missed(day: Matchday, kitchen: Kitchen) -> Int {
  kitchen.stations.sum(station => turned_away(station, day.orders).sum())
}

// Which call has this number, and how many people it's blamed for.
fn blame(verdicts: [Verdict], number: Int) -> (Text, Int) {
  verdict = verdicts[number - 1]
  ("{verdict.answer.name} on {verdict.dish.name}, {clock_time(verdict.minute)}", verdict.missed)
}

test "the verdicts account for all the waste and all the lost profit" (
  number: MatchNumber,
  own: Menu,
  pattern: Pattern,
) {
  day = Matchday(number, menu: each(standard_menu, own))
  kitchen = play(day, pattern)
  verdicts = review(day, kitchen)
  expect verdicts.sum(verdict => verdict.binned)
    == kitchen.stations.sum(station => station.stock().discarded)
  expect verdicts.sum(verdict => verdict.loss) == perfect_profit(day) - kitchen.profit()
  expect verdicts.all(verdict => (verdict.loss == 0) == (verdict.best == verdict.answer))

  // A dish's batches are its trays, in order, and each call has its own tray's waste.
  for station in kitchen.stations {
    batches = verdicts.filter(verdict => verdict.dish == station.dish and verdict.answer != :wait)
    expect batches.map(verdict => verdict.binned)
      == station.trays.map(tray => Int(tray.portions - tray.sold))
  }
}

// A slow model of one dish, which sells from its trays a minute at a time and tries every answer.
data ModelTray { ready: Int, left: Int }
data ModelDish { now: Size = 0, trays: List<ModelTray> = [] }
type Model { figures: Figures, orders: List<Size>, known: Map<ModelDish, Int> = Map() }

// Answers a call, and returns how many are served before the next one, or by closing.
fn Model.answer(self, edit state: ModelDish, answer: Answer) -> Int {
  state.trays.push(ModelTray {
    ready: state.now + @figures.cook_minutes,
    left: @figures.portions(answer),
  })

  next_call = asks_again(@figures, state.now, answer)
  end = if next_call + @figures.cook_minutes < closing { next_call } else { closing }
  var served = 0
  for minute in state.now..end {
    var hungry = Int(@orders[minute])
    for edit tray in state.trays {
      taken = if tray.ready <= minute { min(hungry, tray.left) } else { 0 }
      tray.left -= taken
      hungry -= taken
      served += taken
    }

    state.trays.retain(tray => tray.left > 0 and minute + 1 < tray.ready + @figures.hold_minutes)
  }

  state.now = end
  served
}

fn Model.most_served(edit self, state: ModelDish) -> Int {
  if state.now == closing { return 0 }
  if @known.get(state) is some(most) { return most }
  var most = 0
  for answer in Answer.all {
    var next = copy state
    served = @answer(edit next, answer)
    most = max(most, served + @most_served(next))
  }

  @known[state] = most
  most
}

test "each call is blamed for how far it lowered the most people who could still be served" (
  number: MatchNumber,
  pattern: Pattern,
) {
  expect_blame_as_modeled(Matchday(number), pattern)
}

// The model's states multiply with each tray that a shelf can hold, so here it holds at most three.
type FewTrays = Figures where it.hold_minutes <= 3 * it.cook_minutes

test "so it is in a kitchen with figures of its own" (
  number: MatchNumber,
  own: FewTrays,
  pattern: Pattern,
) {
  expect_blame_as_modeled(Matchday(number, menu: Menu { ..standard_menu, chips: own }), pattern)
}

fn expect_blame_as_modeled(day: Matchday, pattern: Pattern) {
  kitchen = play(day, pattern)
  verdicts = review(day, kitchen)
  var unservable = 0
  for dish in Dish.all {
    var model = Model { figures: day.menu.figures(dish), orders: day.orders_of(dish) }
    var state = ModelDish {}
    unservable += model.orders.sum() - model.most_served(state)
    for verdict in verdicts.filter(verdict => verdict.dish == dish) {
      before = model.most_served(state)
      served = model.answer(edit state, verdict.answer)
      expect verdict.missed == before - (served + model.most_served(state))
    }
  }

  expect fewest_turned_away(day) == unservable
  expect verdicts.sum(verdict => verdict.missed) + unservable == total_missed(day, kitchen)
}

test "a half is blamed when it makes the next tray run out early" {
  // These chips sold out early in halftime, and their time was up before anyone was turned away.
  // But the other 30 would have made the next tray last for 30 more people.
  day = Matchday(20)
  expect blame(review(day, follow_advice(day)), 32) == ("half on chips, 15:36", 30)
}

test "a wait isn't blamed for people whom the best answers wouldn't have served either" {
  day = Matchday(20)
  kitchen = follow_advice(day)
  expect total_missed(day, kitchen) == 221 and fewest_turned_away(day) == 33
  expect blame(review(day, kitchen), 23) == ("wait on pies, 15:05", 0)
}

test "nobody goes unblamed whom the cook could have served" {
  day = Matchday(3)
  expect total_missed(day, play(day, [:full])) == 0
  expect review(day, play(day, [:half])).sum(verdict => verdict.missed) == 100

  verdicts = review(day, follow_advice(day))
  expect verdicts.sum(verdict => verdict.missed) == 100
  expect blame(verdicts, 32) == ("wait on chips, 15:36", 11)
  expect blame(verdicts, 37) == ("wait on chips, 15:45", 24)
}

test "a cook who never cooks isn't blamed for the 17 whom nobody could serve" {
  day = Matchday(1)
  kitchen = play(day, [:wait])
  verdicts = review(day, kitchen)
  expect total_missed(day, kitchen) == 672 and fewest_turned_away(day) == 17
  expect verdicts.sum(verdict => verdict.missed) == 655
  expect blame(verdicts, 43) == ("wait on pies, 15:27", 22)
  expect blame(verdicts, 50) == ("wait on pies, 15:36", 1)
}

test "a full tray is blamed if it ties up the appliance at the wrong time" {
  day = Matchday(1)
  kitchen = play(day, [:full])
  verdicts = review(day, kitchen)
  expect total_missed(day, kitchen) == 28
  expect blame(verdicts, 28) == ("full on chips, 15:32", 11)
  expect verdicts[27].binned == 54 and verdicts[27].loss == 145
  expect verdicts.count(verdict => verdict.missed != 0) == 1
}

test "a tray that would be binned by the time the gates open is never advised, nor missed" (
  number: MatchNumber,
  own: Figures,
  pattern: Pattern,
) {
  set_time_limit(120s)

  // These are all the times that are short enough for such a tray.
  cook_minutes = each(3..=10)
  hold_minutes = each(5..=gates_open - cook_minutes)
  chips = Figures {
    ..own,
    cook_minutes: CookMinutes(cook_minutes),
    hold_minutes: HoldMinutes(hold_minutes),
  }

  day = Matchday(number, menu: Menu { ..all_alike(smallest), chips })

  // A review of just the calls before the gates open is much quicker than one of the whole shift.
  answers =
    play(day, pattern).calls.filter(call => call.minute < gates_open).map(call => call.answer)
  verdicts = review(day, replay(day.menu, day.orders, answers)).filter(verdict => {
    verdict.dish == :chips and verdict.minute + cook_minutes + hold_minutes <= gates_open
  })

  expect not verdicts.is_empty()
  for verdict in verdicts {
    expect verdict.advised == :wait and verdict.best == :wait and verdict.missed == 0
    expect verdict.loss == chips.portions(verdict.answer) * chips.cost
  }
}

test "the review remembers the advice as it was given at the time" {
  day = Matchday(2)
  verdicts = review(day, follow_advice(day))
  expect verdicts.all(verdict => verdict.answer == verdict.advised)
  expect verdicts.any(verdict => verdict.best != verdict.advised)
}

fn verdict_with(number: Int, loss: Pounds, binned: Int = 0, missed: Int = 0) -> Verdict {
  Verdict {
    number,
    minute: 0,
    dish: :pies,
    answer: :half,
    advised: :half,
    best: :full,
    loss,
    binned,
    missed,
  }
}

test "the costliest calls are the worst few of those that lost money" {
  verdicts = [verdict_with(1, 5), verdict_with(2, 0, binned: 9), verdict_with(3, 40)]
  expect costliest(verdicts, 3).map(verdict => verdict.number) == [3, 1]
  expect costliest(verdicts, 1).map(verdict => verdict.number) == [3]
}

test "the report doesn't hide a call that did any of the three kinds of harm" {
  expect verdict_with(1, 0).is_harmless()
  harmful = each(verdict_with(1, 1), verdict_with(1, 0, binned: 1), verdict_with(1, 0, missed: 1))
  expect not harmful.is_harmless()
}

fn total_sold(kitchen: Kitchen) -> Int { kitchen.stations.sum(station => station.stock().sold) }

test "quicker chips in smaller trays change the chips' day, and no other dish's" {
  day = Matchday(1, menu: quick_chips)
  kitchen = follow_advice(day)
  expect kitchen.calls.size == 47 and kitchen.profit() == 1530 and perfect_profit(day) == 1621
  expect total_missed(day, kitchen) == 143 and fewest_turned_away(day) == 99
  expect kitchen.stations.map(station => station.stock().sold) == [193, 141, 195]
  expect kitchen.station(:chips).stock().discarded == 21
}

test "profits and losses are exact to the penny" {
  day = Matchday(1, menu: with_pence)
  kitchen = play(day, [:half])
  verdicts = review(day, kitchen)
  expect total_sold(kitchen) == 486 and verdicts.sum(verdict => verdict.binned) == 610
  expect kitchen.profit() == 777.10 and perfect_profit(day) == 1862.20
  expect verdicts.sum(verdict => verdict.loss) == 1085.10
}

test "usual orders set the size of each dish's crowd" {
  var menu = standard_menu
  menu.pies.usual_orders = 300
  menu.chips.usual_orders = 100
  day = Matchday(1, menu: menu)
  expect play(day, [:wait]).stations.map(station => turned_away(station, day.orders).sum())
    == [280, 160, 137]
  expect Dish.all.map(dish => Matchday(1).orders_of(dish).sum()) == [196, 160, 316]
  expect fewest_turned_away(day) == 6 and perfect_profit(day) == 1612
}

test "the largest kitchen serves everyone, at a heavy loss" {
  day = Matchday(1, menu: all_alike(largest))
  kitchen = play(day, [:full])
  expect kitchen.calls.size == 117 and total_sold(kitchen) == 1984
  expect total_missed(day, kitchen) == 0 and kitchen.profit() == -30_216
}

test "the smallest kitchen has time for three trays of each dish" {
  day = Matchday(1, menu: all_alike(smallest))
  kitchen = play(day, [:full])
  expect kitchen.calls.size == 9 and total_sold(kitchen) == 44 and total_missed(day, kitchen) == 120
  expect kitchen.profit() == -6 and perfect_profit(day) == 123
}
