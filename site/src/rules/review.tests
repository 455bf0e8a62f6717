import ../helpers {
  Pattern, all_alike, largest, play, quick_chips, smallest, total_turned_away, with_pence,
}
import ./advice { follow_advice }
import ./blame { fewest_turned_away }
import ./kitchen { replay, turned_away }
import ./matchday { MatchNumber }
import ./menu { CookMinutes, Figures, HoldMinutes, Menu, standard_menu }
import ./timetable { gates_open }

test "the verdicts account for all the waste and all the lost profit" (
  number: MatchNumber,
  own: Menu,
  pattern: Pattern,
) {
  day = Matchday(number, menu: each(standard_menu, own))
  kitchen = play(day, pattern)
  verdicts = review(day, kitchen)
  expect verdicts.sum(verdict => verdict.binned)
    == kitchen.stations.sum(station => station.stock().discarded)
  expect verdicts.sum(verdict => verdict.loss) == perfect_profit(day) - kitchen.profit()
  expect verdicts.all(verdict => (verdict.loss == 0) == (verdict.best == verdict.answer))

  // A dish's batches are its trays, in order, and each call has its own tray's waste.
  for station in kitchen.stations {
    batches = verdicts.filter(verdict => verdict.dish == station.dish and verdict.answer != :wait)
    expect batches.map(verdict => verdict.binned)
      == station.trays.map(tray => Int(tray.portions - tray.sold))
  }
}

test "a tray that would be binned by the time the gates open is never advised, nor Wait blamed" (
  number: MatchNumber,
  own: Figures,
  pattern: Pattern,
) {
  set_time_limit(120s)

  // These are all the times that are short enough for such a tray.
  cook_minutes = each(3..=10)
  hold_minutes = each(5..=gates_open - cook_minutes)
  chips = Figures {
    ..own,
    cook_minutes: CookMinutes(cook_minutes),
    hold_minutes: HoldMinutes(hold_minutes),
  }

  day = Matchday(number, menu: Menu { ..all_alike(smallest), chips })

  // A review of just the calls before the gates open is much quicker than one of the whole shift.
  answers =
    play(day, pattern).calls.filter(call => call.minute < gates_open).map(call => call.answer)
  verdicts = review(day, replay(day.menu, day.orders, answers)).filter(verdict => {
    verdict.dish == :chips and verdict.minute + cook_minutes + hold_minutes <= gates_open
  })

  expect not verdicts.is_empty()
  for verdict in verdicts {
    expect verdict.advised == :wait and verdict.best == :wait and verdict.blamed_for == 0
    expect verdict.loss == chips.portions(verdict.answer) * chips.cost
  }
}

test "the review remembers the advice as it was given at the time" {
  day = Matchday(2)
  verdicts = review(day, follow_advice(day))
  expect verdicts.all(verdict => verdict.answer == verdict.advised)
  expect verdicts.any(verdict => verdict.best != verdict.advised)
}

fn verdict_with(number: Int, loss: Pounds, binned: Int = 0, blamed_for: Int = 0) -> Verdict {
  Verdict {
    number,
    minute: 0,
    dish: :pies,
    answer: :half,
    advised: :half,
    best: :full,
    loss,
    binned,
    blamed_for,
  }
}

test "the costliest calls are the worst few of those that lost money" {
  verdicts = [verdict_with(1, 5), verdict_with(2, 0, binned: 9), verdict_with(3, 40)]
  expect costliest(verdicts, 3).map(verdict => verdict.number) == [3, 1]
  expect costliest(verdicts, 1).map(verdict => verdict.number) == [3]
}

test "the report doesn't hide a call that did any of the three kinds of harm" {
  expect verdict_with(1, 0).is_harmless()
  harmful =
    each(verdict_with(1, 1), verdict_with(1, 0, binned: 1), verdict_with(1, 0, blamed_for: 1))
  expect not harmful.is_harmless()
}

fn total_sold(kitchen: Kitchen) -> Int { kitchen.stations.sum(station => station.stock().sold) }

test "quicker chips in smaller trays change the chips' day, and no other dish's" {
  day = Matchday(1, menu: quick_chips)
  kitchen = follow_advice(day)
  expect kitchen.calls.size == 47 and kitchen.profit() == 1530 and perfect_profit(day) == 1621
  expect total_turned_away(day, kitchen) == 143 and fewest_turned_away(day) == 99
  expect kitchen.stations.map(station => station.stock().sold) == [193, 141, 195]
  expect kitchen.station(:chips).stock().discarded == 21
}

test "profits and losses are exact to the penny" {
  day = Matchday(1, menu: with_pence)
  kitchen = play(day, [:half])
  verdicts = review(day, kitchen)
  expect total_sold(kitchen) == 486 and verdicts.sum(verdict => verdict.binned) == 610
  expect kitchen.profit() == 777.10 and perfect_profit(day) == 1862.20
  expect verdicts.sum(verdict => verdict.loss) == 1085.10
}

test "usual orders set the size of each dish's crowd" {
  var menu = standard_menu
  menu.pies.usual_orders = 300
  menu.chips.usual_orders = 100
  day = Matchday(1, menu: menu)
  expect play(day, [:wait]).stations.map(station => turned_away(station, day.orders).sum())
    == [280, 160, 137]
  expect Dish.all.map(dish => Matchday(1).orders_of(dish).sum()) == [196, 160, 316]
  expect fewest_turned_away(day) == 6 and perfect_profit(day) == 1612
}

test "the largest kitchen serves everyone, at a heavy loss" {
  day = Matchday(1, menu: all_alike(largest))
  kitchen = play(day, [:full])
  expect kitchen.calls.size == 117 and total_sold(kitchen) == 1984
  expect total_turned_away(day, kitchen) == 0 and kitchen.profit() == -30_216
}

test "the smallest kitchen has time for three trays of each dish" {
  day = Matchday(1, menu: all_alike(smallest))
  kitchen = play(day, [:full])
  expect kitchen.calls.size == 9
    and total_sold(kitchen) == 44
    and total_turned_away(day, kitchen) == 120
  expect kitchen.profit() == -6 and perfect_profit(day) == 123
}
