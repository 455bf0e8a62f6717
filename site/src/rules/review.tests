import ./advice { follow_advice }
import ./kitchen { replay }
import ./matchday { MatchNumber }
import ./station { Station }

type Pattern = List<Answer> where it.size >= 1

fn play(day: Matchday, pattern: Pattern) -> Kitchen {
  replay(day.orders, List.filled_by(100, i => pattern[i % pattern.size]))
}

fn total_missed(day: Matchday, kitchen: Kitchen) -> Int {
  kitchen.stations.sum(station => turned_away(station, day.orders).sum())
}

test "the verdicts account for all the waste and all the lost profit" (
  number: MatchNumber,
  pattern: Pattern,
) {
  day = Matchday(number)
  kitchen = play(day, pattern)
  verdicts = review(day, kitchen)
  expect verdicts.sum(verdict => verdict.binned)
    == kitchen.stations.sum(station => station.stock().discarded)
  expect verdicts.sum(verdict => verdict.loss) == perfect_profit(day) - kitchen.profit()
  expect verdicts.all(verdict => (verdict.loss == 0) == (verdict.best == verdict.answer))
}

test "a half that's blamed for a shortage would really have served that many more as a full" (
  number: MatchNumber,
  pattern: Pattern,
) {
  day = Matchday(number)
  kitchen = play(day, pattern)
  for i, call in kitchen.calls {
    if call.answer != :half { continue }
    blamed = shortage(day, kitchen, call)
    if blamed == 0 { continue }
    var answers = kitchen.calls.map(each_call => each_call.answer)
    answers[i] = :full
    expect total_missed(day, replay(day.orders, answers)) <= total_missed(day, kitchen) - blamed
  }
}

// The report says of the rest that even a full tray wasn't enough.
test "halves are blamed for everyone that their other halves could have served" (
  number: MatchNumber,
  pattern: Pattern,
  dish: Dish,
) {
  day = Matchday(number)
  kitchen = play(day, pattern.map(answer => if answer == :wait { Answer.half } else { answer }))
  calls = kitchen.calls.filter(call => call.dish == dish)

  // A second station cooks just the missing halves, for just the people who were turned away.
  var second = Station(dish)
  for minute, people in turned_away(kitchen.station(dish), day.orders) {
    if calls.any(call => call.minute == minute and call.answer == :half) {
      second.cook(dish.portions(:half))
    }

    second.serve(people)
  }

  expect calls.sum(call => shortage(day, kitchen, call)) == second.stock().sold
}

test "a cook who never cooks is blamed for everyone" {
  day = Matchday(1)
  kitchen = play(day, [:wait])
  expect review(day, kitchen).sum(verdict => verdict.missed) == total_missed(day, kitchen)
}

test "the review remembers the advice as it was given at the time" {
  day = Matchday(2)
  verdicts = review(day, follow_advice(day))
  expect verdicts.all(verdict => verdict.answer == verdict.advised)
  expect verdicts.any(verdict => verdict.best != verdict.advised)
}
