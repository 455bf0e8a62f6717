// Traces the people who were turned away back to the calls that lost them.
import ./kitchen { Kitchen, replay }
import ./line
import ./matchday { Matchday }
import ./menu { Answer, Dish }
import ./planner { most_sold }
import ./timetable { closing }

// Returns how many people each answer is blamed for, which is how far it lowered the most who could
// still be served. An answer only makes a difference to its own dish.
pub fn people_blamed_for(day: Matchday, answers: [Answer]) -> List<Int> {
  claim result.size == answers.size
  claim every i, blamed_for in result {
    blamed_for == fewest(day, answers[..i + 1]) - fewest(day, answers[..i]) and blamed_for >= 0
  }

  // With the fewest possible, they add up to exactly the people turned away.
  claim if reaches_closing(day, answers) {
    result.sum() + fewest(day, []) == unserved(day, replay(day.menu, day.orders, answers))
  }

  var blamed_for = List<Int>(), before = fewest_turned_away(day)
  for i in 0..answers.size {
    invariant before == fewest(day, answers[..i]) == blamed_for.sum() + fewest(day, [])

    proof no_answer_wins_anyone_back(day, answers[..i], answers[..i + 1])
    after = fewest_turned_away(day, answers: answers[..i + 1])
    blamed_for.push(after - before)
    before = after
  }

  proof at_closing_the_lost_are_the_unserved(day, replay(day.menu, day.orders, answers))
  blamed_for
}

// The fewest people that a shift could turn away by closing, if it began with these answers.
pub fn fewest_turned_away(day: Matchday, answers: [Answer] = []) -> Int {
  claim result == fewest(day, answers)

  kitchen = replay(day.menu, day.orders, answers)
  Dish.all.sum(dish => {
    orders = day.orders_of(dish)
    orders.sum() - most_sold(kitchen.station(dish), kitchen.next_calls[Int(dish)], orders)
  })
}

// No way of answering the later calls turns away fewer than the fewest.
pub proof fn no_way_turns_away_fewer(day: Matchday, answers: [Answer], whole: [Answer]) {
  require is_way_to_finish(day, answers, whole)

  claim fewest(day, answers) <= unserved(day, replay(day.menu, day.orders, whole))

  decreases whole.size - answers.size

  if answers.size < whole.size {
    no_answer_wins_anyone_back(day, answers, whole[..answers.size + 1])
    no_way_turns_away_fewer(day, whole[..answers.size + 1], whole)
  } else {
    at_closing_the_lost_are_the_unserved(day, replay(day.menu, day.orders, whole))
  }
}

// And some way turns away just that many, by giving each call an answer that loses nobody.
pub proof fn some_way_turns_away_the_fewest(day: Matchday, answers: [Answer]) {
  claim any whole: List<Answer> {
    is_way_to_finish(day, answers, whole)
      and fewest(day, answers) == unserved(day, replay(day.menu, day.orders, whole))
  }

  decreases replay(day.menu, day.orders, answers).next_calls.sum(due => max(0, closing - due))

  spec kitchen = replay(day.menu, day.orders, answers)
  if kitchen.calling() is some(dish) {
    spec best = line.best_answer(kitchen.station(dish), day.orders_of(dish))
    what_an_answer_loses(day, kitchen, dish, best)
    only_answers_lose_people(day, closing, answers, answers + [best])

    // Without this, showing that the induction ends needs a long search.
    prove kitchen.after_answering(best).next_calls.sum(due => max(0, closing - due))
      < kitchen.next_calls.sum(due => max(0, closing - due))
    some_way_turns_away_the_fewest(day, answers + [best])
  } else {
    at_closing_the_lost_are_the_unserved(day, kitchen)
  }
}

pub spec fn reaches_closing(day: Matchday, answers: [Answer]) -> Bool {
  replay(day.menu, day.orders, answers).now == closing
}

spec fn is_way_to_finish(day: Matchday, answers: [Answer], whole: [Answer]) -> Bool {
  answers.size <= whole.size and whole[..answers.size] == answers and reaches_closing(day, whole)
}

// The day's orders, less what the tills rang up.
pub spec fn unserved(day: Matchday, kitchen: Kitchen) -> Int {
  kitchen.stations.sum(station => {
    day.orders_of(station.dish).sum() - station.sales.sum(minute => minute.sold)
  })
}

pub spec fn fewest(day: Matchday, answers: [Answer]) -> Int {
  lost(day, replay(day.menu, day.orders, answers))
}

// How many people a kitchen has turned away, or will whatever its later answers are.
spec fn lost(day: Matchday, kitchen: Kitchen) -> Int {
  lost_of(day, kitchen, :pies) + lost_of(day, kitchen, :wings) + lost_of(day, kitchen, :chips)
}

spec fn lost_of(day: Matchday, kitchen: Kitchen, dish: Dish) -> Int {
  orders = day.orders_of(dish)
  orders.sum() - line.potential(kitchen.station(dish), kitchen.next_calls[Int(dish)], orders)
}

proof fn no_answer_wins_anyone_back(day: Matchday, answers: [Answer], more: [Answer]) {
  require more.size == answers.size + 1 and more[..answers.size] == answers

  claim fewest(day, answers) <= fewest(day, more)

  spec kitchen = replay(day.menu, day.orders, answers)
  only_answers_lose_people(day, closing, answers, more)
  if kitchen.calling() is some(dish) {
    what_an_answer_loses(day, kitchen, dish, more[answers.size])
  }
}

// One more answer goes to the call that was waiting. The clock then runs on, and that loses nobody.
proof fn only_answers_lose_people(day: Matchday, clock: Size, answers: [Answer], more: [Answer]) {
  require clock <= closing
  require more.size == answers.size + 1 and more[..answers.size] == answers

  spec before = replay(day.menu, day.orders[..clock], answers)
  spec after = replay(day.menu, day.orders[..clock], more)
  spec answered = before.after_answering(more[answers.size])

  claim if before.calling() is none { after == before }
  claim after.calls == answered.calls and after.next_calls == answered.next_calls
  claim lost(day, after) == lost(day, answered)

  if clock == 0 {
    one_more_answer(Kitchen(day.menu), answers, more)
  } else {
    only_answers_lose_people(day, clock - 1, answers, more)
    spec earlier = replay(day.menu, day.orders[..clock - 1], more)
    if earlier.calling() is none {
      a_minute_loses_nobody(day, earlier)
      if replay(day.menu, day.orders[..clock - 1], answers).calling() is none {
        one_more_answer(earlier.after_serving(day.orders[clock - 1]), answers, more)
      }
    }
  }
}

// One more answer goes to the call that the others left waiting.
pub proof fn one_more_answer(kitchen: Kitchen, answers: [Answer], more: [Answer]) {
  require kitchen.calls.size <= answers.size
  require more.size == answers.size + 1 and more[..answers.size] == answers

  claim kitchen.with_answers(more)
    == kitchen.with_answers(answers).after_answering(more[answers.size])

  decreases answers.size - kitchen.calls.size

  if kitchen.calling() is not none and kitchen.calls.size < answers.size {
    one_more_answer(kitchen.after_answering(answers[kitchen.calls.size]), answers, more)
  }
}

proof fn what_an_answer_loses(day: Matchday, kitchen: Kitchen, dish: Dish, answer: Answer) {
  require kitchen.calling() == dish

  spec station = kitchen.station(dish)
  spec answered = kitchen.after_answering(answer)

  claim lost(day, answered) >= lost(day, kitchen)
  claim if answer == line.best_answer(station, day.orders_of(dish)) {
    lost(day, answered) == lost(day, kitchen)
  }

  line.an_answer_adds_no_potential(station, answered.station(dish), answer, day.orders_of(dish))
}

proof fn a_minute_loses_nobody(day: Matchday, kitchen: Kitchen) {
  require kitchen.now < closing and kitchen.calling() is none

  spec after = kitchen.after_serving(day.orders[kitchen.now])

  claim lost(day, after) == lost(day, kitchen)

  prove every dish: Dish { lost_of(day, after, dish) == lost_of(day, kitchen, dish) } by {
    line.serving_keeps_potential(
      kitchen.station(dish),
      kitchen.next_calls[Int(dish)],
      day.orders_of(dish),
    )
  }
}

proof fn at_closing_the_lost_are_the_unserved(day: Matchday, kitchen: Kitchen) {
  claim if kitchen.now == closing { lost(day, kitchen) == unserved(day, kitchen) }

  line.nothing_sells_after_closing(kitchen.station(:pies).trays, day.orders_of(:pies))
  line.nothing_sells_after_closing(kitchen.station(:wings).trays, day.orders_of(:wings))
  line.nothing_sells_after_closing(kitchen.station(:chips).trays, day.orders_of(:chips))
}
