// Proposes an answer to a call, by weighing empty shelves against full bins.
import ./forecast { Forecast, possibilities }
import ./kitchen { Kitchen, replay }
import ./matchday { Fixture, Matchday }
import ./menu { Answer, Dish, Pounds }
import ./past { alike_days_have_one_kitchen, look_alike }
import ./planner { Outcome, outcomes }
import ./station { Station }
import ./timetable { AddedTime, closing }

// `outlooks` has each answer's average outcome, over the ways that the day might go. Its profit
// is rounded to whole pounds.
pub data Advice { answer: Answer, outlooks: List<Outcome> }

pub fn Advice.outlook(self, answer: Answer) -> Outcome { @outlooks[Int(answer)] }

// How much an answer is expected to lose, compared with the advised one.
pub fn Advice.regret(self, answer: Answer) -> Pounds {
  @outlook(@answer).profit - @outlook(answer).profit
}

// Every answer has an outlook, and none is expected to make more than the advised one.
pub spec fn is_best(advice: Advice) -> Bool {
  advice.outlooks.size == Answer.all.size
    and every outlook in advice.outlooks { outlook.profit <= advice.outlook(advice.answer).profit }
}

// Advises on the station's next call, which may be still to come, from what's known now.
pub fn advise(station: Station, next_call: Size, added: AddedTime?) -> Advice {
  claim is_best(result)

  futures =
    possibilities(station, added).map(future => outcomes(station, next_call, future.whole_orders()))
  outlooks = Answer.all.map(answer => average(futures.map(future => future[Int(answer)])))

  // A tie goes to the answer that cooks less, since more will be known at the next call.
  var best = Answer.wait
  for answer in [Answer.half, :full] {
    if outlooks[Int(answer)].profit > outlooks[Int(best)].profit { best = answer }
  }

  Advice { answer: best, outlooks }
}

fn average(all: [Outcome]) -> Outcome {
  Outcome {
    sold: divide_rounded(all.sum(outcome => outcome.sold), all.size),
    profit: Pounds(divide_rounded(all.sum(outcome => outcome.profit.units), 100 * all.size)),
  }
}

fn divide_rounded(total: Int, divisor: Int) -> Int { (total + divisor / 2).floor_div(divisor) }

// The advice for the call that's waiting, if there is one.
pub fn advice_for(kitchen: Kitchen, fixture: Fixture) -> Advice? {
  claim (result is none) == (kitchen.calling() is none)
  claim if result is some(advice) { is_best(advice) }

  advise(kitchen.station(try kitchen.calling()), kitchen.now, fixture.announced_time(kitchen.now))
}

// Advice uses only the sales that have already happened. Two matches that look alike so far get the
// same advice, however many people each has turned away and however differently they go on.
pub proof fn advice_uses_only_past_sales(day: Matchday, other: Matchday, answers: [Answer]) {
  require look_alike(day, other, closing, answers)

  claim if advice_for(replay(day.menu, day.orders, answers), day.fixture) returns advice {
    if advice_for(replay(other.menu, other.orders, answers), other.fixture) returns other_advice {
      advice == other_advice
    }
  }

  alike_days_have_one_kitchen(day, other, closing, answers)
}

// The adviser's best guess at a dish's orders, which the ticket and the chart both show.
pub fn forecast_for(kitchen: Kitchen, fixture: Fixture, dish: Dish) -> Forecast {
  claim result.dish == dish

  Forecast(kitchen.station(dish), fixture.announced_time(kitchen.now))
}

// The chart is drawn between calls too, so this holds wherever the clock stands.
pub proof fn forecasts_use_only_past_sales(
  day: Matchday,
  other: Matchday,
  clock: Size,
  answers: [Answer],
  dish: Dish,
) {
  require look_alike(day, other, clock, answers)

  claim if forecast_for(
    replay(day.menu, day.orders[..clock], answers),
    day.fixture,
    dish,
  ) returns forecast {
    if forecast_for(
      replay(other.menu, other.orders[..clock], answers),
      other.fixture,
      dish,
    ) returns other_forecast {
      identical(forecast, other_forecast)
    }
  }

  alike_days_have_one_kitchen(day, other, clock, answers)
}

// The kitchen at closing, if the cook takes the advice at every call.
pub fn follow_advice(day: Matchday) -> Kitchen {
  var kitchen = Kitchen(day.menu)
  loop {
    _ = kitchen.run_to_call(day.orders)
    advice = advice_for(kitchen, day.fixture) else return kitchen
    kitchen.answer(advice.answer)
  }
}
