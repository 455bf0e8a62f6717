// Goes back over a finished shift, with the hindsight that the cook and the adviser didn't have.
import fields
import ./advice { advice_for }
import ./blame { fewest, reaches_closing, people_blamed_for, unserved }
import ./calls { Call }
import ./kitchen { Kitchen, replay }
import ./matchday { Matchday }
import ./menu { Answer, Dish, Pounds }
import ./planner { best_possible, outcomes }

// What came of one call. `best` is the answer that hindsight would give, and `loss` is how far the
// cook's answer lowered the most that could still be made. The losses therefore add up to the gap
// between the cook's profit and the best possible. `blamed_for` counts people in the same way: it's
// how many of those who were turned away, at whatever minute, are put down to this call.
pub data Verdict {
  key number: Int,
  minute: Int,
  dish: Dish,
  answer: Answer,
  advised: Answer,
  best: Answer,
  loss: Pounds,
  binned: Int,
  blamed_for: Int,
}

pub Verdict is fields.Fields

pub fn review(day: Matchday, finished: Kitchen) -> List<Verdict> {
  spec answers = finished.calls.map(call => call.answer)

  // Each call's row has its own blame, and with the fewest possible they account for everyone.
  claim result.size == answers.size
  claim every i, verdict in result {
    verdict.number == i + 1
      and (verdict.dish, verdict.minute) == (finished.calls[i].dish, finished.calls[i].minute)
      and verdict.blamed_for == fewest(day, answers[..i + 1]) - fewest(day, answers[..i])
      and verdict.blamed_for >= 0
  }

  claim if reaches_closing(day, answers) {
    result.sum(verdict => verdict.blamed_for) + fewest(day, [])
      == unserved(day, replay(day.menu, day.orders, answers))
  }

  blamed_for = people_blamed_for(day, finished.calls.map(call => call.answer))
  var kitchen = Kitchen(day.menu), verdicts = List<Verdict>()
  for i, call in finished.calls {
    invariant verdicts.size == i
    invariant every done, verdict in verdicts {
      verdict.number == done + 1
        and (verdict.dish, verdict.minute)
          == (finished.calls[done].dish, finished.calls[done].minute)
        and verdict.blamed_for == blamed_for[done]
    }

    _ = kitchen.run_to_call(day.orders)
    advice = advice_for(kitchen, day.fixture) else panic("a replay asks the same calls")
    (best, loss) = hindsight(day, kitchen, call)
    verdicts.push(Verdict {
      number: i + 1,
      minute: call.minute,
      dish: call.dish,
      answer: call.answer,
      advised: advice.answer,
      best,
      loss,
      binned: waste(finished, call),
      blamed_for: blamed_for[i],
    })

    kitchen.answer(call.answer)
  }

  verdicts
}

// Returns the best answer to a call, which is the cook's own if that was as good, and the loss.
fn hindsight(day: Matchday, kitchen: Kitchen, call: Call) -> (Answer, Pounds) {
  profits = outcomes(kitchen.station(call.dish), kitchen.now, day.orders_of(call.dish))
    .map(outcome => outcome.profit)
  var best = call.answer
  for answer in Answer.all {
    if profits[Int(answer)] > profits[Int(best)] { best = answer }
  }

  (best, profits[Int(best)] - profits[Int(call.answer)])
}

fn waste(finished: Kitchen, call: Call) -> Int {
  cooked = finished.station(call.dish).trays.filter(tray => tray.started == call.minute)
  cooked.sum(tray => tray.discarded(finished.now))
}

// The most that any cook could have made of this match.
pub fn perfect_profit(day: Matchday) -> Pounds {
  Dish.all.sum(dish => best_possible(dish, day.menu.figures(dish), day.orders_of(dish)))
}

pub fn Verdict.is_harmless(self) -> Bool { @binned == 0 and @blamed_for == 0 and @loss == 0 }

// Up to `count` of the calls that lost money, worst first.
pub fn costliest(verdicts: [Verdict], count: Size) -> List<Verdict> {
  var worst = verdicts.filter(verdict => verdict.loss > 0).sorted_by(verdict => -verdict.loss)
  worst.truncate(count)
  worst
}
