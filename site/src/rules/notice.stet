// What the cook is told of the calls in the queue, so that a tray can be laid out in time.
import ./advice { advice_for, advise }
import ./kitchen { Kitchen, replay }
import ./matchday { Fixture, Matchday }
import ./menu { Answer, Dish }
import ./past { alike_days_have_one_kitchen, look_alike }

// `answer` is the adviser's as things stand, and `portions` is the size of that tray.
pub data Notice { key dish: Dish, minute: Size, answer: Answer, portions: Size }

// A notice for each call in the queue. The ticket for a later call will have seen more sales, so it
// may advise something else.
pub fn notices_for(kitchen: Kitchen, fixture: Fixture) -> List<Notice> {
  claim result.size == kitchen.queue().size
  claim every i, due in kitchen.queue() {
    (result[i].dish, result[i].minute) == (due.dish, due.minute)
  }

  claim every notice in result {
    notice.portions == kitchen.menu.figures(notice.dish).portions(notice.answer)
  }

  added = fixture.announced_time(kitchen.now)
  kitchen.queue().map(due => {
    answer = advise(kitchen.station(due.dish), due.minute, added).answer
    portions = kitchen.menu.figures(due.dish).portions(answer)
    Notice { dish: due.dish, minute: due.minute, answer, portions }
  })
}

// If a call comes up without the clock moving, its notice said "now" and gave its ticket's advice,
// whatever the cook answered to the calls that were ahead of it.
pub proof fn a_notice_due_now_is_its_tickets_advice(
  kitchen: Kitchen,
  fixture: Fixture,
  answers: [Answer],
) {
  spec asked = kitchen.with_answers(answers)

  claim if notices_for(kitchen, fixture) returns notices {
    if advice_for(asked, fixture) returns some(advice) {
      every notice in notices {
        if notice.dish == asked.calling() {
          notice.minute == kitchen.now and notice.answer == advice.answer
        }
      }
    }
  }

  if asked.calling() is some(dish) { a_waiting_call_is_untouched(kitchen, answers, dish) }
}

// While a call waits its turn, the answers to the calls ahead of it leave its station alone.
pub proof fn a_waiting_call_is_untouched(kitchen: Kitchen, answers: [Answer], dish: Dish) {
  spec asked = kitchen.with_answers(answers)

  require asked.calling() == dish

  claim asked.station(dish) == kitchen.station(dish)
    and kitchen.next_calls[Int(dish)] == kitchen.now

  decreases max(0, answers.size - kitchen.calls.size)

  if kitchen.calling() is not none and kitchen.calls.size < answers.size {
    a_waiting_call_is_untouched(kitchen.after_answering(answers[kitchen.calls.size]), answers, dish)
  }
}

// No notice can give away what's still to come. They're shown between calls too, so this holds
// wherever the clock stands.
pub proof fn notices_use_only_past_sales(
  day: Matchday,
  other: Matchday,
  clock: Size,
  answers: [Answer],
) {
  require look_alike(day, other, clock, answers)

  claim if notices_for(
    replay(day.menu, day.orders[..clock], answers),
    day.fixture,
  ) returns notices {
    if notices_for(
      replay(other.menu, other.orders[..clock], answers),
      other.fixture,
    ) returns other_notices {
      notices == other_notices
    }
  }

  alike_days_have_one_kitchen(day, other, clock, answers)
}
