// All that the cook is told about one call.
import ./advice { Advice, advice_for, forecast_for, is_best }
import ./kitchen { replay }
import ./matchday { Matchday }
import ./menu { Answer, Dish, Figures }
import ./past { alike_days_have_one_kitchen, look_alike }
import ./station { Stock, batch }
import ./timetable { closing }
import ./tray { Tray }
import ./wording { Countdown, countdown }

// `tray` is the one that a full batch would be.
pub data Ticket {
  number: Int,
  dish: Dish,
  figures: Figures,
  tray: Tray,
  stock: Stock,
  appetite: F64,
  countdown: Countdown,
  advice: Advice,
}

// The ticket for the call that follows these answers, unless they were the day's last.
pub fn next_ticket(day: Matchday, answers: [Answer]) -> Ticket? {
  claim (result is none) == (replay(day.menu, day.orders, answers).calling() is none)
  claim if result is some(ticket) {
    ticket.dish == replay(day.menu, day.orders, answers).calling() and is_best(ticket.advice)
  }

  kitchen = replay(day.menu, day.orders, answers)
  dish = try kitchen.calling()
  figures = day.menu.figures(dish)
  Ticket {
    number: answers.size + 1,
    dish,
    figures,
    tray: batch(figures, kitchen.now, figures.full_batch),
    stock: kitchen.station(dish).stock(),
    appetite: forecast_for(kitchen, day.fixture, dish).appetite,
    countdown: countdown(day.fixture.announced_time(kitchen.now), kitchen.now),
    advice: try advice_for(kitchen, day.fixture),
  }
}

// Nothing on a ticket, including a field that's added later, can give away what's still to come.
pub proof fn tickets_use_only_past_sales(day: Matchday, other: Matchday, answers: [Answer]) {
  require look_alike(day, other, closing, answers)

  claim if next_ticket(day, answers) returns ticket {
    if next_ticket(other, answers) returns other_ticket { identical(ticket, other_ticket) }
  }

  alike_days_have_one_kitchen(day, other, closing, answers)
}
