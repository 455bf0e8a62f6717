// All that the cook is told about one call.
import ./advice { Advice, advice_for }
import ./forecast { Forecast }
import ./kitchen { replay }
import ./matchday { Matchday }
import ./menu { Answer, Dish }
import ./station { Stock, batch }
import ./tray { Tray }
import ./wording { Countdown, countdown }

// `tray` is the one that a full batch would be.
pub data Ticket {
  number: Int,
  dish: Dish,
  tray: Tray,
  stock: Stock,
  appetite: F64,
  countdown: Countdown,
  advice: Advice,
}

// The ticket for the call that follows these answers, unless they were the day's last.
pub fn next_ticket(day: Matchday, answers: [Answer]) -> Ticket? {
  kitchen = replay(day.orders, answers)
  dish = try kitchen.calling()
  added = day.fixture.announced_time(kitchen.now)
  Ticket {
    number: answers.size + 1,
    dish,
    tray: batch(dish, kitchen.now, dish.full_batch),
    stock: kitchen.station(dish).stock(),
    appetite: Forecast(kitchen.station(dish), added).appetite,
    countdown: countdown(added, kitchen.now),
    advice: try advice_for(kitchen, day.fixture),
  }
}
