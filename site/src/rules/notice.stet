// What the cook is told of the calls in the queue, so that a tray can be laid out in time.
import ./advice { advise }
import ./kitchen { Kitchen }
import ./matchday { Fixture }
import ./menu { Answer, Dish }

// `answer` is the adviser's as things stand, and `portions` is the size of that tray.
pub data Notice { key dish: Dish, minute: Size, answer: Answer, portions: Size }

// A notice for each call in the queue. The ticket for a later call will have seen more sales, so it
// may advise something else.
pub fn notices_for(kitchen: Kitchen, fixture: Fixture) -> List<Notice> {
  added = fixture.announced_time(kitchen.now)
  kitchen.queue().map(due => {
    answer = advise(kitchen.station(due.dish), due.minute, added).answer
    portions = kitchen.menu.figures(due.dish).portions(answer)
    Notice { dish: due.dish, minute: due.minute, answer, portions }
  })
}
