// Traces the people who were turned away back to the calls that lost them.
import ./kitchen { Kitchen, replay }
import ./matchday { Matchday }
import ./menu { Answer, Dish }
import ./planner { most_sold }

// Returns how many people each answer turned away, which is how far it lowered the most who could
// still be served. An answer only makes a difference to its own dish.
pub fn shortages(day: Matchday, answers: [Answer]) -> List<Size> {
  fewest = List.filled_by(answers.size + 1, i => fewest_turned_away(day, answers[..i]))
  List.filled_by(answers.size, i => Size(fewest[i + 1] - fewest[i]))
}

// The fewest people that a shift could turn away by closing, if it began with these answers.
pub fn fewest_turned_away(day: Matchday, answers: [Answer] = []) -> Int {
  out_of_reach(day, replay(day.orders, answers))
}

// How many people this kitchen has turned away, or will whatever its later answers are.
fn out_of_reach(day: Matchday, kitchen: Kitchen) -> Int {
  Dish.all.sum(dish => {
    orders = day.orders_of(dish)
    orders.sum() - most_sold(kitchen.station(dish), kitchen.next_calls[Int(dish)], orders)
  })
}
