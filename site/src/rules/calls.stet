// A call is the question that a free oven or fryer asks: full, half or wait?
import ./menu { Answer, Dish, Figures, standard_menu }
import ./timetable { AddedTime, Timetable, closing, kickoff, start_of_possible_rush }

const short_wait = 3
const long_wait = 15

// A batch is of little use in a rush unless it lasts for this many minutes of it.
const useful_overlap = 4

// A call that has been answered.
pub data Call { dish: Dish, minute: Size, answer: Answer }

// The minute at which an appliance asks again, after this answer.
pub fn asks_again(figures: Figures, minute: Size, answer: Answer) -> Size {
  require minute < closing
  claim never panics
  claim result > minute

  // Before kickoff, cooking is never the way to get an earlier call.
  claim if minute < kickoff { result <= minute + figures.cook_minutes }

  // However late the whistle goes, a wait is short if a batch would come out during halftime.
  claim every added: AddedTime {
    if answer == :wait and Timetable { added }.period(minute + figures.cook_minutes) == :halftime {
      result == minute + 3
    }
  }

  minute + if answer == :wait { wait_minutes(figures, minute) } else { figures.cook_minutes }
}

// A wait is short when timing matters. In a lull it's longer, to spare the cook from idle calls,
// but it ends about when a batch could first be of use in the next rush. Before kickoff it never
// outlasts a tray, or one that's sure to be binned could be worth cooking just for its earlier
// call.
fn wait_minutes(figures: Figures, minute: Size) -> Size {
  longest: Size = if minute < kickoff { min(figures.cook_minutes, long_wait) } else { long_wait }
  ready = minute + figures.cook_minutes
  start = start_of_possible_rush(ready) else return longest
  Size((start + useful_overlap - ready - figures.hold_minutes).clamp(short_wait, longest))
}

test asks_again {
  standard_menu.pies, 50, :full  => 64
  standard_menu.pies, 50, :half  => 64
  standard_menu.pies, 50, :wait  => 53
  standard_menu.chips, 0, :wait  => 6
  standard_menu.chips, 39, :wait => 45
  standard_menu.chips, 40, :wait => 55
  standard_menu.chips, 50, :wait => 65
  standard_menu.chips, 65, :wait => 76
  standard_menu.chips, 76, :wait => 79
  standard_menu.chips, 98, :wait => 101
  standard_menu.chips, 99, :wait => 114
}
