// What it means for two matches to look alike so far. Whatever goes only by the past, such as the
// advice, has to come out the same for both.
import ./kitchen { have_same_sales, only_sales_are_seen, replay, the_future_is_hidden }
import ./matchday { Matchday }
import ./menu { Answer }
import ./timetable { closing, half_length, kickoff }

// The clock has run to `clock`, or to the first call that has no answer. The matches are played in
// the same kitchen, and have had the same orders so far, or just the same sales, and the same added
// time if the 45 minutes are up.
pub spec fn look_alike(day: Matchday, other: Matchday, clock: Size, answers: [Answer]) -> Bool {
  if clock > closing or other.menu != day.menu { return false }

  // Like every proof here, this leaves out a replay that panics.
  if not (replay(other.menu, other.orders[..clock], answers) returns _) { return false }

  kitchen = replay(day.menu, day.orders[..clock], answers)
  has_same_orders = other.orders[..kitchen.now] == day.orders[..kitchen.now]
  has_same_sales = have_same_sales(kitchen, replay(other.menu, other.orders[..clock], answers))
  (has_same_orders or has_same_sales)
    and (kitchen.now < kickoff + half_length or other.fixture.timetable == day.fixture.timetable)
}

pub proof fn alike_days_have_one_kitchen(
  day: Matchday,
  other: Matchday,
  clock: Size,
  answers: [Answer],
) {
  require look_alike(day, other, clock, answers)

  spec kitchen = replay(day.menu, day.orders[..clock], answers)

  claim replay(other.menu, other.orders[..clock], answers) == kitchen
  claim other.fixture.announced_time(kitchen.now) == day.fixture.announced_time(kitchen.now)

  if other.orders[..kitchen.now] != day.orders[..kitchen.now] {
    only_sales_are_seen(day.menu, day.orders[..clock], other.orders[..clock], answers)
  } else if kitchen.calling() is not none {
    the_future_is_hidden(day.menu, day.orders[..clock], other.orders[..clock], answers)
  }
}
