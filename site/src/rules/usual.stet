// How a usual crowd buys. Any cook at this ground would know this before the gates open.
import ./menu { UsualOrders }
import ./timetable { Timetable, gates_open, pre_match_rush }

// These are thousandths of the day's orders, for each minute of a rush.
const pre_match_shares: List<Int> = [7, 9, 11, 13, 15, 16, 17, 18, 18, 18, 17, 15, 13, 10, 7]
const halftime_shares: List<Int> = [32, 50, 58, 60, 58, 54, 50, 46, 42, 38, 33, 28, 23, 18, 12]

// Some people leave their seats this many minutes before the whistle, to beat the queue.
const early_leaving = 3

fn share(timetable: Timetable, minute: Int) -> Int {
  match timetable.period(minute) {
    :before_kickoff if minute < gates_open => 0
    :before_kickoff if minute < pre_match_rush => 5
    :before_kickoff => pre_match_shares[minute - pre_match_rush]
    :first_half if minute >= timetable.halftime() - early_leaving => 8
    :halftime => halftime_shares[minute - timetable.halftime()]
    :first_half | :second_half => 2
  }
}

// How many of a match's usual orders for a dish come in this minute, on average.
pub fn usual_per_minute(usual_orders: UsualOrders, timetable: Timetable, minute: Int) -> F64 {
  F64(usual_orders * share(timetable, minute)) / 1000.0
}
