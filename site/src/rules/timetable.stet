// The afternoon's timetable. A time is a count of minutes since the kitchen opened.
import ./menu { Figures }

pub const gates_open = 15
pub const kickoff = 40
pub const half_length = 45
pub const rush_length = 15
pub const pre_match_rush = kickoff - rush_length
pub const closing = 120

// Whether a batch that went in at this minute would be ready before closing. The claims and the
// models spell this out instead of calling it, so that a slip here can't excuse itself.
pub fn has_time_to_cook(figures: Figures, minute: Size) -> Bool {
  minute + figures.cook_minutes < closing
}

// The kitchen opens at 14:20, for a three o'clock kickoff.
const opening_minute_of_day = 14 * 60 + 20

pub fn clock_time(minute: Int) -> Text {
  of_day = opening_minute_of_day + minute
  "{of_day / 60}:{(of_day % 60).zero_pad(2)}"
}

// The minutes that the referee adds to the first half. Nobody knows them until the 45 are up.
pub type AddedTime = Int where least_added_time <= it <= most_added_time
pub const least_added_time = 1
pub const usual_added_time = 3
pub const most_added_time = 5
pub const added_time_shown = kickoff + half_length

pub data Timetable { added: AddedTime = usual_added_time }

// The timetable to plan by, which supposes the usual added time until the real one is announced.
pub fn Timetable.expected(announced: AddedTime?) -> Timetable {
  Timetable { added: announced else usual_added_time }
}

pub fn Timetable.halftime(self) -> Int { kickoff + half_length + @added }
pub fn Timetable.second_half(self) -> Int { @halftime() + rush_length }

pub type Period = before_kickoff | first_half | halftime | second_half

pub fn Timetable.period(self, minute: Int) -> Period {
  if minute < kickoff { return :before_kickoff }
  if minute < @halftime() { return :first_half }
  if minute < @second_half() { :halftime } else { :second_half }
}

// What the clock on the stadium's scoreboard says.
pub fn Timetable.match_clock(self, minute: Int) -> Text {
  match @period(minute) {
    :before_kickoff => "Kickoff {clock_time(kickoff)}"
    :first_half if minute > added_time_shown => "{half_length}+{minute - added_time_shown}′"
    :first_half => "{minute - kickoff}′"
    :halftime => "Halftime"
    :second_half => "{half_length + minute - @second_half()}′"
  }
}

pub data Rush { key name: Text, start: Int, end: Int }

pub fn Timetable.rushes(self) -> List<Rush> {
  [
    Rush { name: "Pre-match rush", start: pre_match_rush, end: kickoff },
    Rush { name: "Halftime rush", start: @halftime(), end: @second_half() },
  ]
}

// The rush that's on now, or else the next to come.
pub fn Timetable.next_rush(self, minute: Int) -> Rush? {
  @rushes().first_where(rush => minute < rush.end)
}

const usual_halftime = kickoff + half_length + usual_added_time
const latest_second_half = kickoff + half_length + most_added_time + rush_length

// The start of the rush that may be on at this minute, or else of the next, whatever the added
// time. Halftime's counts from its usual start at 15:48 to its latest end at 16:05.
pub fn start_of_possible_rush(minute: Int) -> Int? {
  if minute < kickoff { return pre_match_rush }
  if minute < latest_second_half { usual_halftime } else { none }
}
