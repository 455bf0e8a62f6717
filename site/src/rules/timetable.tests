test clock_time {
  0   => "14:20"
  40  => "15:00"
  120 => "16:20"
}

test "the match clock runs into added time, and stops for fifteen minutes" {
  shown =
    [39, 40, 85, 88, 89, 103, 104, 110].map(minute => Timetable { added: 4 }.match_clock(minute))
  expect shown == ["Kickoff 15:00", "0′", "45′", "45+3′", "Halftime", "Halftime", "45′", "51′"]
}

test "a rush is the next one until its last minute is over" {
  timetable = Timetable { added: 1 }
  expect timetable.next_rush(0)?.start == 25
  expect timetable.next_rush(39)?.start == 25
  expect timetable.next_rush(40)?.start == 86
  expect timetable.next_rush(100)?.end == 101
  expect timetable.next_rush(101) is none
}

// Minute 25 is 14:45, 88 is 15:48 and 105 is 16:05.
test start_of_possible_rush {
  0   => 25
  39  => 25
  40  => 88
  104 => 88
  105 => none
}
