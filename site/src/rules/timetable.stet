// The afternoon's timetable. A time is a count of minutes since the kitchen opened.

pub const closing = 120
