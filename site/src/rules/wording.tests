import ./planner { Outcome }

test pounds {
  0    => "£0"
  1234 => "£1,234"
  -60  => "−£60"
}

test appetite_in_words {
  1.004 => "as usual"
  0.996 => "as usual"
  1.25  => "25% above usual"
  0.9   => "10% below usual"
}

test "the countdown to halftime is a guess until the added time is announced" {
  expect countdown(none, 0) == Countdown { name: "Pre-match rush", time: "in 25 min" }
  expect countdown(none, 25).time == "15 min left"
  expect countdown(none, 84) == Countdown { name: "Halftime rush", time: "in about 4 min" }
  expect countdown(5, 85).time == "in 5 min"
  expect countdown(5, 104).time == "1 min left"
  expect countdown(5, 105).time == "none today"
}

fn reason_for_pies(answer: Answer, full_sold: Int, half_sold: Int) -> Text {
  outlooks = [full_sold, half_sold, 0].map(sold => Outcome { sold, profit: 0 })
  reason(:pies, Advice { answer, outlooks })
}

test reason_for_pies {
  :full, 60, 30 => "All of it should sell, so less would turn people away."
  :full, 52, 30 => "About 8 may be binned, but running out would cost more."
  :half, 60, 30 => "That should last until a fresher tray can follow it."
  :half, 35, 29 => "A full one would bin about 25, and waiting would lose sales."
  :wait, 16, 16 => "A tray would pay now, but a later one should do better."
  :wait, 15, 15 => "Even half a tray would bin about 15."
}

test headline {
  120, 100 => "You beat the adviser by £20."
  100, 100 => "You drew with the adviser."
  -5, 100  => "The adviser beat you by £105."
}
