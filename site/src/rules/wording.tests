import ./advice { advice_for }
import ./calls { asks_again }
import ./kitchen { Kitchen }
import ./matchday { MatchNumber, Matchday }
import ./menu { Menu, standard_menu }
import ./planner { Outcome }
import ./timetable { closing }

test pounds {
  0       => "£0"
  1234    => "£1,234"
  -60     => "−£60"
  777.10  => "£777.10"
  1067.05 => "£1,067.05"
  -0.07   => "−£0.07"
}

test appetite_in_words {
  1.004 => "as usual"
  0.996 => "as usual"
  1.25  => "25% above usual"
  0.9   => "10% below usual"
}

test "the countdown to halftime is a guess until the added time is announced" {
  expect countdown(none, 0) == Countdown { name: "Pre-match rush", time: "in 25 min" }
  expect countdown(none, 25).time == "15 min left"
  expect countdown(none, 84) == Countdown { name: "Halftime rush", time: "in about 4 min" }
  expect countdown(5, 85).time == "in 5 min"
  expect countdown(5, 104).time == "1 min left"
  expect countdown(5, 105).time == "none today"
}

// The advised answer makes `lead` pounds more than the others.
fn reason_for_pies(answer: Answer, full_sold: Int, half_sold: Int, lead: Pounds) -> Text {
  outlooks = Answer.all.map(other => Outcome {
    sold: [full_sold, half_sold, 0][Int(other)],
    profit: if other == answer { 100 + lead } else { 100 },
  })

  reason(standard_menu.pies, Advice { answer, outlooks })
}

test reason_for_pies {
  :full, 60, 30, 5 => "All of it should sell, and cooking less would make less."
  :full, 52, 30, 5 => "About 8 may be binned, but cooking less would make less."
  :half, 60, 30, 5 => "A full one should sell too, but it wouldn't make any more."
  :half, 35, 29, 5 => "A full one would bin about 25, and waiting would make less."
  :wait, 16, 16, 5 => "A tray would pay now, but a later one should do better."
  :wait, 16, 16, 0 => "A tray would pay now, but a later one should do as well."
  :wait, 15, 15, 5 => "Even half a tray would bin about 15."
}

test "a reason doesn't promise a later tray when only pence are at stake" {
  outlooks = [60, 30, 0].map(sold => Outcome { sold, profit: 0 })
  figures = Figures { ..standard_menu.pies, cost: 0.10, price: 0.11 }
  expect reason(figures, Advice { answer: :wait, outlooks })
    == "No tray is likely to make as much as £1."
}

// All that a reason may say about this call, each with the figures that would bear it out. The
// advice doesn't count a whole day's sales, so nothing here compares them.
fn true_remarks(figures: Figures, now: Size, advice: Advice) -> List<Text> {
  full_waste = figures.portions(:full) - advice.outlook(:full).sold
  half_waste = figures.portions(:half) - advice.outlook(:half).sold
  half_pays = advice.outlook(:half).sold * figures.price > figures.portions(:half) * figures.cost
  [full, half, wait] = advice.outlooks.map(outlook => outlook.profit) else panic("three answers")
  can_cook_later = asks_again(figures, now, :wait) + figures.cook_minutes < closing
  later_pays = can_cook_later and wait > 0
  remarks: List<(Text, Bool)> = [
    ("All of it should sell", advice.answer == :full and full_waste == 0),
    ("About {full_waste} may be binned", advice.answer == :full and full_waste > 0),
    ("A full one should sell too", full_waste == 0),
    ("A full one would bin about {full_waste}", full_waste > 0),
    ("Even half a tray would bin about {half_waste}", half_waste > 0),
    ("A tray would pay now", half_pays),
    ("No tray is likely to make as much as £1", max(max(full, half), wait) < 1),
    ("cooking less would make less", max(half, wait) < full),
    ("waiting would make less", wait < half),
    ("it wouldn't make any more", full <= half),
    ("a later one should do better", later_pays and wait > max(full, half)),
    ("a later one should do as well", later_pays and wait == max(full, half)),
  ]

  remarks.filter(remark => remark.1).map(remark => remark.0)
}

test "every part of every reason is borne out by the adviser's figures" (
  number: MatchNumber,
  own: Menu,
  answers: List<Answer>,
) {
  day = Matchday(number, menu: each(standard_menu, own))
  var kitchen = Kitchen(day.menu)
  while kitchen.run_to_call(day.orders) is some(dish) {
    figures = day.menu.figures(dish)
    advice = advice_for(kitchen, day.fixture) else panic("a call has advice")
    sentence = reason(figures, advice).replace(".", "").replace(", but ", ", and ")
    for remark in sentence.split_text(", and ") {
      expect true_remarks(figures, kitchen.now, advice).has(remark)
    }

    kitchen.answer(answers.get(kitchen.calls.size) else advice.answer)
  }
}

test headline {
  120, 100  => "You beat the adviser by £20."
  100, 100  => "You drew with the adviser."
  -5, 100   => "The adviser beat you by £105."
  0.5, 0.45 => "You beat the adviser by £0.05."
}
