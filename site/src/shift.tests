import test_tabs { css, open_tab, wait }
import ./helpers { answer_calls, call, open_match, open_shift, place, play_to_closing, with_pence }

with test_tabs

test "a reload carries on from the next call, even while the clock is running" {
  tab = open_tab("/")
  answer_calls(tab, ["Full", "Half"])
  tab.click("Full")
  tab.reload()
  expect tab.texts(css(".serial span")) == ["Call 4", "14:26"]
  expect tab.texts(css(".tally li:first-child")) == ["60 cooking", "22 cooking", "0 cooking"]

  tab.click("Wait")
  wait(200ms)
  expect tab.texts(css("#time")) == ["14:27"]
}

test "a call can be retaken from the report, to leave out a tray that was wasted" {
  set_time_limit(120s)
  tab = open_tab("/")
  play_to_closing(tab, css(".advised"))
  tab.click("Retake from call 38")
  expect call(tab) == ["Call 38", "15:48", "Cook wings?"]

  // The chips are cooked as before. Those wings had lost 35 × £3, and made only 9 × £4.
  answer_calls(tab, ["Wait", "Wait", "Full"])
  play_to_closing(tab, "Wait")
  expect tab.is_visible("You beat the adviser by £69.")

  tab.click("Retake call 11")
  expect call(tab) == ["Call 11", "14:37", "Cook pies?"]
}

test "the report leads to the same match again, or to the next" {
  set_time_limit(120s)
  tab = open_tab("/")
  play_to_closing(tab, "Full")
  (button, badge) = each(("Try this match again", "Match 1"), ("Next match", "Match 2"))
  tab.click(button)
  expect tab.is_visible(badge) and tab.texts(css(".serial span")) == ["Call 1", "14:20"]
}

test "the match after the last is the first, and undo brings back the last one's report" {
  set_time_limit(120s)
  tab = open_match(9999)
  play_to_closing(tab, css(".advised"))
  expect place(tab) == ["Match 9999", "£1,613"]
  tab.click("Next match")
  expect place(tab) == ["Match 1", "Call 1"]
  tab.click("Undo")
  expect place(tab) == ["Match 9999", "£1,613"]
}

test "retaking a call and starting a match stay in the current kitchen" {
  tab = open_shift(with_pence, :half, 40)
  (button, badge, shown) = each(
    ("Retake call 3", "Match 1", "Call 3"),
    ("Try this match again", "Match 1", "Call 1"),
    ("Next match", "Match 2", "Call 1"),
  )
  tab.click(button)
  tab.reload()
  expect place(tab) == [badge, "Own kitchen", shown]
  expect tab.texts(css(".dish-pies header p"))
    == ["Cook 14 min · keep 26 min · cost £1.15 · sell £4.50"]
  tab.click("Undo")
  expect place(tab) == ["Match 1", "Own kitchen", "£777.10"]
}
