// Undo takes back answers, and then brings back the shift that was kept.
import test_tabs { css, open_tab, wait }
import ./helpers {
  answer_calls, call, open_saved, open_shift, place, play_to_closing, save_of,
  short_lived_chips_link, start_match, use_each_control,
}
import ./rules/menu { Answer, standard_menu }

with test_tabs

test "undo takes back one answer at a time, and stops the clock that it started" {
  tab = open_tab("/")
  expect tab.is_disabled("Undo")
  answer_calls(tab, ["Full", "Half"])
  tab.click("Full")
  wait(700ms)
  tab.click("Undo")
  wait(10s)
  expect tab.texts(css(".serial span")) == ["Call 3", "14:20"]
  expect tab.texts(css(".tally li:first-child")) == ["60 cooking", "22 cooking", "0 cooking"]
  tab.double_click("Undo")
  expect tab.is_visible("Call 1") and tab.is_disabled("Undo")
}

test "undo reopens the last call of a save that has answers to spare" {
  tab = open_shift(standard_menu, :half, 45)
  tab.click("Undo")
  expect place(tab) == ["Match 1", "Call 40"]
}

test "after a stray tap at closing, undo takes back what followed and then brings back the report" {
  set_time_limit(120s)
  tab = open_tab("/")
  play_to_closing(tab, css(".advised"))
  tab.click("Next match")
  answer_calls(tab, ["Full"])
  tab.reload()
  for (badge, shown) in [("Match 2", "Call 1"), ("Match 1", "£1,687"), ("Match 1", "Call 43")] {
    tab.click("Undo")
    expect place(tab) == [badge, shown]
  }
}

test "undo brings back the report after a retake, and after a match in which nothing was answered" {
  set_time_limit(120s)
  tab = open_tab("/")
  play_to_closing(tab, css(".advised"))
  tab.click("Retake from call 38")
  tab.click("Undo")
  expect place(tab) == ["Match 1", "£1,687"]

  tab.click("Next match")
  start_match(tab, 7)
  expect place(tab) == ["Match 7", "Call 1"]
  tab.click("Undo")
  expect place(tab) == ["Match 1", "£1,687"]
}

test "dropping a retake that has no new answer keeps the finished shift" {
  set_time_limit(120s)
  tab = open_shift(standard_menu, :half, 40)
  tab.click("Retake from call 21")
  match each("new match", "new figures", "link") {
    "new match" => start_match(tab, 2)
    "new figures" => {
      tab.click("Kitchen")
      tab.type("Pies: Cooking time", "20")
      tab.click("Save")
    }
    else => tab.visit(short_lived_chips_link)
  }

  tab.reload()
  expect place(tab).last() == "Call 1"
  tab.click("Undo")
  expect place(tab) == ["Match 1", "£130"]

  // Once the retake has a new answer, it's the one that's kept.
  tab.click("Retake from call 21")
  answer_calls(tab, ["Wait"])
  start_match(tab, 2)
  tab.click("Undo")
  expect place(tab) == ["Match 1", "Call 22"] and call(tab) == ["Call 22", "15:16", "Cook pies?"]
}

test "an answer that's been undone doesn't make a retake take the finished shift's place" {
  set_time_limit(120s)
  tab = open_shift(standard_menu, :half, 40)
  tab.click("Retake from call 21")
  answer_calls(tab, ["Wait"])
  tab.click("Undo")
  start_match(tab, 2)
  expect place(tab) == ["Match 2", "Call 1"]
  tab.click("Undo")
  expect place(tab) == ["Match 1", "£130"]
}

test "only the latest dropped shift is kept" {
  tab = open_tab("/")
  answer_calls(tab, ["Full", "Half"])
  start_match(tab, 7)
  answer_calls(tab, ["Wait"])
  start_match(tab, 9)
  for shown in ["Call 2", "Call 1"] {
    tab.click("Undo")
    expect place(tab) == ["Match 7", shown]
  }

  expect tab.is_disabled("Undo")
}

test "whatever a control or a key does to the shift, one undo puts it back" {
  set_time_limit(120s)
  shown = save_of(List.filled(each(2, 40), Answer.half))
  tab = open_saved(shown)
  before = place(tab)
  use_each_control(tab, except_undo: true)
  if tab.stored(:local, "progress") != shown { tab.click("Undo") }
  expect tab.stored(:local, "progress") == shown and place(tab) == before
}
