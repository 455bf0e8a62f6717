// Tabs share one shift, and one that has fallen behind never saves over another's work.
import json
import test_tabs { css, open_tab, wait }
import ./helpers {
  answer_calls, miss_save, open_shift, place, save_of, start_match, use_each_control,
}
import ./rules/menu { standard_menu }
import ./rules/progress { Progress }

with test_tabs

test "two tabs work the same shift, and can take turns at it" {
  (first, second) = (open_tab("/"), open_tab("/"))
  first.click("Full")
  second.click("Half")
  wait(1s)
  for tab in [first, second] {
    expect tab.texts(css(".serial span")) == ["Call 3", "14:20"]
    expect tab.texts(css(".tally li:first-child")) == ["60 cooking", "22 cooking", "0 cooking"]
  }
}

test "tabs share the kept shift" {
  (first, second) = (open_tab("/"), open_tab("/"))
  answer_calls(first, ["Full", "Half"])
  start_match(first, 7)
  second.press("u")
  expect place(first) == ["Match 1", "Call 3"] and place(second) == ["Match 1", "Call 3"]
  first.click("Undo")
  expect place(second) == ["Match 1", "Call 2"]
}

const newer_shift = save_of([:wait, :wait, :wait, :full, :full, :half], number: 7)

test "undo in a tab that has fallen behind catches up, and erases nothing" {
  tab = open_tab("/")
  answer_calls(tab, ["Full", "Half"])
  miss_save(tab, newer_shift)
  tab.click("Undo")
  expect tab.texts(css(".badge, .serial span")) == ["Match 7", "Call 7", "14:32"]
  expect tab.stored(:local, "progress") == newer_shift

  tab.click("Undo")
  expect tab.texts(css(".badge, .serial span")) == ["Match 7", "Call 6", "14:26"]
}

test "an undo just after a tab has caught up by answering takes back only one answer" {
  tab = open_tab("/")
  miss_save(tab, newer_shift)
  tab.click("Full")
  tab.click("Undo")
  expect place(tab) == ["Match 7", "Call 6"]
}

test "a tab only catches up, even if all that it missed was which shift is kept" {
  tab = open_tab("/")
  answer_calls(tab, ["Full"])
  start_match(tab, 7)
  newer = json.encode(Progress().answered(:half).answered(:half).started(7, standard_menu))
  miss_save(tab, newer)
  tab.click("Undo")
  expect place(tab) == ["Match 7", "Call 1"] and tab.stored(:local, "progress") == newer
  tab.click("Undo")
  expect place(tab) == ["Match 1", "Call 3"]
}

test "no control or key saves over a shift that its tab hasn't shown" {
  set_time_limit(120s)
  tab = open_shift(standard_menu, :half, each(2, 40))
  miss_save(tab, newer_shift)
  use_each_control(tab)
  expect tab.stored(:local, "progress") == newer_shift
}
