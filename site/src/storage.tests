// Opening a save, and going on when the browser's storage is damaged or full.
import test_tabs { css, open_tab }
import ./helpers { answer_calls, open_saved, place }

with test_tabs

test "a save that doesn't mention a kept shift opens with none" {
  tab = open_saved(`{"stet_version":2,"number":7,"answers":["wait"]}`)
  expect place(tab) == ["Match 7", "Call 2"]
  tab.click("Undo")
  expect place(tab) == ["Match 7", "Call 1"] and tab.is_disabled("Undo")
}

test "a save that can't be read starts a fresh shift" {
  tab = open_tab("/")
  answer_calls(tab, ["Full"])
  tab.store(:local, "progress", each("nonsense", `{"number":0}`, `{"answers":["burn"]}`))
  tab.reload()
  expect tab.texts(css(".serial span")) == ["Call 1", "14:20"]
}

test "a new match replaces a save that can't be read" {
  tab = open_saved("nonsense")
  tab.click("New match")
  tab.click("Open the kitchen")
  tab.reload()
  expect tab.is_visible("Match 2")
}

test "the shift goes on when the browser has no room to save it" {
  tab = open_tab("/")
  tab.set_storage_full(true)
  answer_calls(tab, ["Full", "Half", "Full"])
  expect tab.texts(css(".serial span")) == ["Call 4", "14:26"]
}

test "an older save that couldn't be replaced isn't taken for another tab's work" {
  tab = open_tab("/")
  answer_calls(tab, ["Full"])
  tab.set_storage_full(true)
  answer_calls(tab, ["Half", "Full"])
  tab.click("Undo")
  expect tab.texts(css(".serial span")) == ["Call 3", "14:20"]
}
