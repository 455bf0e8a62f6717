import test_tabs { css, open_tab, wait }
import ./helpers { answer_calls }

with test_tabs

test "a reload carries on from the next call, even while the clock is running" {
  tab = open_tab("/")
  answer_calls(tab, ["Full", "Half"])
  tab.click("Full")
  tab.reload()
  expect tab.texts(css(".serial span")) == ["Call 4", "14:26"]
  expect tab.texts(css(".tally li:first-child")) == ["60 cooking", "22 cooking", "0 cooking"]

  tab.click("Wait")
  wait(200ms)
  expect tab.texts(css("#time")) == ["14:27"]
}

test "two tabs work the same shift, and can take turns at it" {
  (first, second) = (open_tab("/"), open_tab("/"))
  first.click("Full")
  second.click("Half")
  wait(1s)
  for tab in [first, second] {
    expect tab.texts(css(".serial span")) == ["Call 3", "14:20"]
    expect tab.texts(css(".tally li:first-child")) == ["60 cooking", "22 cooking", "0 cooking"]
  }
}

test "a save that can't be read starts a fresh shift" {
  tab = open_tab("/")
  answer_calls(tab, ["Full"])
  tab.store(:local, "progress", each("nonsense", `{"number":0}`, `{"answers":["burn"]}`))
  tab.reload()
  expect tab.texts(css(".serial span")) == ["Call 1", "14:20"]
}

test "the shift goes on when the browser has no room to save it" {
  tab = open_tab("/")
  tab.set_storage_full(true)
  answer_calls(tab, ["Full", "Half", "Full"])
  expect tab.texts(css(".serial span")) == ["Call 4", "14:26"]
}
