// Opening a save, and going on when the browser's storage is damaged or full.
import test_tabs { css, open_tab }
import ./helpers { answer_calls, open_saved, place }

with test_tabs

// The page wrote this. It's in cooks' browsers, so it has to go on opening as the same shift.
const written_save = `{"stet_version":2,"number":7,"menu":{`
  + `"pies":{"cook_minutes":14,"hold_minutes":26,"full_batch":60,"cost":1.15,"price":4.50,"usual_orders":210},`
  + `"wings":{"cook_minutes":9,"hold_minutes":16,"full_batch":44,"cost":3.00,"price":7.00,"usual_orders":160},`
  + `"chips":{"cook_minutes":6,"hold_minutes":10,"full_batch":60,"cost":0.62,"price":3.25,"usual_orders":230}},`
  + `"answers":["wait"],"kept":{"number":1,"menu":{`
  + `"pies":{"cook_minutes":14,"hold_minutes":26,"full_batch":60,"cost":3.00,"price":6.00,"usual_orders":210},`
  + `"wings":{"cook_minutes":9,"hold_minutes":16,"full_batch":44,"cost":3.00,"price":7.00,"usual_orders":160},`
  + `"chips":{"cook_minutes":6,"hold_minutes":10,"full_batch":60,"cost":2.00,"price":5.00,"usual_orders":230}},`
  + `"answers":["full","half"],"inherited":0},"has_lost_answers":false}`

test "a save opens with its answers, its kitchen and its kept shift" {
  tab = open_saved(written_save)
  expect place(tab) == ["Match 7", "Own kitchen", "Call 2"] and tab.count(css(".toast")) == 0
  expect tab.has_text(css(".dish-pies header"), "cost £1.15 · sell £4.50")
  tab.double_click("Undo")
  expect place(tab) == ["Match 1", "Call 3"]
  expect tab.texts(css(".tally li:first-child")) == ["60 cooking", "22 cooking", "0 cooking"]
}

test "a save that doesn't mention a kept shift opens with none" {
  tab = open_saved(`{"stet_version":2,"number":7,"answers":["wait"]}`)
  expect place(tab) == ["Match 7", "Call 2"]
  tab.click("Undo")
  expect place(tab) == ["Match 7", "Call 1"] and tab.is_disabled("Undo")
}

test "a save that can't be read starts a fresh shift" {
  tab = open_tab("/")
  answer_calls(tab, ["Full"])
  tab.store(:local, "progress", each("nonsense", `{"number":0}`, `{"answers":["burn"]}`))
  tab.reload()
  expect tab.texts(css(".serial span")) == ["Call 1", "14:20"]
}

test "a new match replaces a save that can't be read" {
  tab = open_saved("nonsense")
  tab.click("New match")
  tab.click("Open the kitchen")
  tab.reload()
  expect tab.is_visible("Match 2")
}

test "the shift goes on when the browser has no room to save it" {
  tab = open_tab("/")
  tab.set_storage_full(true)
  answer_calls(tab, ["Full", "Half", "Full"])
  expect tab.texts(css(".serial span")) == ["Call 4", "14:26"]
}

test "an older save that couldn't be replaced isn't taken for another tab's work" {
  tab = open_tab("/")
  answer_calls(tab, ["Full"])
  tab.set_storage_full(true)
  answer_calls(tab, ["Half", "Full"])
  tab.click("Undo")
  expect tab.texts(css(".serial span")) == ["Call 3", "14:20"]
}
