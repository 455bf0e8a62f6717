// A save from before the waits changed keeps its match and its kitchen, but not its answers.
import test_tabs { BrowserTab, css, open_blank_tab, open_tab, wait }
import ./helpers { answer_calls, open_saved, place, short_lived_chips_link }

with test_tabs

// The page wrote this, and `old_shift`, before the waits changed.
const old_kitchen = `{"pies":{"cook_minutes":14,"hold_minutes":26,"full_batch":60,"cost":3.00,"price":6.00,"usual_orders":210},`
  + `"wings":{"cook_minutes":9,"hold_minutes":16,"full_batch":44,"cost":3.00,"price":7.00,"usual_orders":160},`
  + `"chips":{"cook_minutes":6,"hold_minutes":8,"full_batch":20,"cost":2.00,"price":5.00,"usual_orders":600}}`

const old_shift = `{"number":7,"menu":`
  + old_kitchen
  + `,"answers":["half","wait","half","wait","full","half","full","wait","wait","wait"]}`

fn explanations(tab: BrowserTab) -> Int {
  tab.texts(css(".toast")).count(toast => toast.contains("because the waits have changed"))
}

test "a shift from before the waits changed starts again in its kitchen, and says why once" {
  tab = open_saved(old_shift, my_kitchen: old_kitchen)
  wait(1m)
  expect place(tab) == ["Match 7", "Own kitchen", "Call 1"] and tab.is_disabled("Undo")
  expect tab.has_text(css(".dish-chips header"), "keep 8 min")
  expect explanations(tab) == 1 and explanations(open_tab("/")) == 0

  tab.click("Kitchen")
  tab.click("Standard kitchen")
  tab.click("My kitchen")
  expect tab.value("Chips: Usual orders") == "600"
  tab.click("Cancel")

  answer_calls(tab, ["Half", "Wait"])
  tab.reload()
  expect place(tab) == ["Match 7", "Own kitchen", "Call 3"] and explanations(tab) == 0
}

// These are from before there were other kitchens, too.
test "an old save only says why if it or its kept shift had answers" {
  (saved, count) = each(
    (`{"number":7,"answers":[]}`, 0),
    (`{"number":7,"answers":["wait"]}`, 1),
    (`{"number":7,"answers":[],"kept":{"number":1,"answers":["full","half"],"inherited":0}}`, 1),
    (`{"number":7,"answers":["wait"],"kept":{"number":1,"answers":["full"],"inherited":0}}`, 1),
  )
  tab = open_saved(saved, my_kitchen: old_kitchen)
  expect place(tab) == ["Match 7", "Call 1"] and tab.is_disabled("Undo")
  expect explanations(tab) == count
  tab.reload()
  expect place(tab) == ["Match 7", "Call 1"] and explanations(tab) == 0
}

test "a link that's opened over an old save keeps none of its answers, and still says why" {
  (linked, badge) = each((1, "Match 1"), (7, "Match 7"))
  link = short_lived_chips_link.replace("match=1", "match={linked}")
  tab = open_saved(old_shift, address: link, my_kitchen: old_kitchen)
  expect place(tab) == [badge, "Own kitchen", "Call 1"] and tab.is_disabled("Undo")
  expect explanations(tab) == 1
  tab.reload()
  expect place(tab) == [badge, "Own kitchen", "Call 1"] and explanations(tab) == 0
}

test "the answers of a tab that still has the old page aren't carried on either" {
  tab = open_tab("/")
  is_heard = each(true, false)
  tab.store(:local, "progress", old_shift, is_heard: is_heard)
  if not is_heard { tab.click("Full") }
  wait(1s)
  expect place(tab) == ["Match 7", "Own kitchen", "Call 1"] and explanations(tab) == 1
}

test "an old save that can't be replaced is explained once, and the shift goes on" {
  tab = open_blank_tab()
  tab.store(:local, "progress", old_shift)
  tab.set_storage_full(true)
  tab.visit("/")
  answer_calls(tab, ["Half", "Wait"])
  expect place(tab) == ["Match 7", "Own kitchen", "Call 3"] and explanations(tab) == 1
}
