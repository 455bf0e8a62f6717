import json
import test_tabs { BrowserTab, css, open_blank_tab, open_tab, wait }
import ./helpers {
  answer_calls, call, miss_save, open_saved, open_shift, place, play_to_closing, save_of,
  short_lived_chips_link, use_each_control, with_pence,
}

with test_tabs

test "a reload carries on from the next call, even while the clock is running" {
  tab = open_tab("/")
  answer_calls(tab, ["Full", "Half"])
  tab.click("Full")
  tab.reload()
  expect tab.texts(css(".serial span")) == ["Call 4", "14:26"]
  expect tab.texts(css(".tally li:first-child")) == ["60 cooking", "22 cooking", "0 cooking"]

  tab.click("Wait")
  wait(200ms)
  expect tab.texts(css("#time")) == ["14:27"]
}

test "two tabs work the same shift, and can take turns at it" {
  (first, second) = (open_tab("/"), open_tab("/"))
  first.click("Full")
  second.click("Half")
  wait(1s)
  for tab in [first, second] {
    expect tab.texts(css(".serial span")) == ["Call 3", "14:20"]
    expect tab.texts(css(".tally li:first-child")) == ["60 cooking", "22 cooking", "0 cooking"]
  }
}

const newer_shift = save_of([:wait, :wait, :wait, :full, :full, :half], number: 7)

test "undo in a tab that has fallen behind catches up, and erases nothing" {
  tab = open_tab("/")
  answer_calls(tab, ["Full", "Half"])
  miss_save(tab, newer_shift)
  tab.click("Undo")
  expect tab.texts(css(".badge, .serial span")) == ["Match 7", "Call 7", "14:32"]
  expect tab.stored(:local, "progress") == newer_shift

  tab.click("Undo")
  expect tab.texts(css(".badge, .serial span")) == ["Match 7", "Call 6", "14:26"]
}

test "no control or key saves over a shift that its tab hasn't shown" {
  set_time_limit(120s)
  tab = open_shift(standard_menu, :half, each(2, 40))
  miss_save(tab, newer_shift)
  use_each_control(tab)
  expect tab.stored(:local, "progress") == newer_shift
}

test "a save that can't be read starts a fresh shift" {
  tab = open_tab("/")
  answer_calls(tab, ["Full"])
  tab.store(:local, "progress", each("nonsense", `{"number":0}`, `{"answers":["burn"]}`))
  tab.reload()
  expect tab.texts(css(".serial span")) == ["Call 1", "14:20"]
}

test "the shift goes on when the browser has no room to save it" {
  tab = open_tab("/")
  tab.set_storage_full(true)
  answer_calls(tab, ["Full", "Half", "Full"])
  expect tab.texts(css(".serial span")) == ["Call 4", "14:26"]
}

test "an older save that couldn't be replaced isn't taken for another tab's work" {
  tab = open_tab("/")
  answer_calls(tab, ["Full"])
  tab.set_storage_full(true)
  answer_calls(tab, ["Half", "Full"])
  tab.click("Undo")
  expect tab.texts(css(".serial span")) == ["Call 3", "14:20"]
}

test "a new match replaces a save that can't be read" {
  tab = open_saved("nonsense")
  tab.click("New match")
  tab.click("Open the kitchen")
  tab.reload()
  expect tab.is_visible("Match 2")
}

test "undo takes back one answer at a time, and stops the clock that it started" {
  tab = open_tab("/")
  expect tab.is_disabled("Undo")
  answer_calls(tab, ["Full", "Half"])
  tab.click("Full")
  wait(700ms)
  tab.click("Undo")
  wait(10s)
  expect tab.texts(css(".serial span")) == ["Call 3", "14:20"]
  expect tab.texts(css(".tally li:first-child")) == ["60 cooking", "22 cooking", "0 cooking"]
  tab.double_click("Undo")
  expect tab.is_visible("Call 1") and tab.is_disabled("Undo")
}

test "a call can be retaken from the report, to leave out a tray that was wasted" {
  set_time_limit(120s)
  tab = open_tab("/")
  play_to_closing(tab, css(".advised"))
  tab.click("Retake from call 38")
  expect call(tab) == ["Call 38", "15:48", "Cook wings?"]

  // The chips are cooked as before. Those wings had lost 35 × £3, and made only 9 × £4.
  answer_calls(tab, ["Wait", "Wait", "Full"])
  play_to_closing(tab, "Wait")
  expect tab.is_visible("You beat the adviser by £69.")

  tab.click("Retake call 11")
  expect call(tab) == ["Call 11", "14:37", "Cook pies?"]
}

test "the report leads to the same match again, or to the next" {
  set_time_limit(120s)
  tab = open_tab("/")
  play_to_closing(tab, "Full")
  (button, badge) = each(("Try this match again", "Match 1"), ("Next match", "Match 2"))
  tab.click(button)
  expect tab.is_visible(badge) and tab.texts(css(".serial span")) == ["Call 1", "14:20"]
}

fn start_match(tab: BrowserTab, number: Int) {
  tab.click("New match")
  tab.type("Match number", "{number}")
  tab.click("Open the kitchen")
}

test "after a stray tap at closing, undo takes back what followed and then brings back the report" {
  set_time_limit(120s)
  tab = open_tab("/")
  play_to_closing(tab, css(".advised"))
  tab.click("Next match")
  answer_calls(tab, ["Full"])
  tab.reload()
  for (badge, shown) in [("Match 2", "Call 1"), ("Match 1", "£1,687"), ("Match 1", "Call 43")] {
    tab.click("Undo")
    expect place(tab) == [badge, shown]
  }
}

test "undo brings back the report after a retake, and after a match in which nothing was answered" {
  set_time_limit(120s)
  tab = open_tab("/")
  play_to_closing(tab, css(".advised"))
  tab.click("Retake from call 38")
  tab.click("Undo")
  expect place(tab) == ["Match 1", "£1,687"]

  tab.click("Next match")
  start_match(tab, 7)
  expect place(tab) == ["Match 7", "Call 1"]
  tab.click("Undo")
  expect place(tab) == ["Match 1", "£1,687"]
}

test "dropping a retake that has no new answer keeps the finished shift" {
  set_time_limit(120s)
  tab = open_shift(standard_menu, :half, 40)
  tab.click("Retake from call 21")
  match each("new match", "new figures", "link") {
    "new match" => start_match(tab, 2)
    "new figures" => {
      tab.click("Kitchen")
      tab.type("Pies: Cooking time", "20")
      tab.click("Save")
    }
    else => tab.visit(short_lived_chips_link)
  }

  tab.reload()
  expect place(tab).last() == "Call 1"
  tab.click("Undo")
  expect place(tab) == ["Match 1", "£130"]

  // Once the retake has a new answer, it's the one that's kept.
  tab.click("Retake from call 21")
  answer_calls(tab, ["Wait"])
  start_match(tab, 2)
  tab.click("Undo")
  expect place(tab) == ["Match 1", "Call 22"] and call(tab) == ["Call 22", "15:16", "Cook pies?"]
}

test "only the latest dropped shift is kept" {
  tab = open_tab("/")
  answer_calls(tab, ["Full", "Half"])
  start_match(tab, 7)
  answer_calls(tab, ["Wait"])
  start_match(tab, 9)
  for shown in ["Call 2", "Call 1"] {
    tab.click("Undo")
    expect place(tab) == ["Match 7", shown]
  }

  expect tab.is_disabled("Undo")
}

test "whatever a control or a key does to the shift, one undo puts it back" {
  set_time_limit(120s)
  shown = save_of(List.filled(each(2, 40), Answer.half))
  tab = open_saved(shown)
  before = place(tab)
  use_each_control(tab, except_undo: true)
  if tab.stored(:local, "progress") != shown { tab.click("Undo") }
  expect tab.stored(:local, "progress") == shown and place(tab) == before
}

test "tabs share the kept shift" {
  (first, second) = (open_tab("/"), open_tab("/"))
  answer_calls(first, ["Full", "Half"])
  start_match(first, 7)
  second.press("u")
  expect place(first) == ["Match 1", "Call 3"] and place(second) == ["Match 1", "Call 3"]
  first.click("Undo")
  expect place(second) == ["Match 1", "Call 2"]
}

test "a tab only catches up, even if all that it missed was which shift is kept" {
  tab = open_tab("/")
  answer_calls(tab, ["Full"])
  start_match(tab, 7)
  newer = json.encode(Progress().answered(:half).answered(:half).started(7, standard_menu))
  miss_save(tab, newer)
  tab.click("Undo")
  expect place(tab) == ["Match 7", "Call 1"] and tab.stored(:local, "progress") == newer
  tab.click("Undo")
  expect place(tab) == ["Match 1", "Call 3"]
}

test "an undo just after a tab has caught up by answering takes back only one answer" {
  tab = open_tab("/")
  miss_save(tab, newer_shift)
  tab.click("Full")
  tab.click("Undo")
  expect place(tab) == ["Match 7", "Call 6"]
}

test "a save that doesn't mention a kept shift opens with none" {
  tab = open_saved(`{"stet_version":2,"number":7,"answers":["wait"]}`)
  expect place(tab) == ["Match 7", "Call 2"]
  tab.click("Undo")
  expect place(tab) == ["Match 7", "Call 1"] and tab.is_disabled("Undo")
}

test "undo reopens the last call of a save that has answers to spare" {
  tab = open_shift(standard_menu, :half, 45)
  tab.click("Undo")
  expect place(tab) == ["Match 1", "Call 40"]
}

test "the help says that undo brings back a dropped shift" {
  tab = open_tab("/")
  tab.click("How to play")
  expect tab.has_text(css("dialog"), "the next Undo brings it back")
}

test "retaking a call and starting a match stay in the current kitchen" {
  tab = open_shift(with_pence, :half, 40)
  (button, badge, shown) = each(
    ("Retake call 3", "Match 1", "Call 3"),
    ("Try this match again", "Match 1", "Call 1"),
    ("Next match", "Match 2", "Call 1"),
  )
  tab.click(button)
  tab.reload()
  expect place(tab) == [badge, "Own kitchen", shown]
  expect tab.texts(css(".dish-pies header p"))
    == ["Cook 14 min · keep 26 min · cost £1.15 · sell £4.50"]
  tab.click("Undo")
  expect place(tab) == ["Match 1", "Own kitchen", "£777.10"]
}

// The page wrote this, and `old_shift`, before the waits changed.
const old_kitchen = `{"pies":{"cook_minutes":14,"hold_minutes":26,"full_batch":60,"cost":3.00,"price":6.00,"usual_orders":210},`
  + `"wings":{"cook_minutes":9,"hold_minutes":16,"full_batch":44,"cost":3.00,"price":7.00,"usual_orders":160},`
  + `"chips":{"cook_minutes":6,"hold_minutes":8,"full_batch":20,"cost":2.00,"price":5.00,"usual_orders":600}}`

const old_shift = `{"number":7,"menu":`
  + old_kitchen
  + `,"answers":["half","wait","half","wait","full","half","full","wait","wait","wait"]}`

fn explanations(tab: BrowserTab) -> Int {
  tab.texts(css(".toast")).count(toast => toast.contains("because the waits have changed"))
}

test "a shift from before the waits changed starts again in its kitchen, and says why once" {
  tab = open_saved(old_shift, my_kitchen: old_kitchen)
  wait(1m)
  expect place(tab) == ["Match 7", "Own kitchen", "Call 1"] and tab.is_disabled("Undo")
  expect tab.has_text(css(".dish-chips header"), "keep 8 min")
  expect explanations(tab) == 1 and explanations(open_tab("/")) == 0

  tab.click("Kitchen")
  tab.click("Standard kitchen")
  tab.click("My kitchen")
  expect tab.value("Chips: Usual orders") == "600"
  tab.click("Cancel")

  answer_calls(tab, ["Half", "Wait"])
  tab.reload()
  expect place(tab) == ["Match 7", "Own kitchen", "Call 3"] and explanations(tab) == 0
}

// These are from before there were other kitchens, too.
test "an old save only says why if it or its kept shift had answers" {
  (saved, count) = each(
    (`{"number":7,"answers":[]}`, 0),
    (`{"number":7,"answers":["wait"]}`, 1),
    (`{"number":7,"answers":[],"kept":{"number":1,"answers":["full","half"],"inherited":0}}`, 1),
    (`{"number":7,"answers":["wait"],"kept":{"number":1,"answers":["full"],"inherited":0}}`, 1),
  )
  tab = open_saved(saved, my_kitchen: old_kitchen)
  expect place(tab) == ["Match 7", "Call 1"] and tab.is_disabled("Undo")
  expect explanations(tab) == count
  tab.reload()
  expect place(tab) == ["Match 7", "Call 1"] and explanations(tab) == 0
}

test "a link that's opened over an old save keeps none of its answers, and still says why" {
  (linked, badge) = each((1, "Match 1"), (7, "Match 7"))
  link = short_lived_chips_link.replace("match=1", "match={linked}")
  tab = open_saved(old_shift, address: link, my_kitchen: old_kitchen)
  expect place(tab) == [badge, "Own kitchen", "Call 1"] and tab.is_disabled("Undo")
  expect explanations(tab) == 1
  tab.reload()
  expect place(tab) == [badge, "Own kitchen", "Call 1"] and explanations(tab) == 0
}

test "the answers of a tab that still has the old page aren't carried on either" {
  tab = open_tab("/")
  is_heard = each(true, false)
  tab.store(:local, "progress", old_shift, is_heard: is_heard)
  if not is_heard { tab.click("Full") }
  wait(1s)
  expect place(tab) == ["Match 7", "Own kitchen", "Call 1"] and explanations(tab) == 1
}

test "an old save that can't be replaced is explained once, and the shift goes on" {
  tab = open_blank_tab()
  tab.store(:local, "progress", old_shift)
  tab.set_storage_full(true)
  tab.visit("/")
  answer_calls(tab, ["Half", "Wait"])
  expect place(tab) == ["Match 7", "Own kitchen", "Call 3"] and explanations(tab) == 1
}
