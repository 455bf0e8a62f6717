import json
import test_tabs { BrowserTab, css, open_tab, wait }
import ../helpers {
  all_alike, answer_calls, miss_save, open_shift, place, save_of, smallest, with_pence,
}

with test_tabs

fn shown(tab: BrowserTab, dish: Dish) -> Text {
  Field.all.map(field => tab.value("{dish.title}: {field.title}")).join(" ")
}

fn enter_quick_chips(tab: BrowserTab) {
  tab.click("Kitchen")
  tab.type("Chips: Cooking time", "4")
  tab.type("Chips: Holding time", "7")
  tab.type("Chips: Full tray", "24")
}

test "the form opens with the shift's figures, and can fill in the standard ones" {
  tab = open_shift(with_pence, :half, 2)
  tab.click("Kitchen")
  expect Dish.all.map(dish => shown(tab, dish))
    == ["14 26 60 210 1.15 4.50", "9 16 44 160 3.00 7.00", "6 10 60 230 0.62 3.25"]
  expect tab.is_visible("Undo can bring back your shift at match 1.")
  expect tab.is_disabled("My kitchen")
  tab.click("Standard kitchen")
  expect Dish.all.map(dish => shown(tab, dish))
    == ["14 26 60 210 3.00 6.00", "9 16 44 160 3.00 7.00", "6 10 60 230 2.00 5.00"]
  tab.click("Cancel")
  expect place(tab) == ["Match 1", "Own kitchen", "Call 3"]
}

test "a wrong entry says beside it what's allowed, and stops the save" {
  set_time_limit(120s)
  (label, entry, allowed) = each(
    ("Pies: Cooking time", "2", "Enter 3 to 30 whole minutes."),
    ("Wings: Cooking time", "4.5", "Enter 3 to 30 whole minutes."),
    ("Chips: Holding time", "61", "Enter 5 to 60 whole minutes."),
    ("Pies: Full tray", "25", "Enter an even number from 10 to 120."),
    ("Pies: Price", "4.505", "Enter pounds and pence, above the cost and from £0.10 to £20.00."),
    ("Wings: Price", "3", "Enter pounds and pence, above the cost and from £0.10 to £20.00."),
    ("Wings: Cost", "", "Enter pounds and pence, from £0.10 to £20.00."),
    ("Chips: Usual orders", "", "Enter a whole number from 50 to 600."),
  )
  tab = open_shift(standard_menu, :half, 2)
  enter_quick_chips(tab)
  tab.type(label, entry)
  tab.click("Save")
  expect tab.texts(css(".field-error")) == [allowed]
  expect tab.count(css("label:has([aria-label='{label}']) .field-error")) == 1
  expect tab.is_focused(label) and tab.value(label) == entry
  tab.click("Cancel")
  expect place(tab) == ["Match 1", "Call 3"]
  tab.click("Kitchen")
  expect tab.is_disabled("My kitchen") and shown(tab, :chips) == "6 10 60 230 2.00 5.00"
}

test "different figures start the match again, and undo brings back the shift in its own kitchen" {
  tab = open_tab("/")
  answer_calls(tab, ["Full", "Half"])
  tab.click("Kitchen")
  tab.click("Save")
  expect place(tab) == ["Match 1", "Call 3"] and tab.count(css("dialog")) == 0

  enter_quick_chips(tab)
  tab.click("Save")
  expect place(tab) == ["Match 1", "Own kitchen", "Call 1"]
  answer_calls(tab, ["Wait"])
  tab.reload()
  tab.click("Undo")
  expect place(tab) == ["Match 1", "Own kitchen", "Call 1"]
  tab.click("Undo")
  expect place(tab) == ["Match 1", "Call 3"]
  expect tab.texts(css(".tally li:first-child")) == ["60 cooking", "22 cooking", "0 cooking"]

  tab.click("Kitchen")
  tab.click("My kitchen")
  expect shown(tab, :chips) == "4 7 24 230 2.00 5.00"
}

test "saving the same figures doesn't even hurry the clock, but they become my kitchen" {
  tab = open_shift(with_pence, :wait, 2)
  tab.click("Wait")
  tab.click("Kitchen")
  tab.type("Pies: Price", "4.5")
  tab.click("Save")
  expect tab.texts(css("#time")) == ["14:20"]
  wait(5s)
  expect place(tab) == ["Match 1", "Own kitchen", "Call 4"]
  tab.click("Kitchen")
  expect tab.is_enabled("My kitchen")
}

test "saving the standard figures leaves my kitchen as it was" {
  tab = open_tab("/")
  enter_quick_chips(tab)
  tab.click("Save")
  tab.click("Kitchen")
  tab.click("Standard kitchen")
  tab.click("Save")
  tab.reload()
  expect place(tab) == ["Match 1", "Call 1"]
  tab.click("Kitchen")
  tab.click("My kitchen")
  expect shown(tab, :chips) == "4 7 24 230 2.00 5.00"
}

test "tabs share the kitchen, and a form that was open saves over the shift that's now shown" {
  (first, second) = (open_tab("/"), open_tab("/"))
  second.click("Kitchen")
  second.type("Pies: Holding time", "60")
  enter_quick_chips(first)
  first.click("Save")
  answer_calls(first, ["Full"])
  expect place(second) == ["Match 1", "Own kitchen", "Call 2"] and second.is_enabled("My kitchen")
  second.click("Save")
  expect first.has_text(css(".dish-pies header"), "keep 60 min")
  first.click("Undo")
  expect place(second) == ["Match 1", "Own kitchen", "Call 2"]
  expect second.has_text(css(".dish-chips header"), "Cook 4 min")
}

test "a tab that has missed a save only catches up, and keeps what was typed" {
  tab = open_tab("/")
  newer = save_of([:full], menu: with_pence)
  miss_save(tab, newer)
  enter_quick_chips(tab)
  tab.click("Save")
  expect tab.stored(:local, "progress") == newer and tab.is_disabled("My kitchen")
  expect place(tab) == ["Match 1", "Own kitchen", "Call 2"]
  expect tab.has_text(css("dialog"), "Nothing was saved")
  tab.click("Save")
  expect place(tab) == ["Match 1", "Own kitchen", "Call 1"] and tab.count(css("dialog")) == 0
  expect tab.has_text(css(".dish-chips header"), "Cook 4 min")
}

test "saving the figures that a tab shows doesn't pass for done if another tab has changed them" {
  tab = open_shift(with_pence, :half, 2)
  miss_save(tab, save_of([:full]))
  tab.click("Kitchen")
  tab.click("Save")
  expect place(tab) == ["Match 1", "Call 2"]
  expect tab.has_text(css("dialog"), "Nothing was saved") and tab.is_disabled("My kitchen")
}

test "my kitchen is the last one saved, even if this tab didn't hear of it" {
  tab = open_tab("/")
  tab.store(:local, "my_kitchen", json.encode(with_pence), is_heard: false)
  tab.click("Kitchen")
  tab.click("My kitchen")
  expect shown(tab, :pies) == "14 26 60 210 1.15 4.50"
}

test "a kitchen can be used when the browser has no room to save it" {
  tab = open_tab("/")
  tab.set_storage_full(true)
  enter_quick_chips(tab)
  tab.click("Save")
  expect place(tab) == ["Match 1", "Own kitchen", "Call 1"]
  tab.click("Kitchen")
  expect tab.is_enabled("My kitchen")
}

test "the header and the form fit a phone" {
  tab = open_shift(with_pence, :half, 2)
  tab.resize(320, 640)
  expect not tab.overflows_horizontally(css("html"))
  tab.click("Kitchen")
  tab.type("Chips: Price", "")
  expect not tab.overflows_horizontally(css("dialog")) and tab.bounding_box(css("dialog")).x >= 0.0
}

test "each report is judged in its own kitchen, when one takes another's place" {
  set_time_limit(120s)
  tab = open_shift(with_pence, :half, 40)
  enter_quick_chips(tab)
  tab.click("Save")
  expect place(tab) == ["Match 1", "Own kitchen", "Call 1"]
  tab.click("Undo")
  expect tab.texts(css(".standings dd"))[2] == "£1,862.20"

  // Another tab finishes a shift that has other calls at other times.
  _ = open_shift(all_alike(smallest), :full, 9)
  expect place(tab) == ["Match 1", "Own kitchen", "−£6"]
    and tab.texts(css(".standings dd"))[2] == "£123"
}

// A dialog's backdrop counts as the dialog, so this is a point just to the left of the form.
fn click_beside(tab: BrowserTab) {
  tab.point_at(css("dialog"), -5.0, 40.0)
  tab.pointer_down()
  tab.pointer_up()
}

test "a click beside the form leaves it open with what was typed, until Escape or Cancel" {
  tab = open_shift(standard_menu, :half, 2)
  tab.click("Kitchen")
  tab.type("Pies: Cooking time", "20")
  click_beside(tab)
  expect tab.count(css("dialog")) == 1 and tab.value("Pies: Cooking time") == "20"

  // The click has taken the focus out of the field, but the keys still don't reach the shift.
  tab.press("u")
  if each(true, false) { tab.press("escape") } else { tab.click("Cancel") }
  expect tab.count(css("dialog")) == 0 and place(tab) == ["Match 1", "Call 3"]
  tab.click("Kitchen")
  expect tab.value("Pies: Cooking time") == "14"
}
