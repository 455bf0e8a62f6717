import test_tabs { css, open_tab, wait }
import ./helpers { play_to_closing }

with test_tabs

test "the keys answer, take the advice and undo" {
  tab = open_tab("/")
  (key, cooking) =
    each(("f", "60 cooking"), ("h", "30 cooking"), ("w", "0 cooking"), ("a", "30 cooking"))
  tab.press(key)
  wait(1s)
  expect tab.is_visible("Call 2") and tab.texts(css(".tally li"))[0] == cooking
  tab.press("u")
  tab.press("u")
  expect tab.is_visible("Call 1")
}

test "a key that's held down answers only one call" {
  tab = open_tab("/")
  tab.key_down("f")
  wait(1s)
  tab.key_repeat("f")
  wait(1s)
  expect tab.is_visible("Call 2")
}

test "no key answers a call from behind the help" {
  tab = open_tab("/")
  tab.press("?")
  tab.press("f")
  tab.click("Back to the kitchen")
  wait(1s)
  expect tab.is_visible("Call 1") and tab.count(css("dialog")) == 0
}

test "clicking, typing and reloading at random never breaks the page" {
  set_time_limit(120s)
  tab = open_tab("/")
  tab.run_random_steps(150)
  expect tab.count(css(".counter")) == 3
}

test "the kitchen and the report both fit a phone" {
  set_time_limit(120s)
  tab = open_tab("/")
  tab.resize(360, 740)
  expect not tab.overflows_horizontally(css("html")) and tab.is_visible(css(".glance"))
  play_to_closing(tab, "Full")
  expect not tab.overflows_horizontally(css("html"))
}

test "the help explains kitchens and links" {
  tab = open_tab("/")
  tab.click("How to play")
  expect tab.has_text(css("dialog"), "Practise in your own kitchen.")
  expect tab.has_text(css("dialog"), "Opening it starts that match in that kitchen")
}

test "the help explains the answers under the next calls" {
  tab = open_tab("/")
  tab.click("How to play")
  expect tab.has_text(
    css("dialog"),
    "“Next calls” gives the adviser's answer for each call to come",
  )
  expect tab.has_text(css("dialog"), "goes by the sales so far, so it can still change")
}

test "the help says that undo brings back a dropped shift" {
  tab = open_tab("/")
  tab.click("How to play")
  expect tab.has_text(css("dialog"), "the next Undo brings it back")
}
