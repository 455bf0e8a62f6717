import test_tabs { css, open_tab, wait }
import ./helpers { answer_calls, call, play_to_closing }

with test_tabs

test "README.md's example shift goes as it's written" {
  set_time_limit(120s)
  tab = open_tab("/")
  expect tab.texts(css(".question h2")) == ["Oven is free. Cook pies?"]
  expect tab.texts(css(".question dd"))[0] == "14:34–15:00"
  expect tab.texts(css(".advice b")) == ["Advice: Cook half a tray."]
  answer_calls(tab, ["Half"])
  expect tab.texts(css(".tally li"))[0] == "30 cooking" and call(tab).last() == "Cook wings?"
  expect tab.texts(css(".advice")) == ["Advice: Wait. Even half a tray would bin about 14."]
  answer_calls(tab, ["Wait"])

  play_to_closing(tab, css(".advised"))
  expect tab.texts(css("#headline, .standings dd"))
    == ["You drew with the adviser.", "£1,687", "£1,687", "£1,832"]
  for words in ["binned 56.", "turned away 102 people.", "of 43 calls."] {
    expect tab.has_text(css(".totals"), words)
  }

  expect tab.texts(css(".slip h3"))[0] == "Full on wings −£73"
  expect tab.texts(css(".story"))[0].starts_with("It put 35 in the bin.")
  tab.click("Retake from call 38")
  answer_calls(tab, ["Wait"])
  play_to_closing(tab, css(".advised"))
  expect tab.is_visible("You beat the adviser by £73.")
}

test "the keys answer, take the advice and undo" {
  tab = open_tab("/")
  (key, cooking) =
    each(("f", "60 cooking"), ("h", "30 cooking"), ("w", "0 cooking"), ("a", "30 cooking"))
  tab.press(key)
  wait(1s)
  expect tab.is_visible("Call 2") and tab.texts(css(".tally li"))[0] == cooking
  tab.press("u")
  tab.press("u")
  expect tab.is_visible("Call 1")
}

test "a key that's held down answers only one call" {
  tab = open_tab("/")
  tab.key_down("f")
  wait(1s)
  tab.key_repeat("f")
  wait(1s)
  expect tab.is_visible("Call 2")
}

test "no key answers a call from behind the help" {
  tab = open_tab("/")
  tab.press("?")
  tab.press("f")
  tab.click("Back to the kitchen")
  wait(1s)
  expect tab.is_visible("Call 1") and tab.count(css("dialog")) == 0
}

test "clicking, typing and reloading at random never breaks the page" {
  set_time_limit(120s)
  tab = open_tab("/")
  tab.run_random_steps(150)
  expect tab.count(css(".counter")) == 3
}

test "the kitchen and the report both fit a phone" {
  set_time_limit(120s)
  tab = open_tab("/")
  tab.resize(360, 740)
  expect not tab.overflows_horizontally(css("html")) and tab.is_visible(css(".glance"))
  play_to_closing(tab, "Full")
  expect not tab.overflows_horizontally(css("html"))
}

test "the help explains kitchens and links" {
  tab = open_tab("/")
  tab.click("How to play")
  expect tab.has_text(css("dialog"), "Practise in your own kitchen.")
  expect tab.has_text(css("dialog"), "Opening it starts that match in that kitchen")
}

test "the help explains the answers under the next calls" {
  tab = open_tab("/")
  tab.click("How to play")
  expect tab.has_text(
    css("dialog"),
    "“Next calls” gives the adviser's answer for each call to come",
  )
  expect tab.has_text(css("dialog"), "goes by the sales so far, so it can still change")
}

test "the help says that undo brings back a dropped shift" {
  tab = open_tab("/")
  tab.click("How to play")
  expect tab.has_text(css("dialog"), "the next Undo brings it back")
}
