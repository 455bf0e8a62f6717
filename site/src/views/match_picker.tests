import test_tabs { css, open_tab, wait }
import ../helpers { answer_calls }

with test_tabs

const note = "Undo can bring back your shift at match 1."

test "a new match starts from nothing, even if the old one's clock was running" {
  tab = open_tab("/")
  answer_calls(tab, ["Full", "Full"])
  tab.click("Full")
  tab.click("New match")
  expect tab.value("Match number") == "2" and tab.is_visible(note)
  tab.type("Match number", "13")
  expect tab.texts(css("#picked-match")) == ["Kettleby Town v Crumbleton"]
  tab.click("Open the kitchen")
  wait(10s)
  expect tab.texts(css(".serial span")) == ["Call 1", "14:20"] and tab.count(css(".tray")) == 0
  tab.reload()
  expect tab.texts(css(".badge, .team")) == ["Match 13", "Kettleby Town", "Crumbleton"]
}

test "a number that isn't a match is refused, and canceling keeps the shift" {
  tab = open_tab("/")
  answer_calls(tab, ["Full"])
  tab.click("New match")
  tab.type("Match number", each("", "0", "10000", "pie"))
  expect tab.is_disabled("Open the kitchen")
  tab.press("enter")
  tab.click("Cancel")
  expect tab.is_visible("Match 1") and tab.is_visible("Call 2")
}

test "there's no talk of Undo when there's no shift to bring back" {
  tab = open_tab("/")
  tab.click("New match")
  expect not tab.is_visible(note)
}

expect next_match(9999) == 1
