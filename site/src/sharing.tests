import test_tabs { BrowserTab, css, open_tab }
import ./helpers { answer_calls, open_shift, place, quick_chips, with_pence }

with test_tabs

// What the tab has copied, without its site.
fn copied_address(tab: BrowserTab) -> Text {
  tab.click("Copy link")
  copied = tab.copied() else panic("nothing was copied")
  expect copied.starts_with("http")
  "/?{copied.cut_text("/?").1 else panic("{copied} has no query")}"
}

test "a link starts its match in its kitchen in another browser, and is only applied once" {
  manager = open_shift(with_pence, :half, 5)
  manager.click("New match")
  manager.type("Match number", "7")
  link = copied_address(manager)
  expect manager.is_visible("Copied a link to match 7 in this kitchen.")
  manager.click("Cancel")
  expect place(manager) == ["Match 1", "Own kitchen", "Call 6"]

  cook = open_tab("/", browser: "phone")
  answer_calls(cook, ["Full", "Half"])
  cook.visit(link)
  expect place(cook) == ["Match 7", "Own kitchen", "Call 1"] and cook.address() == "/"
  expect cook.has_text(css(".dish-pies header"), "sell £4.50")
  cook.click("Undo")
  expect place(cook) == ["Match 1", "Call 3"]
  cook.reload()
  expect place(cook) == ["Match 1", "Call 3"]

  cook.visit(link)
  answer_calls(cook, ["Wait"])
  cook.visit(link)
  expect place(cook) == ["Match 7", "Own kitchen", "Call 2"]
    and not cook.has_text(css("body"), "can't be used")

  cook.visit(link.replace("pies=14", "pies=0"))
  expect place(cook) == ["Match 7", "Own kitchen", "Call 2"]
  expect cook.has_text(css("body"), "That link can't be used")
  cook.double_click("Undo")
  expect place(cook) == ["Match 1", "Call 3"]
}

test "the report's link has its own match, and no answers" {
  tab = open_shift(with_pence, :half, 40)
  link = copied_address(tab)
  expect place(open_tab(link, browser: "phone")) == ["Match 1", "Own kitchen", "Call 1"]
  tab.visit(link)
  expect place(tab) == ["Match 1", "Own kitchen", "£777.10"]
}

test "there's no link to a number that isn't a match" {
  tab = open_tab("/")
  tab.click("New match")
  tab.type("Match number", "0")
  expect tab.is_disabled("Copy link")
}

test "a link to the same match in another kitchen starts it again, in every tab" {
  first = open_shift(with_pence, :half, 2)
  second = open_tab("/?{link_query(1, quick_chips)}")
  expect place(first) == ["Match 1", "Own kitchen", "Call 1"] and place(second) == place(first)
  expect first.has_text(css(".dish-chips header"), "Cook 4 min")
  first.click("Undo")
  expect place(second) == ["Match 1", "Own kitchen", "Call 3"]
  expect second.has_text(css(".dish-pies header"), "sell £4.50")
}

test "going back doesn't apply a link again" {
  tab = open_shift(with_pence, :half, 2)
  tab.visit("/?{link_query(7, quick_chips)}")
  tab.click("Undo")
  tab.visit("/?from=mail")
  tab.back()
  expect place(tab) == ["Match 1", "Own kitchen", "Call 3"]
}

test "a link leaves my kitchen alone" {
  tab = open_tab("/")
  tab.click("Kitchen")
  tab.type("Pies: Holding time", "60")
  tab.click("Save")
  tab.visit("/?{link_query(7, quick_chips)}")
  tab.click("Kitchen")
  expect tab.value("Pies: Holding time") == "26"
  tab.click("My kitchen")
  expect tab.value("Pies: Holding time") == "60"
}

test "a link that has lost its last digit opens with the wrong price, as README.md warns" {
  link = "/?match=7&pies=14,26,60,210,1.15,4.50&wings=9,16,44,160,3.00,7.00&chips=6,10,60,230,0.62,"
  chips: List<Text> = ["Cook 6 min · keep 10 min · cost £0.62 · sell £3.20"]
  tab = open_tab("{link}3.2")
  expect place(tab) == ["Match 7", "Own kitchen", "Call 1"]
  expect tab.texts(css(".dish-chips header p")) == chips
  expect not tab.has_text(css("body"), "That link can't be used")

  tab.visit(link)
  expect tab.has_text(css("body"), "That link can't be used")
  expect tab.texts(css(".dish-chips header p")) == chips
}
