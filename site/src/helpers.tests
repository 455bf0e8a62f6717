// What the tests share: kitchens and cooks, then saved shifts, then steps for the page tests.
import json
import test_tabs { BoundingBox, BrowserTab, becomes_true, css, open_blank_tab }
import ./commands { commands }
import ./rules/kitchen { Kitchen, replay, turned_away }
import ./rules/matchday { MatchNumber, Matchday }
import ./rules/menu { Answer, Figures, Menu, standard_menu }
import ./rules/progress { Progress }
import ./rules/station { Station }
import ./rules/timetable { closing }

pub const quick_chips = Menu {
  ..standard_menu,
  chips: Figures { ..standard_menu.chips, cook_minutes: 4, hold_minutes: 7, full_batch: 24 },
}

pub const with_pence = Menu {
  ..standard_menu,
  pies: Figures { ..standard_menu.pies, cost: 1.15, price: 4.50 },
  chips: Figures { ..standard_menu.chips, cost: 0.62, price: 3.25 },
}

// Match 1, in a kitchen whose first chips would be on sale 14:26–14:34. The gates open at 14:35.
pub const short_lived_chips_link =
  "/?match=1&pies=14,26,60,210,3,6&wings=9,16,44,160,3,7&chips=6,8,20,600,2,5"

pub const largest = Figures {
  cook_minutes: 3,
  hold_minutes: 60,
  full_batch: 120,
  cost: 3,
  price: 6,
  usual_orders: 600,
}

pub const smallest = Figures {
  cook_minutes: 30,
  hold_minutes: 5,
  full_batch: 10,
  cost: 3,
  price: 6,
  usual_orders: 50,
}

pub fn all_alike(figures: Figures) -> Menu {
  Menu { pies: figures, wings: figures, chips: figures }
}

// Answers for a cook to give over and over.
pub type Pattern = List<Answer> where it.size >= 1

pub fn play(day: Matchday, pattern: Pattern) -> Kitchen {
  replay(day.menu, day.orders, List.filled_by(closing, i => pattern[i % pattern.size]))
}

pub fn total_turned_away(day: Matchday, kitchen: Kitchen) -> Int {
  kitchen.stations.sum(station => turned_away(station, day.orders).sum())
}

// Lets some minutes pass in which nobody orders.
pub fn idle(edit station: Station, minutes: Int) {
  for _ in 0..minutes { station.serve(0) }
}

// What the page saves after these answers.
pub fn save_of(answers: [Answer], menu: Menu = standard_menu, number: MatchNumber = 1) -> Text {
  var progress = Progress().started(number, menu)
  for answer in answers { progress = progress.answered(answer) }

  json.encode(progress)
}

// Loads the page in a browser that has this save. Only a test of the format should write one out.
pub fn open_saved(saved: Str, address: Str = "/", my_kitchen: Str? = none) -> BrowserTab {
  tab = open_blank_tab()
  tab.store(:local, "progress", saved)
  if my_kitchen is some(menu) { tab.store(:local, "my_kitchen", menu) }
  tab.visit(address)
  tab
}

// Opens a shift in which every call so far has had the same answer.
pub fn open_shift(menu: Menu, answer: Answer, calls: Int, number: MatchNumber = 1) -> BrowserTab {
  open_saved(save_of(List.filled(calls, answer), menu: menu, number: number))
}

// Opens a match at its first call, in the standard kitchen.
pub fn open_match(number: MatchNumber) -> BrowserTab { open_saved(save_of([], number: number)) }

// Another tab saves this. One that's frozen in the background isn't told of it.
pub fn miss_save(tab: BrowserTab, saved: Str) {
  tab.store(:local, "progress", saved, is_heard: false)
}

// The match, whether the kitchen is the cook's own, and then either the call that's being asked or
// the report's profit.
pub fn place(tab: BrowserTab) -> List<Text> {
  tab.texts(css(".badge, .serial span:first-child, .standings div:first-child dd"))
}

// The number, the time and the question on the ticket.
pub fn call(tab: BrowserTab) -> List<Text> { tab.texts(css(".serial span, mark")) }

pub fn is_asking(tab: BrowserTab) -> Bool {
  tab.count(css(".answer:not([aria-disabled=true])")) == 3
}

// Clicks each answer in turn, and lets the clock run on to the next call.
pub fn answer_calls(tab: BrowserTab, answers: [Str]) {
  for answer in answers {
    tab.click(answer)
    expect becomes_true(10s, () => is_asking(tab))
  }
}

// Answers Full to the calls listed, such as "pies 14:20", and Wait to the rest, until a call at
// `end`.
pub fn cook_only(tab: BrowserTab, calls: [Str], end: Str) {
  while tab.texts(css("#time"))[0] < end {
    dish = tab.texts(css("mark"))[0].replace("Cook ", "").replace("?", "")
    asked = "{dish} {tab.texts(css("#time"))[0]}"
    answer_calls(tab, [if calls.has(asked) { "Full" } else { "Wait" }])
  }

  expect tab.texts(css("#time")) == [end]
}

pub fn start_match(tab: BrowserTab, number: Int) {
  tab.click("New match")
  tab.type("Match number", "{number}")
  tab.click("Open the kitchen")
}

pub fn is_closed(tab: BrowserTab) -> Bool { tab.count(css("#headline")) == 1 }

// Clicks the same target at every call that's left.
pub fn play_to_closing(tab: BrowserTab, target: Str) {
  while not is_closed(tab) {
    tab.click(target)
    expect becomes_true(20s, () => is_asking(tab) or is_closed(tab))
  }
}

// Runs the test once for each control and each shortcut, and confirms any form that it opens. It
// walks from Undo with Tab, so it finds a control that's added. The first 22 reach the report's
// table, whose rows are all alike.
pub fn use_each_control(tab: BrowserTab, except_undo: Bool = false) {
  walks = List.filled_by(22, tabs => List<Text>.filled(tabs, "tab") + ["enter"])
  shortcuts = commands.filter(command => not except_undo or command.id != :undo)
  presses = walks + shortcuts.map(command => [Text(command.keys)])
  tab.focus("Undo")
  for key in presses[each(0..presses.size)] {
    // In mid-shift there are few controls, so a long walk comes round to Undo again.
    if except_undo and key == "enter" and tab.is_focused("Undo") { return }
    tab.press(key)
  }

  if tab.count(css("dialog")) == 1 { tab.click(css("dialog .primary")) }
}

pub fn is_inside(inner: BoundingBox, outer: BoundingBox) -> Bool {
  outer.x <= inner.x
    and inner.x + inner.width <= outer.x + outer.width
    and outer.y <= inner.y
    and inner.y + inner.height <= outer.y + outer.height
}

// Boxes that only touch, or overlap by a rounding error, count as apart.
pub fn are_apart(boxes: [BoundingBox]) -> Bool {
  inner = boxes.map(box => BoundingBox {
    x: box.x + 0.1,
    y: box.y + 0.1,
    width: box.width - 0.2,
    height: box.height - 0.2,
  })

  inner.all(box => inner.count(other => other.overlaps(box)) == 1)
}
