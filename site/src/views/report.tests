// The crowd at match 1 places 672 orders.
import test_tabs { BrowserTab, css, open_tab }
import ../helpers {
  all_alike, answer_calls, call, largest, open_match, open_shift, play_to_closing, quick_chips,
  short_lived_chips_link, with_pence,
}
import ../rules/menu { Figures }

with test_tabs

// What the report says of one of the costliest calls. The worst is 1.
fn slip(tab: BrowserTab, rank: Int) -> List<Text> {
  tab.texts(css(".slip:nth-child({rank}) :is(.serial, h3, .story)"))
}

test "the report adds up, and names the calls behind the waste and the shortages" {
  set_time_limit(120s)
  tab = open_tab("/")
  play_to_closing(tab, css(".advised"))
  expect tab.is_focused(css("#headline")) and tab.is_visible("You drew with the adviser.")
  expect not tab.has_text(css("body"), "Own kitchen")

  // Pies make (193 − 17) × £3, wings 141 × £4 − 35 × £3, and chips 236 × £3 − 4 × £2.
  expect tab.texts(css(".tally b")).join(" ") == "0 0 193 17 3 0 0 141 35 19 0 0 236 4 80"
  expect tab.texts(css(".standings dd")) == ["£1,687", "£1,687", "£1,832"]
  expect tab.texts(css(".totals li")) == [
    "You cooked 626 portions, sold 570 and binned 56.",
    "You turned away 102 people. The fewest possible was 17.",
    "You took the advice on 43 of 43 calls.",
  ]

  expect tab.texts(css(".slip h3"))
    == ["Full on wings −£73", "Wait on chips −£60", "Wait on pies −£12"]
  expect tab.texts(css(".story"))[..2] == [
    "It put 35 in the bin. Hindsight says wait, and the advice was full.",
    "It turned away 22 people. Hindsight says full, and the advice was wait.",
  ]

  expect tab.texts(css("tbody tr")).filter(row => row.contains("Pies")) == [
    "14:37 Pies Wait Wait Half 0 3 £12",
    "14:40 Pies Half Half Half 3 0 £0",
    "15:43 Pies Half Half Half 14 0 £0",
  ]

  expect tab.count(css("tbody tr")) == 21
  tab.click("Show the harmless calls too")
  expect tab.texts(css("tbody tr")).first() == "14:20 Pies Half Half Half 0 0 £0"
}

test "a costly call that binned nothing and turned nobody away says how it did harm" {
  set_time_limit(120s)
  tab = open_match(8)
  play_to_closing(tab, css(".advised"))
  expect tab.texts(css(".standings dd")) == ["£1,605", "£1,605", "£1,818"]
  expect slip(tab, 2) == [
    "Call 1 · 14:20",
    "Half on pies −£30",
    "It left the later calls with worse choices. Hindsight says full, and the advice was half.",
  ]
}

test "a call that turned away just one says \"1 person\"" {
  set_time_limit(120s)
  tab = open_match(19)
  play_to_closing(tab, css(".advised"))
  expect tab.texts(css(".standings dd"))[0] == "£1,784"
  expect slip(tab, 3)[..2] == ["Call 11 · 14:37", "Half on pies −£12"]
  expect slip(tab, 3)[2].starts_with("It turned away 1 person. Hindsight says")
}

test "where no tray could pay, a cook who always waits has no costliest calls" {
  set_time_limit(120s)
  figures = "30,5,120,50,19.99,20"
  tab = open_tab("/?match=1&pies={figures}&wings={figures}&chips={figures}")
  play_to_closing(tab, "Wait")
  expect tab.texts(css(".standings dd")) == ["£0", "£0", "£0"]
  expect tab.texts(css(".totals li"))[1..] == [
    "You turned away 164 people. The fewest possible was 101.",
    "You took the advice on 42 of 42 calls.",
  ]

  expect tab.is_visible("There were none. Nobody could have made more of this match.")
  expect tab.count(css(".slip")) == 0
}

test "the table can be filtered by dish, and a row that's left retakes its own call" {
  set_time_limit(120s)
  tab = open_tab("/")
  play_to_closing(tab, css(".advised"))
  tab.click("Filter by Dish")
  tab.click("Pies")
  tab.press("escape")
  expect tab.texts(css("tbody td:first-child")) == ["14:37", "14:40", "15:43"]
  tab.click(css("tbody tr:last-child button"))
  expect call(tab) == ["Call 36", "15:43", "Cook pies?"]
}

test "a cook who always waits makes nothing, and turns everyone away" {
  set_time_limit(120s)
  tab = open_tab("/")
  play_to_closing(tab, "Wait")
  expect tab.is_visible("The adviser beat you by £1,687.")
  expect tab.texts(css(".standings dd")) == ["£0", "£1,687", "£1,832"]
  expect tab.texts(css(".totals li"))[..2] == [
    "You cooked 0 portions, sold 0 and binned 0.",
    "You turned away 672 people. The fewest possible was 17.",
  ]

  // The first wait could have had pies out from 14:34, and the next from 14:37.
  expect tab.texts(css("tbody tr"))[0].starts_with("14:20 Pies Wait Half Half 0 1 ")
  bars = [1, 2, 3].map(n => tab.attribute(css(".standings div:nth-child({n}) i"), "style") else "")
  expect bars == ["width: 0%;", "width: 92%;", "width: 100%;"]
}

test "the totals leave out the fewest possible when everyone could have been served" {
  set_time_limit(120s)
  tab = open_match(3)
  play_to_closing(tab, css(".advised"))
  expect tab.texts(css(".totals li"))[1] == "You turned away 100 people."
  expect tab.texts(css(".standings dd"))[0] == "£1,243"

  first_page = tab.texts(css("tbody .blamed-for"))
  tab.click("Next page")
  figures = first_page + tab.texts(css("tbody .blamed-for"))
  expect figures.filter_map(figure => figure.to_int()).sum() == 100
  expect tab.has_text(css(".report"), "even a full tray can turn people away")
}

test "the tickets and the report go by the shift's own figures" {
  set_time_limit(120s)
  tab = open_shift(quick_chips, :wait, 0)
  play_to_closing(tab, css(".advised"))
  expect tab.texts(css(".result .caption")) == ["Closing report · Own kitchen"]
  expect tab.texts(css(".standings dd")) == ["£1,530", "£1,530", "£1,621"]
  expect tab.texts(css(".totals li"))[1..] == [
    "You turned away 143 people. The fewest possible was 99.",
    "You took the advice on 47 of 47 calls.",
  ]
}

test "the report shows pence, and its calls' losses add up to the penny" {
  tab = open_shift(with_pence, :half, 40)
  expect tab.texts(css(".totals li"))[0] == "You cooked 1096 portions, sold 486 and binned 610."
  expect tab.texts(css("#profit")) == ["£777.10"]
  expect tab.texts(css(".standings dd"))[2] == "£1,862.20"

  first_page = tab.texts(css("tbody td:nth-last-child(2)"))
  tab.click("Next page")
  losses = first_page + tab.texts(css("tbody td:nth-last-child(2)"))
  expect losses.filter_map(loss => Pounds.read(loss.replace("£", ""))).sum() == 1085.10
}

test "the largest kitchen gets its report" {
  set_time_limit(120s)
  tab = open_shift(all_alike(largest), :full, 117)
  expect tab.texts(css(".standings dd"))[0] == "−£30,216"
  expect tab.texts(css(".totals li"))[1] == "You turned away 0 people."
}

test "a report with the longest sums fits a phone" {
  set_time_limit(120s)
  tab = open_shift(all_alike(Figures { ..largest, cost: 19.97, price: 19.99 }), :full, 117)
  tab.resize(320, 640)
  expect tab.texts(css("#profit")) == ["−£240,718.64"]
  expect not tab.overflows_horizontally(css("html"))
    and not tab.overflows_horizontally(css(".scoreboard"))
}

test "the report doesn't blame a cook for leaving out chips that nobody could have bought" {
  set_time_limit(120s)
  tab = open_tab(short_lived_chips_link)
  answer_calls(tab, [css(".advised"), css(".advised"), "Wait"])
  play_to_closing(tab, css(".advised"))
  tab.click("Show the harmless calls too")
  expect tab.texts(css("tbody tr"))[2] == "14:20 Chips Wait Wait Wait 0 0 £0"
  expect tab.texts(css(".standings dd")) == ["£1,682", "£1,682", "£1,797"]
  expect tab.texts(css(".totals li"))[2] == "You took the advice on 44 of 44 calls."
}
