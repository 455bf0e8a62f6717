// In match 1, these are the orders in each minute from 14:35 to 14:49.
//   Pies:  1 0 3 2 0  2 3 2 0 0  2 0 1 1 6
//   Wings: 1 0 0 3 1  1 1 0 1 1  0 1 4 3 3
//   Chips: 1 0 3 3 1  0 2 0 1 2  4 1 2 3 5
import test_tabs { BrowserTab, css, open_tab }
import ../helpers { all_alike, are_apart, cook_only, is_inside, largest, open_shift }
import ../rules/menu { Figures, FullBatch }

with test_tabs

test "the kitchen opens empty" {
  tab = open_tab("/")
  expect tab.texts(css(".counter.dish-pies figcaption")) == ["Oven is free", "The gates are shut"]
  expect tab.texts(css(".dish-pies .shelf")) == ["The hot shelf is empty"]
  expect tab.count(css(".tray")) == 0 and tab.texts(css(".calling h2")) == ["Pies"]
}

test "every portion and every customer is counted and drawn" {
  tab = open_tab("/")
  cook_only(tab, ["pies 14:20", "pies 14:34", "chips 14:20", "wings 14:45"], "14:48")

  expect tab.texts(css(".dish-pies .tally b")) == ["0", "104", "16", "0", "0"]
  expect tab.texts(css(".dish-pies .shelf figcaption")) == ["44 left · 12 min", "60 left · 26 min"]
  expect tab.count(css(".dish-pies .shelf path")) == 104
  expect tab.texts(css(".dish-pies .hatch")) == ["Just now: 1 served"]
  expect tab.count(css(".dish-pies .fan")) == 1 and tab.count(css(".food")) == 1

  expect tab.texts(css(".dish-wings .tally b")) == ["44", "0", "0", "0", "14"]
  expect tab.texts(css(".dish-wings figcaption"))
    == ["Ready in 6 min", "Just now: 0 served, 4 turned away"]
  expect tab.count(css(".dish-wings .appliance path")) == 44
  expect tab.count(css(".dish-wings .hungry")) == 4

  expect tab.texts(css(".dish-chips .tally li"))
    == ["0 cooking", "0 held", "1 sold", "59 binned", "19 turned away"]

  // That's 16 pies and a portion of chips at a margin of £3, less 59 of chips at a cost of £2.
  expect tab.texts(css("#profit")) == ["−£67"]
  expect tab.texts(css(".rushing dd")) == ["12 min left"]

  // A usual crowd would have bought 16.17 pies by now.
  expect tab.texts(css(".question dd")) == ["15:02–15:28", "12 min left", "104", "16", "as usual"]
}

test "a tray shows how much of its holding time is left, and is marked for its last three minutes" {
  tab = open_tab("/")
  expect tab.texts(css(".dish-chips header p")) == ["Cook 6 min · keep 10 min · cost £2 · sell £5"]
  cook_only(tab, ["chips 14:20"], "14:30")
  expect tab.attribute(css(".freshness"), "style") == "width: 60%;"
  expect tab.count(css(".going-off")) == 0
  cook_only(tab, [], "14:33")
  expect tab.texts(css(".going-off")) == ["60 left · 3 min"]
}

test "when a shelf holds more than one tray, the oldest with food left is marked as selling" {
  tab = open_tab("/")
  cook_only(tab, ["pies 14:20", "chips 14:20"], "14:26")
  expect tab.texts(css(".dish-chips .shelf figure")) == ["60 left · 10 min"]
  cook_only(tab, ["chips 14:26"], "14:32")
  expect tab.texts(css(".dish-chips .shelf figure"))
    == ["Selling first 60 left · 4 min", "60 left · 10 min"]

  // The first tray has expired, so the mark has passed to the second. The pies have only one tray.
  cook_only(tab, ["chips 14:32"], "14:38")
  expect tab.texts(css(".shelf figure"))
    == ["56 left · 22 min", "Selling first 57 left · 4 min", "60 left · 10 min"]
}

test "trays that don't fit on the shelf are summed up behind the one that's selling" {
  // By 14:50 ten trays are out, and 600 / 210 of the first 23 orders have been sold.
  tab = open_shift(all_alike(largest), :full, 30)
  expect tab.texts(css(".dish-pies .shelf figure"))
    == ["Selling first 55 left · 33 min", "9 more trays 1080 left"]
  expect tab.texts(css(".dish-pies .tally b"))[..3] == ["0", "1135", "65"]
}

test "every portion of a tray of any size is drawn inside it, and clear of the others" {
  set_time_limit(120s)
  full_batch = FullBatch(each(10, 14, 58, 62, 118, 120))
  tab = open_shift(all_alike(Figures { ..largest, full_batch }), :full, 1)
  tray = tab.bounding_box(css(".tray rect"))
  portions = tab.bounding_boxes(css(".tray path"))
  expect portions.size == full_batch and are_apart(portions)
  expect portions.all(portion => is_inside(portion, tray))
}

test "the fullest shelves and the longest sums fit a phone and a desktop" {
  set_time_limit(120s)
  tab = open_shift(all_alike(Figures { ..largest, cost: 19.97, price: 19.99 }), :full, each(6, 93))
  tab.resize(each(320, 900, 1280), 800)
  expect not tab.overflows_horizontally(css("html"))
    and not tab.overflows_horizontally(css(".scoreboard"))
  expect are_apart(tab.bounding_boxes(css(".shelf :is(span, .more, .tray), .hatch, .appliance")))
  shelves = tab.bounding_boxes(css(".shelf"))
  for words in tab.bounding_boxes(css(".shelf :is(span, .more)")) {
    expect shelves.any(shelf => is_inside(words, shelf))
  }
}

// A caption's own box doesn't grow with words that spill out of it, so that's asked separately.
fn expect_whole_appliances(tab: BrowserTab) {
  appliances = tab.bounding_boxes(css(".appliance"))
  for part in [".window", "figcaption"] {
    boxes = tab.bounding_boxes(css(".appliance {part}"))
    expect boxes.size == 3
    for i, box in boxes { expect is_inside(box, appliances[i]) }
  }

  expect not tab.overflows_horizontally(css(".appliance, .appliance > *"))
}

test "at the first call, each appliance has its whole picture and caption inside its edges" {
  set_time_limit(120s)
  tab = open_tab("/")
  tab.resize(each(320, 900, 910, 930), 800)
  expect_whole_appliances(tab)
}

// The layout only changes at multiples of 16 pixels, up to 1,344, so these widths include the
// narrowest of each layout.
test "at any width, an appliance holds its picture and caption whether it's free or cooking" {
  set_time_limit(120s)

  // After two answers, the oven and the wing fryer say "Ready in 30 min" under their largest trays.
  tab = open_shift(all_alike(Figures { ..largest, cook_minutes: 30 }), :full, each(0, 2))
  for width in [320] + List.filled_by(65, i => 321 + 16 * i) {
    tab.resize(width, 800)
    expect_whole_appliances(tab)
  }
}
