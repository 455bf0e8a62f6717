// The orders that these tests rely on are listed in counter.tests.
import test_tabs { BrowserTab, css, open_tab, wait }
import ../helpers {
  all_alike, are_apart, cook_only, is_asking, is_closed, is_inside, largest, open_shift, smallest,
}

with test_tabs

const halftime = ".counter.dish-pies .chart rect:nth-of-type(2)"

// Reads back the minute at which a shape starts, and how many minutes it covers.
fn span(tab: BrowserTab, selector: Str) -> List<F64> {
  ["x", "width"].map(name => (number(tab, selector, name) * 1.2).round())
}

fn number(tab: BrowserTab, selector: Str, name: Str) -> F64 {
  text = tab.attribute(css(selector), name) else panic("{selector} has no {name}")
  text.replace("%", "").to_float() else panic("{text} isn't a number")
}

test "the chart has bars for the past, a forecast for the rest, and a line for each tray" {
  tab = open_tab("/")
  cook_only(tab, ["pies 14:20", "chips 14:20"], "14:42")

  // 14:38 is 15% of the way along, and had two orders for pies and three for chips.
  expect tab.count(css(".counter.dish-pies rect.sold")) == 5
    and tab.count(css(".counter.dish-pies rect.turned-away")) == 0
  expect number(tab, `.counter.dish-pies rect.sold[x="15%"]`, "height").to_fixed(1) == "6.4"
  expect number(tab, `.counter.dish-chips rect.turned-away[x="15%"]`, "height").to_fixed(1) == "9.6"

  // At 15:50 a usual crowd orders 12.18 pies. This one has bought 11 where that would have 7.35.
  expected = 12.18 * (20.0 + 11.0) / (20.0 + 7.35) * 3.2
  expect tab.count(css(".counter.dish-pies rect.forecast")) == 98
  expect number(tab, `.counter.dish-pies rect.forecast[x="75%"]`, "height").to_fixed(2)
    == expected.to_fixed(2)

  expect span(tab, ".counter.dish-pies rect.cooking") == [0.0, 14.0]
  expect span(tab, ".counter.dish-pies rect.keeps") == [14.0, 26.0]
  expect span(tab, ".counter.dish-chips rect.binned") == [6.0, 10.0]
  expect span(tab, ".counter.dish-wings rect.proposed") == [31.0, 16.0]
    and tab.count(css(".counter rect.proposed")) == 1
}

test "the chart doesn't give away the added time before it's announced" {
  set_time_limit(120s)
  tab = open_tab("/")
  expect span(tab, halftime) == [88.0, 15.0]

  // Match 1 has four added minutes where three are usual. So 15:50 turns out to be halftime's
  // second minute and not its third, when a usual crowd orders 10.5 pies and not 12.18.
  always(
    () => {
      expected = if tab.texts(css("#time"))[0] < "15:45" {
        (88.0, "12.18")
      } else {
        (89.0, "10.50")
      }

      pies = number(tab, `.counter.dish-pies rect.forecast[x="75%"]`, "height") / 3.2
      (span(tab, halftime)[0], pies.to_fixed(2)) == expected
    },
    () => cook_only(tab, [], "15:45"),
  )
  expect span(tab, halftime) == [89.0, 15.0]
}

fn expect_clear_rush_labels(tab: BrowserTab) {
  charts = tab.bounding_boxes(css(".chart"))
  shapes = tab.bounding_boxes(css(".chart :not(g)"))
  for name in ["Pre-match rush", "Halftime rush"] {
    labels = tab.bounding_boxes(css(".chart text", text: name))
    expect labels.size == charts.size
    for i, label in labels {
      expect is_inside(label, charts[i])
      expect shapes.filter(shape => shape.overlaps(label)) == [label]
    }
  }
}

test "at every minute, both rush labels are inside each chart and nothing is drawn over them" {
  set_time_limit(240s)
  tab = open_tab("/")
  (width, height) = each((1280, 800), (320, 640))
  tab.resize(width, height)
  var minutes = Set<Text>()
  loop {
    is_new_minute = minutes.add(tab.texts(css("#time"))[0])
    if is_new_minute or is_asking(tab) { expect_clear_rush_labels(tab) }
    if is_closed(tab) { break }
    if is_asking(tab) { tab.press("a") } else { wait(150ms) }
  }

  expect minutes.size == closing + 1
}

test "each tray has a clear line inside its chart, however many are on the shelf at once" {
  set_time_limit(120s)
  (figures, calls, trays) = each((largest, 90, 30), (largest, 117, 39), (smallest, 9, 3))
  tab = open_shift(all_alike(figures), :full, calls)
  tab.resize(each(1280, 320), 800)
  chart = tab.bounding_box(css(".counter.dish-pies .chart"))
  lines = tab.bounding_boxes(css(".counter.dish-pies .chart :is(.cooking, .keeps, .binned)"))
  expect lines.size == 2 * trays and are_apart(lines) and lines.all(line => is_inside(line, chart))
  expect_clear_rush_labels(tab)
}

test "a usual crowd fills the chart alike in a small kitchen and a large one" {
  tab = open_shift(all_alike(each(smallest, largest)), :wait, 0)
  height = number(tab, `.counter.dish-pies rect.forecast[x="75%"]`, "height")
  expect height.to_fixed(2) == (12.18 * 3.2).to_fixed(2)
}
