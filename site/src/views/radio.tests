import test_tabs { css, open_tab }
import ../helpers { cook_only }

test "the news and the score come as they happen, and no sooner" with test_tabs {
  set_time_limit(120s)
  tab = open_tab("/")
  expect tab.texts(css(".news time")) == ["14:20"] and tab.texts(css("#score")) == ["0–0"]

  cook_only(tab, [], "15:36")
  expect tab.texts(css(".news time")) == ["15:30", "15:14", "15:00", "14:35", "14:20"]
  expect tab.texts(css(".tip")) == [
    "15:30 Saltford Rovers score! A losing crowd buys less.",
    "15:14 Six coachloads of schoolchildren turn up late, with chip money.",
  ]
  expect tab.texts(css("#rush, #score, #match-clock")) == ["in about 12 min", "0–1", "36′"]

  cook_only(tab, [], "15:45")
  expect tab.texts(css(".news p"))[..2] == [
    "15:45 The board shows 4 minutes of added time.",
    "15:40 Kettleby Town score! It's level, and appetites are back to normal.",
  ]
  expect tab.texts(css("#rush, #score, #match-clock")) == ["in 4 min", "1–1", "45′"]
}
