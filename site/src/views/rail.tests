import test_tabs { BrowserTab, becomes_true, css, open_tab, wait }
import ../helpers {
  all_alike, answer_calls, are_apart, call, cook_only, is_asking, is_inside, largest, open_match,
  open_shift, place, play_to_closing, quick_chips, short_lived_chips_link,
}
import ../rules/matchday { MatchNumber }
import ../rules/menu { Figures, Menu, standard_menu }

with test_tabs

test "the first ticket has the facts, the advice and what each answer should bring" {
  tab = open_tab("/")
  expect tab.texts(css(".question h2")) == ["Oven is free. Cook pies?"]
  expect tab.texts(css(".question dd")) == ["14:34–15:00", "in 25 min", "0", "none yet", "as usual"]
  expect tab.texts(css(".advice b")) == ["Advice: Cook half a tray."]

  // A usual crowd orders 54 pies before kickoff, a quiet one 40, and a busy one more than the 60.
  expect tab.texts(css(".outlook"))
    == ["Cook 60: sell about 51, bin 9", "Cook 30: sell about 30, bin 0", "Ask again at 14:23"]
  expect tab.texts(css(".regret")) == ["£19 worse", "Advised", "£5 worse"]
  expect tab.texts(css(".queue li")) == ["Wings now Wait", "Chips now Wait"]
}

test "the clock stands still at a call, and runs to the next once they're all answered" {
  tab = open_tab("/")
  answer_calls(tab, ["Full", "Half"])
  wait(1m)
  expect tab.texts(css("#time")) == ["14:20"]
  answer_calls(tab, ["Full"])
  expect tab.texts(css(".scoreboard dd")) == ["14:26", "in 19 min", "£0"]
  expect tab.texts(css(".serial span")) == ["Call 4", "14:26"]
  expect tab.texts(css(".question h2")) == ["Chip fryer is free. Cook chips?"]
  expect tab.texts(css(".question dd"))
    == ["14:32–14:42", "in 19 min", "60", "none yet", "as usual"]
  expect tab.texts(css(".queue li")) == ["Wings 14:29 Wait", "Pies 14:34 Wait"]
}

test "a double click answers only one call" {
  tab = open_tab("/")
  tab.double_click("Full")
  expect tab.texts(css(".stamp")) == ["Full"]
  wait(5s)
  expect tab.texts(css(".serial span")) == ["Call 2", "14:20"] and tab.count(css(".stamp")) == 0
}

test "a press while the clock is running isn't saved up for the next call" {
  tab = open_tab("/")
  answer_calls(tab, ["Full", "Full"])
  tab.click("Full")
  wait(700ms)
  tab.press("enter")
  wait(10s)
  expect tab.texts(css(".serial span")) == ["Call 4", "14:26"] and tab.is_focused("Full")
}

test "a ticket only guesses at halftime, and says when a wait would be the last" {
  set_time_limit(120s)
  tab = open_tab("/")
  cook_only(tab, [], "15:36")
  expect tab.texts(css(".question dd"))[1] == "in about 12 min"
  cook_only(tab, [], "15:48")
  expect tab.texts(css("#outlook-wait")) == ["Ask again at 15:51"]
  cook_only(tab, [], "15:51")
  expect tab.texts(css("#outlook-wait")) == ["Cook no more pies today"]
}

test "a ticket shows that closing would cut its tray short" {
  tab = open_shift(standard_menu, :full, 39)
  expect call(tab) == ["Call 40", "16:08", "Cook chips?"]
  expect tab.texts(css(".question dd"))[0] == "16:14–16:20"
  play_to_closing(tab, "Full")
  expect place(tab) == ["Match 1", "−£1,700"]
}

test "a ticket gives its dish's sales as they are, and the forecast that's drawn from them" {
  tab = open_match(2)
  answer_calls(tab, [
    "Half", "Wait", "Wait", "Wait", "Wait", "Half", "Wait", "Wait", "Wait", "Wait",
  ])
  expect tab.texts(css(".question dt"))[3..] == ["Sales so far", "Forecast"]

  // A usual crowd would have bought 2.1 pies. The forecast adds 20 to both, which makes 24 to 22.1.
  expect call(tab) == ["Call 11", "14:37", "Cook pies?"]
  expect tab.texts(css(".question dd"))[2..] == ["26", "4", "9% above usual"]

  // Wings have been out for three minutes, in which a usual crowd buys 2.4. That's 21 to 22.4.
  answer_calls(tab, ["Half", "Wait"])
  expect call(tab) == ["Call 13", "14:39", "Cook wings?"]
  expect tab.texts(css(".question dd"))[2..] == ["21", "1", "6% below usual"]
}

test "when half a tray and waiting tie, only waiting is advised" {
  set_time_limit(120s)
  tab = open_match(8)
  for _ in 0..31 { answer_calls(tab, [css(".advised")]) }

  expect call(tab) == ["Call 32", "15:36", "Cook chips?"]
  expect tab.texts(css(".regret")) == ["£34 worse", "As good", "Advised"]
  expect tab.texts(css(".advice"))
    == ["Advice: Wait. A tray would pay now, but a later one should do as well."]
}

test "the first ticket doesn't say that waiting would lose sales, when it would only bin more" {
  expect open_tab("/").texts(css(".advice"))
    == ["Advice: Cook half a tray. A full one would bin about 9, and waiting would make less."]
}

fn next_calls(tab: BrowserTab) -> List<Text> { tab.texts(css(".queue li")) }

test "the next calls have the adviser's answers, at a ticket and while the clock runs" {
  tab = open_tab("/")
  answer_calls(tab, ["Half", "Wait", "Wait"])
  expect call(tab) == ["Call 4", "14:24", "Cook wings?"]
  expect next_calls(tab) == ["Chips 14:26 Wait", "Pies 14:34 Wait"]

  tab.click("Wait")
  wait(200ms)
  expect tab.texts(css("#time")) == ["14:25"]
  expect next_calls(tab) == ["Chips 14:26 Wait", "Wings 14:27 Half (22)", "Pies 14:34 Wait"]
  expect tab.texts(css(".queue strong")) == ["Half (22)"]

  expect becomes_true(1s, () => is_asking(tab))
  answer_calls(tab, ["Wait"])
  expect call(tab) == ["Call 6", "14:27", "Cook wings?"]
  expect tab.texts(css(".advice b")) == ["Advice: Cook half a tray."]
}

test "the next calls are the same after an undo, after a reload and in another tab" {
  (tab, other) = (open_tab("/"), open_tab("/"))
  answer_calls(tab, ["Wait", "Wait"])
  expect next_calls(tab) == ["Pies 14:23 Half (30)", "Wings 14:24 Wait"]
  expect next_calls(other) == next_calls(tab)

  at_call_2: List<Text> = ["Chips now Wait", "Pies 14:23 Half (30)"]
  tab.click("Undo")
  expect next_calls(tab) == at_call_2 and next_calls(other) == at_call_2
  tab.reload()
  expect next_calls(tab) == at_call_2
}

test "each call up to kickoff has the same next calls, however the shift got there" {
  set_time_limit(120s)
  (tab, other) = (open_tab("/"), open_tab("/"))
  var played = List<List<Text>>()
  while tab.texts(css("#time"))[0] < "15:00" {
    played.push(next_calls(tab))
    expect next_calls(other) == next_calls(tab)
    answer_calls(tab, [css(".advised")])
  }

  for entries in reverse played {
    tab.click("Undo")
    other.reload()
    expect next_calls(tab) == entries and next_calls(other) == entries
  }
}

test "a call that's due now has the answer that its ticket then advises" {
  tab = open_shift(standard_menu, :wait, 52)
  expect call(tab) == ["Call 53", "15:39", "Cook pies?"]
  expect next_calls(tab) == ["Wings now Full (44)", "Chips now Full (60)"]
  for (number, question) in [("Call 54", "Cook wings?"), ("Call 55", "Cook chips?")] {
    answer_calls(tab, ["Wait"])
    expect call(tab) == [number, "15:39", question]
    expect tab.texts(css(".advice b")) == ["Advice: Cook a full tray."]
  }
}

// Nothing is sold before 14:35. From then on, match 2 sells its pies faster than match 3.
test "a later call's answer follows the sales as they happen, and doesn't know those to come" {
  (number, answer, advice) =
    each((2, "Half (30)", "Advice: Cook half a tray."), (3, "Wait", "Advice: Wait."))
  tab = open_match(MatchNumber(number))
  answer_calls(tab, ["Half", "Wait", "Wait", "Wait", "Wait", "Half", "Wait", "Wait"])
  expect tab.texts(css("#time")) == ["14:35"]
  expect tab.texts(css(".queue .dish-pies")) == ["Pies 14:37 Half (30)"]

  answer_calls(tab, ["Wait"])
  expect tab.texts(css(".queue .dish-pies")) == ["Pies 14:37 {answer}"]
  answer_calls(tab, ["Wait"])
  expect call(tab) == ["Call 11", "14:37", "Cook pies?"] and tab.texts(css(".advice b")) == [advice]
}

test "the last call has none behind it" {
  tab = open_shift(standard_menu, :wait, 71)
  expect call(tab) == ["Call 72", "16:00", "Cook chips?"] and next_calls(tab).is_empty()
  expect tab.texts(css(".queue p")) == ["None. The kitchen closes at 16:20."]
}

test "the next calls are advised on and counted in the cook's own kitchen" {
  menu = Menu {
    pies: Figures {
      ..standard_menu.pies,
      hold_minutes: 60,
      full_batch: 48,
      cost: 1.15,
      price: 4.50,
    },
    wings: Figures {
      ..standard_menu.wings,
      hold_minutes: 25,
      full_batch: 30,
      cost: 1.60,
      price: 6,
    },
    chips: quick_chips.chips,
  }

  tab = open_shift(menu, :wait, 0)
  answer_calls(tab, ["Half", "Wait", "Wait"])
  expect call(tab) == ["Call 4", "14:23", "Cook wings?"]
  expect next_calls(tab) == ["Chips 14:24 Wait", "Pies 14:34 Full (48)"]
  cook_only(tab, [], "14:29")
  expect next_calls(tab) == ["Chips 14:32 Half (12)", "Pies 14:34 Full (48)"]
}

test "clicking one of the next calls answers nothing" {
  tab = open_tab("/")
  answer_calls(tab, ["Wait"])
  saved = tab.stored(:local, "progress")
  tab.click(css(each(".queue strong", ".queue span")))
  wait(5s)
  expect call(tab) == ["Call 2", "14:20", "Cook wings?"] and tab.stored(:local, "progress") == saved
}

test "three next calls are whole, on two lines each, on a phone and a desktop" {
  set_time_limit(120s)
  tab = open_shift(all_alike(largest), :wait, 86)
  tab.resize(each(320, 390, 900, 1280), 800)
  tab.click("Wait")
  expect next_calls(tab)
    == ["Pies 15:47 Full (120)", "Wings 15:47 Full (120)", "Chips 15:47 Full (120)"]

  entries = tab.bounding_boxes(css(".queue li"))
  expect are_apart(entries)
    and entries.all(entry => is_inside(entry, tab.bounding_box(css(".queue"))))
  for i, answer in tab.bounding_boxes(css(".queue strong")) {
    expect is_inside(answer, entries[i]) and entries[i].height < 3.0 * answer.height
  }

  expect not tab.overflows_horizontally(css("html"))
    and not tab.overflows_horizontally(css(".queue"))
}

test "chips that would be binned before the gates open aren't advised" {
  tab = open_tab(short_lived_chips_link)
  answer_calls(tab, [css(".advised"), css(".advised")])
  expect call(tab) == ["Call 3", "14:20", "Cook chips?"]
  expect tab.texts(css(".question dd"))[0] == "14:26–14:34"
  expect tab.texts(css(".regret")) == ["£40 worse", "£20 worse", "Advised"]
  expect tab.texts(css("#outlook-wait")) == ["Ask again at 14:26"]

  answer_calls(tab, [css(".advised"), css(".advised")])
  expect call(tab) == ["Call 5", "14:26", "Cook chips?"]
  expect tab.texts(css(".advice b")) == ["Advice: Cook a full tray."]
}

test "before kickoff a wait is no longer than the cooking time, and after it a lull is still long" {
  set_time_limit(120s)
  tab = open_tab("/")
  for (number, time, question, next) in [
    ("Call 3", "14:20", "Cook chips?", "14:26"),
    ("Call 18", "14:51", "Cook wings?", "15:00"),
    ("Call 21", "14:56", "Cook chips?", "15:02"),
    ("Call 22", "15:00", "Cook wings?", "15:15"),
  ] {
    while call(tab)[0] != number { answer_calls(tab, [css(".advised")]) }
    expect call(tab) == [number, time, question]
    expect tab.texts(css("#outlook-wait")) == ["Ask again at {next}"]
  }
}

// Match 1 has four minutes of added time, and match 2 has one.
test "a wait is short until a batch would miss even the latest halftime rush" {
  tab = open_shift(standard_menu, :wait, 67, number: each(1, 2))
  for (number, time, question, outlook) in [
    ("Call 68", "15:54", "Cook wings?", "Ask again at 15:57"),
    ("Call 69", "15:54", "Cook chips?", "Ask again at 15:57"),
    ("Call 70", "15:57", "Cook wings?", "Cook no more wings today"),
    ("Call 71", "15:57", "Cook chips?", "Ask again at 16:00"),
  ] {
    expect call(tab) == [number, time, question] and tab.texts(css("#outlook-wait")) == [outlook]
    answer_calls(tab, ["Wait"])
  }

  expect call(tab) == ["Call 72", "16:00", "Cook chips?"]
  expect tab.texts(css("#outlook-wait")) == ["Cook no more chips today"]
}
