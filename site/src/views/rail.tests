import test_tabs { css, open_tab, wait }
import ../helpers { answer_calls, cook_only }

with test_tabs

test "the first ticket has the facts, the advice and what each answer should bring" {
  tab = open_tab("/")
  expect tab.texts(css(".question h2")) == ["Oven is free. Cook pies?"]
  expect tab.texts(css(".question dd")) == ["14:34–15:00", "in 25 min", "0", "none yet", "as usual"]
  expect tab.texts(css(".advice b")) == ["Advice: Cook half a tray."]

  // A usual crowd orders 54 pies before kickoff, a quiet one 40, and a busy one more than the 60.
  expect tab.texts(css(".outlook"))
    == ["Cook 60: sell about 51, bin 9", "Cook 30: sell about 30, bin 0", "Ask again at 14:23"]
  expect tab.texts(css(".regret")) == ["£19 worse", "Advised", "£5 worse"]
  expect tab.texts(css(".queue li")) == ["Wings now", "Chips now"]
}

test "the clock stands still at a call, and runs to the next once they're all answered" {
  tab = open_tab("/")
  answer_calls(tab, ["Full", "Half"])
  wait(1m)
  expect tab.texts(css("#time")) == ["14:20"]
  answer_calls(tab, ["Full"])
  expect tab.texts(css(".scoreboard dd")) == ["14:26", "in 19 min", "£0"]
  expect tab.texts(css(".serial span")) == ["Call 4", "14:26"]
  expect tab.texts(css(".question h2")) == ["Chip fryer is free. Cook chips?"]
  expect tab.texts(css(".question dd"))
    == ["14:32–14:42", "in 19 min", "60", "none yet", "as usual"]
  expect tab.texts(css(".queue li")) == ["Wings 14:29", "Pies 14:34"]
}

test "a double click answers only one call" {
  tab = open_tab("/")
  tab.double_click("Full")
  expect tab.texts(css(".stamp")) == ["Full"]
  wait(5s)
  expect tab.texts(css(".serial span")) == ["Call 2", "14:20"] and tab.count(css(".stamp")) == 0
}

test "a press while the clock is running isn't saved up for the next call" {
  tab = open_tab("/")
  answer_calls(tab, ["Full", "Full"])
  tab.click("Full")
  wait(700ms)
  tab.press("enter")
  wait(10s)
  expect tab.texts(css(".serial span")) == ["Call 4", "14:26"] and tab.is_focused("Full")
}

test "a ticket only guesses at halftime, and says when a wait would be the last" {
  set_time_limit(120s)
  tab = open_tab("/")
  cook_only(tab, [], "15:36")
  expect tab.texts(css(".question dd"))[1] == "in about 12 min"
  cook_only(tab, [], "15:48")
  expect tab.texts(css("#outlook-wait")) == ["Ask again at 15:51"]
  cook_only(tab, [], "15:51")
  expect tab.texts(css("#outlook-wait")) == ["Cook no more pies today"]
}

test "a ticket gives its dish's sales as they are, and the forecast that's drawn from them" {
  tab = open_tab("/")
  tab.store(:local, "progress", `{"number":2,"answers":[]}`)
  answer_calls(tab, ["Half", "Wait", "Wait", "Wait", "Half", "Wait", "Wait", "Wait", "Wait"])
  expect tab.texts(css(".question dt"))[3..] == ["Sales so far", "Forecast"]

  // A usual crowd would have bought 2.1 pies. The forecast adds 20 to both, which makes 24 to 22.1.
  expect tab.texts(css(".serial span, mark")) == ["Call 10", "14:37", "Cook pies?"]
  expect tab.texts(css(".question dd"))[2..] == ["26", "4", "9% above usual"]

  // Wings have been out for three minutes, in which a usual crowd buys 2.4. That's 21 to 22.4.
  answer_calls(tab, ["Half"])
  expect tab.texts(css(".serial span, mark")) == ["Call 11", "14:39", "Cook wings?"]
  expect tab.texts(css(".question dd"))[2..] == ["21", "1", "6% below usual"]
}

test "when half a tray and waiting tie, only waiting is advised" {
  tab = open_tab("/")
  for _ in 0..8 {
    tab.press("a")
    wait(5s)
  }

  // The other 30 chips of a full tray would all be binned, at £2 each.
  expect tab.texts(css(".serial span, mark")) == ["Call 9", "14:36", "Cook chips?"]
  expect tab.texts(css(".regret")) == ["£60 worse", "As good", "Advised"]
  expect tab.texts(css(".advice"))
    == ["Advice: Wait. A tray would pay now, but a later one should do as well."]
}

test "the first ticket doesn't say that waiting would lose sales, when it would only bin more" {
  expect open_tab("/").texts(css(".advice"))
    == ["Advice: Cook half a tray. A full one would bin about 9, and waiting would make less."]
}
