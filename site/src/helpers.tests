// Steps that the page tests share.
import test_tabs { BrowserTab, becomes_true, css }

pub fn is_asking(tab: BrowserTab) -> Bool {
  tab.count(css(".answer:not([aria-disabled=true])")) == 3
}

// Clicks each answer in turn, and lets the clock run on to the next call.
pub fn answer_calls(tab: BrowserTab, answers: [Str]) {
  for answer in answers {
    tab.click(answer)
    expect becomes_true(10s, () => is_asking(tab))
  }
}

// Answers Full to the calls listed, such as "pies 14:20", and Wait to the rest, until a call at
// `end`.
pub fn cook_only(tab: BrowserTab, calls: [Str], end: Str) {
  while tab.texts(css("#time"))[0] < end {
    dish = tab.texts(css("mark"))[0].replace("Cook ", "").replace("?", "")
    call = "{dish} {tab.texts(css("#time"))[0]}"
    answer_calls(tab, [if calls.has(call) { "Full" } else { "Wait" }])
  }

  expect tab.texts(css("#time")) == [end]
}

pub fn is_closed(tab: BrowserTab) -> Bool { tab.count(css("#headline")) == 1 }

// Clicks the same target at every call that's left.
pub fn play_to_closing(tab: BrowserTab, target: Str) {
  while not is_closed(tab) {
    tab.click(target)
    expect becomes_true(20s, () => is_asking(tab) or is_closed(tab))
  }
}
