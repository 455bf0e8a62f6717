// Steps that the page tests share.
import test_tabs { BrowserTab, becomes_true, css }

pub fn is_asking(tab: BrowserTab) -> Bool {
  tab.count(css(".answer:not([aria-disabled=true])")) == 3
}

// Clicks each answer in turn, and lets the clock run on to the next call.
pub fn answer_calls(tab: BrowserTab, answers: [Str]) {
  for answer in answers {
    tab.click(answer)
    expect becomes_true(10s, () => is_asking(tab))
  }
}
