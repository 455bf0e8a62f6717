// Turns figures into the words that the page shows.
import ./advice { Advice }
import ./menu { Answer, Figures, Pounds }
import ./review { Verdict }
import ./timetable { AddedTime, Timetable, kickoff }

// Pence are only shown when there are some.
pub fn pounds(amount: Pounds) -> Text {
  pence = amount.units.abs()
  whole = "{if amount < 0 { "−" } else { "" }}£{(pence / 100).with_commas()}"
  if pence % 100 == 0 { whole } else { "{whole}.{(pence % 100).zero_pad(2)}" }
}

pub fn appetite_in_words(appetite: F64) -> Text {
  percent = ((appetite - 1.0) * 100.0).round()
  if percent == 0.0 { return "as usual" }
  "{percent.abs().to_fixed(0)}% {if percent > 0.0 { "above" } else { "below" }} usual"
}

pub data Countdown { name: Text, time: Text }

// The next rush and how far off it is. Halftime is only "about" until the added time is announced.
pub fn countdown(added: AddedTime?, now: Int) -> Countdown {
  rush = Timetable.expected(added).next_rush(now)
    else return Countdown { name: "Next rush", time: "none today" }
  if rush.start <= now {
    return Countdown { name: rush.name, time: "{rush.end - now} min left" }
  }

  about = if added is none and rush.start > kickoff { "about " } else { "" }
  Countdown { name: rush.name, time: "in {about}{rush.start - now} min" }
}

pub table proposal(answer: Answer) -> Str {
  :full => "Cook a full tray."
  :half => "Cook half a tray."
  :wait => "Wait."
}

// The advice only has each answer's own sales and the day's profit, so a reason can't say that
// another answer would sell fewer. Its profits are rounded, so a tray may seem to pay when no plan
// makes a pound.
pub fn reason(figures: Figures, advice: Advice) -> Text {
  full_waste = figures.portions(:full) - advice.outlook(:full).sold
  half_waste = figures.portions(:half) - advice.outlook(:half).sold
  half_pays = advice.outlook(:half).sold * figures.margin() > half_waste * figures.cost
  is_tied = advice.regret(:full) == 0 or advice.regret(:half) == 0
  match advice.answer {
    :full if full_waste == 0 => "All of it should sell, and cooking less would make less."
    :full => "About {full_waste} may be binned, but cooking less would make less."
    :half if full_waste == 0 => "A full one should sell too, but it wouldn't make any more."
    :half => "A full one would bin about {full_waste}, and waiting would make less."
    :wait if half_pays and advice.outlook(:wait).profit == 0 =>
      "No tray is likely to make as much as £1."
    :wait if half_pays and is_tied => "A tray would pay now, but a later one should do as well."
    :wait if half_pays => "A tray would pay now, but a later one should do better."
    :wait => "Even half a tray would bin about {half_waste}."
  }
}

pub fn headline(yours: Pounds, advisers: Pounds) -> Text {
  if yours == advisers { return "You drew with the adviser." }
  gap = pounds((yours - advisers).abs())
  if yours > advisers { "You beat the adviser by {gap}." } else { "The adviser beat you by {gap}." }
}

pub fn consequence(verdict: Verdict) -> Text {
  waste = "put {verdict.binned} in the bin"
  blame = "turned away {verdict.blamed_for.with_noun("person", "people")}"
  match (verdict.binned > 0, verdict.blamed_for > 0) {
    (true, true) => "It {waste} and {blame}."
    (true, false) => "It {waste}."
    (false, true) => "It {blame}."
    (false, false) => "It left the later calls with worse choices."
  }
}
