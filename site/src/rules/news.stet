// What the cook hears from around the ground. The adviser hears only the added time.
import ./matchday { Fixture, Goal, home_team }
import ./timetable { added_time_shown, clock_time, gates_open, kickoff }

// A tip is news that changes how much people will buy.
pub data News { minute: Int, text: Text, is_tip: Bool = false }

// The news up to and including this minute, newest first.
pub fn news_so_far(fixture: Fixture, now: Int) -> List<News> {
  claim every item in result { item.minute <= now }

  timetable = fixture.timetable
  var news: List<News> = [
    News {
      minute: 0,
      text: "Gates open at {clock_time(gates_open)}. Listen here for tips that your adviser can't hear.",
    },
    News { minute: gates_open, text: "The gates are open." },
    News { minute: kickoff, text: "Kickoff. The concourse empties." },
    News { minute: fixture.twist_minute, text: fixture.twist.news, is_tip: true },
    News {
      minute: added_time_shown,
      text: "The board shows {timetable.added.with_noun("minute", "minutes")} of added time.",
    },
    News { minute: timetable.halftime(), text: "Halftime. Here they come!" },
    News { minute: timetable.second_half(), text: "The second half is under way." },
  ]

  for goal in fixture.goals { news.push(goal_news(fixture, goal)) }

  news.sorted_by(item => -item.minute).filter(item => item.minute <= now)
}

fn goal_news(fixture: Fixture, goal: Goal) -> News {
  scorers: Str = if goal.is_home { home_team } else { fixture.visitors }
  score = fixture.score(goal.minute)
  News {
    minute: goal.minute,
    text: "{scorers} score! {mood(score.home - score.away)}",
    is_tip: true,
  }
}

fn mood(lead: Int) -> Str {
  if lead == 0 { return "It's level, and appetites are back to normal." }
  if lead > 0 { "A winning crowd buys more." } else { "A losing crowd buys less." }
}
