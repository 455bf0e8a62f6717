import ./matchday { MatchNumber, Matchday }
import ./timetable { closing }

test "the news and the score are the same whatever is still to come" (
  number: MatchNumber,
  other_number: MatchNumber,
) {
  (real, other) = (Matchday(number).fixture, Matchday(other_number).fixture)
  for now in 0..=closing {
    // This match goes like the real one up to now, and from then on like the other.
    var spliced = Fixture {
      ..real,
      goals: real.goals.filter(goal => goal.minute <= now)
        + other.goals.filter(goal => goal.minute > now),
    }

    if now < added_time_shown { spliced.timetable = other.timetable }
    if now < real.twist_minute {
      spliced.twist = other.twist
      spliced.twist_minute = now + 1
    }

    expect news_so_far(spliced, now) == news_so_far(real, now)
    expect spliced.score(now) == real.score(now)
  }
}
