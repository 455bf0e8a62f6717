// The band across the top: the time, the score, the next rush and the money.
import ../rules/matchday { home_team }
import ../rules/timetable { clock_time }
import ../rules/wording { countdown, pounds }
import ../shift

pub view Scoreboard() {
  live rush = countdown(shift.added_time, shift.now)

  <section class="scoreboard" aria-label="Scoreboard">
    <dl>
      <div><dt>"Time"</dt><dd id="time">{clock_time(shift.now)}</dd></div>
      <div class.rushing={shift.is_rush}><dt>{@rush.name}</dt><dd id="rush">{@rush.time}</dd></div>
    </dl>
    <div class="fixture">
      <span class="team home">{home_team}</span>
      <b id="score">"{shift.score.home}–{shift.score.away}"</b>
      <span class="team">{shift.visitors}</span>
      <small id="match-clock">{shift.timetable.match_clock(shift.now)}</small>
    </div>
    <dl class="takings">
      <div><dt>"Profit"</dt><dd id="profit">{pounds(shift.kitchen.profit())}</dd></div>
    </dl>
  </section>
}
