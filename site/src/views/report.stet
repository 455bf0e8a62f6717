// The closing report.
import ../sharing { CopyLink }
import ../rules/advice { follow_advice }
import ../rules/blame { fewest_turned_away }
import ../rules/matchday { Matchday, next_match }
import ../rules/menu { Pounds }
import ../rules/review { Verdict, costliest, perfect_profit, review }
import ../rules/timetable { clock_time }
import ../rules/wording { consequence, headline, pounds }
import ../shift
import ./call_table { CallTable }
import ./counter { Counters }

pub view Report(day: Matchday) {
  live verdicts = review(day, shift.kitchen)
  live worst = costliest(@verdicts, 3)

  <div class="report">
    <Result day={day} verdicts={@verdicts}/>
    <section>
      <h2>"Your costliest calls"</h2>
      if @worst.is_empty() {
        <p class="note">"There were none. Nobody could have made more of this match."</p>
      } else {
        <p class="note">"Each cost includes the knock-on effect on later batches."</p>
      }
      <div class="slips">
        for verdict in @worst { <Slip verdict={verdict}/> }
      </div>
    </section>
    <section>
      <h2>"How the afternoon went"</h2>
      <Counters/>
    </section>
    <section>
      <h2>"Call by call"</h2>
      <CallTable verdicts={@verdicts}/>
    </section>
  </div>
}

view Result(day: Matchday, verdicts: [Verdict]) {
  live yours = shift.kitchen.profit()
  live advisers = follow_advice(day).profit()
  live perfect = perfect_profit(day)
  live fewest = fewest_turned_away(day)

  <section class="result">
    <div>
      <p class="caption">
        "Closing report"
        if shift.is_own_kitchen { " · " <span>"Own kitchen"</span> }
      </p>
      <h2 id="headline" tabindex="-1" autofocus>{headline(@yours, @advisers)}</h2>
      <Totals verdicts={verdicts} fewest={@fewest}/>
      <div class="row">
        <button class="primary" on.click={shift.start_match(next_match(shift.number))}>
          "Next match"
        </button>
        <button on.click={shift.start_match(shift.number)}>"Try this match again"</button>
        <CopyLink number={shift.number}/>
      </div>
    </div>
    <dl class="standings">
      <Standing name="You" profit={@yours} most={@perfect}/>
      <Standing name="Always taking the advice" profit={@advisers} most={@perfect}/>
      <Standing name="With perfect hindsight" profit={@perfect} most={@perfect}/>
    </dl>
  </section>
}

view Totals(verdicts: [Verdict], fewest: Int) {
  stations = shift.kitchen.stations
  sold = stations.sum(station => station.stock().sold)
  binned = stations.sum(station => station.stock().discarded)
  turned_away = stations.sum(station => shift.turned_away_from(station.dish).sum())
  followed = verdicts.count(verdict => verdict.answer == verdict.advised)

  <ul class="totals">
    <li>
      "You cooked {sold + binned} portions, sold {sold} and "
      <b class="binned">"binned {binned}"</b>"."
    </li>
    <li>
      "You " <b class="turned-away">"turned away {turned_away.with_noun("person", "people")}"</b>"."
      if fewest > 0 { " The fewest possible was {fewest}." }
    </li>
    <li>"You took the advice on {followed} of {verdicts.size} calls."</li>
  </ul>
}

view Standing(name: Str, profit: Pounds, most: Pounds) {
  <div>
    <dt>{name}</dt>
    <dd>
      {pounds(profit)} <i style.width="{100 * max(profit.units, 0) / max(most.units, 1)}%"></i>
    </dd>
  </div>
}

view Slip(verdict: Verdict) {
  <article class="slip paper light dish-{verdict.dish.name}">
    <p class="serial">"Call {verdict.number} · {clock_time(verdict.minute)}"</p>
    <h3>
      <span>"{verdict.answer.title} on " <mark>{verdict.dish.name}</mark></span>" "
      <b>{pounds(-verdict.loss)}</b>
    </h3>
    <p class="story">
      "{consequence(verdict)} Hindsight says {verdict.best.name}, and the advice was {verdict.advised.name}."
    </p>
    <button on.click={shift.retake(verdict.number)}>"Retake from call {verdict.number}"</button>
  </article>
}
