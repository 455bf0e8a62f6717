// The ticket for the call at the head of the queue, and the calls that are behind it.
import widgets/shortcuts { KeyCaps }
import ../commands { key_for }
import ../rules/calls { asks_again }
import ../rules/menu { Answer }
import ../rules/notice { Notice }
import ../rules/ticket { Ticket }
import ../rules/timetable { clock_time, closing, has_time_to_cook }
import ../rules/wording { appetite_in_words, pounds, proposal, reason }
import ../shift
import ./chart { Chart }

pub view Rail() {
  if shift.ticket is some(ticket) {
    <section
      class="paper light dish-{ticket.dish.name}"
      aria-label="Your call"
      tabindex="-1"
      autofocus
    >
      <div aria-live="polite"><Question key={ticket.number} ticket={ticket}/></div>
      <div class="answers">
        for answer in Answer.all { <AnswerButton ticket={ticket} answer={answer}/> }
      </div>
      if shift.stamp is some(answer) { <b class="stamp" aria-hidden="true">{answer.title}</b> }
    </section>

    // On a phone the counters are out of sight, so this dish's chart is repeated by its ticket.
    <div class="glance narrow-only dish-{ticket.dish.name}">
      <Chart
        station={shift.kitchen.station(ticket.dish)}
        proposed={if shift.is_asking { ticket.tray } else { none }}
      />
    </div>
  }
  <Queue/>
}

view Question(ticket: Ticket) {
  <div class="question">
    <p class="serial">
      <span>"Call {ticket.number}"</span><span>{clock_time(ticket.tray.started)}</span>
    </p>
    <h2>"{ticket.dish.appliance} is free. " <mark>"Cook {ticket.dish.name}?"</mark></h2>
    <dl>
      <div>
        <dt>"Would be on sale"</dt>
        <dd>"{clock_time(ticket.tray.ready)}–{clock_time(ticket.tray.expires)}"</dd>
      </div>
      <div><dt>{ticket.countdown.name}</dt><dd>{ticket.countdown.time}</dd></div>
      <div><dt>"On the shelf"</dt><dd>"{ticket.stock.held}"</dd></div>
      <div>
        <dt>"Sales so far"</dt>
        <dd>
          if ticket.stock.sold == 0 { "none yet" } else { "{ticket.stock.sold}" }
        </dd>
      </div>
      <div><dt>"Forecast"</dt><dd>{appetite_in_words(ticket.appetite)}</dd></div>
    </dl>
    <p class="advice">
      <b>"Advice: {proposal(ticket.advice.answer)}"</b>" {reason(ticket.figures, ticket.advice)}"
    </p>
  </div>
}

// The button is only marked as disabled between calls, so that it keeps the keyboard's focus.
view AnswerButton(ticket: Ticket, answer: Answer) {
  live is_advised = answer == ticket.advice.answer
  live regret = ticket.advice.regret(answer)

  <button
    class="plain answer"
    class.advised={@is_advised}
    class.chosen={shift.stamp == answer}
    aria-label={answer.title}
    aria-describedby="outlook-{answer.name} regret-{answer.name}"
    aria-disabled={not shift.is_asking}
    on.click={shift.answer(answer)}
  >
    <b>{answer.title}</b>
    <span class="wide-only"><KeyCaps keys={key_for(answer)}/></span>
    <span class="outlook" id="outlook-{answer.name}">{outlook(ticket, answer)}</span>
    <span class="regret" id="regret-{answer.name}">
      if @is_advised {
        "Advised"
      } else if @regret == 0 {
        "As good"
      } else {
        "{pounds(@regret)} worse"
      }
    </span>
  </button>
}

fn outlook(ticket: Ticket, answer: Answer) -> Text {
  if answer == :wait {
    next_call = asks_again(ticket.figures, ticket.tray.started, :wait)
    return if has_time_to_cook(ticket.figures, next_call) {
      "Ask again at {clock_time(next_call)}"
    } else {
      "Cook no more {ticket.dish.name} today"
    }
  }

  portions = ticket.figures.portions(answer)
  sold = ticket.advice.outlook(answer).sold
  "Cook {portions}: sell about {sold}, bin {portions - sold}"
}

view Queue() {
  live behind =
    shift.notices.filter(notice => not shift.is_asking or notice.dish != shift.kitchen.calling())

  <section class="queue">
    <h2 class="caption">"Next calls"</h2>
    if @behind.is_empty() {
      <p class="muted">"None. The kitchen closes at {clock_time(closing)}."</p>
    }
    <ol>
      for notice in @behind { <NextCall notice={notice}/> }
    </ol>
  </section>
}

view NextCall(notice: Notice) {
  <li class="dish-{notice.dish.name}">
    <b>{notice.dish.title}</b>
    if notice.minute <= shift.now { " now " } else { " {clock_time(notice.minute)} " }
    if notice.answer == :wait {
      <span>{notice.answer.title}</span>
    } else {
      <strong>"{notice.answer.title} ({notice.portions})"</strong>
    }
  </li>
}
