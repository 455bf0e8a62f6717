import widgets/dialog
import widgets/shortcuts
import ../commands { commands }
import ../rules/timetable { clock_time, closing }

pub view Help(on.close) {
  <dialog.Dialog aria-label="How to play" on.close={on.close()}>
    <div class="stack">
      <h2 tabindex="-1" autofocus>"How to play"</h2>
      <p>
        "You run a stadium kitchen until {clock_time(closing)}. Whenever the oven or a fryer is free, "
        "the clock stops and a ticket asks you: full, half or wait?"
      </p>
      <p>
        "Food sells oldest first, and is binned when its time is up. Anyone who finds the shelf "
        "empty walks away. Your profit is what you've sold, less the cost of that and of the waste."
      </p>
      <p>
        <b>"Try to beat the adviser."</b>
        " It knows the timetable, how a usual crowd buys, and today's sales so far. It can't hear "
        "the score or the tips from around the ground, and you can."
      </p>
      <p>
        <b>"Get the next tray ready."</b>
        " “Next calls” gives the adviser's answer for each call to come, with that tray's portions. "
        "One that says “now” is what its ticket will advise. A later one goes by the sales so far, so "
        "it can still change. They're only notices, and you answer each call on its ticket."
      </p>
      <p>
        "Undo takes back your answers one at a time. If you retake a call or start a match, the shift "
        "that you dropped is kept. Once any answers given since are taken back, the next Undo "
        "brings it back. Only the latest one is kept, but a retake doesn't take the finished shift's "
        "place unless it has a new answer."
      </p>
      <p>
        <b>"Practise in your own kitchen."</b>
        " “Kitchen” sets each dish's cooking and holding times, tray, cost, price and usual orders. "
        "Saving different figures starts this match again with them, and Undo brings the dropped "
        "shift back in its own kitchen. “My kitchen” fills in the last ones that you saved "
        "that weren't standard."
      </p>
      <p>
        "“Copy link”, in “New match” and in the report, copies an address with that match and your "
        "kitchen, but none of your answers. Opening it starts that match in that kitchen and keeps "
        "the dropped shift, or carries on if you're already playing it."
      </p>
      <shortcuts.Sheet commands={commands}/>
      <button class="primary" on.click={on.close()}>"Back to the kitchen"</button>
    </div>
  </dialog.Dialog>
}
