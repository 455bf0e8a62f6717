// The report's table of calls.
import icons { Icon }
import extra/data_table { column }
import widgets/tooltips
import ../rules/review { Verdict }
import ../rules/timetable { clock_time }
import ../rules/wording { pounds }
import ../shift

pub view CallTable(verdicts: [Verdict]) {
  var shows_all = false
  live rows = verdicts.filter(verdict => @shows_all or not verdict.is_harmless())
  live columns = [
    column("minute", "Time", cell_class: "card-top"),
    column("dish", "Dish", filter: true, cell_class: "card-top"),
    column("answer", "You said"),
    column("advised", "Advice"),
    column("best", "Hindsight"),
    column("binned", "Binned"),
    column("blamed_for", "Turned away"),
    column("loss", "Profit lost"),
    data_table.actions_column("Retake"),
  ]
  live table =
    data_table.table(@rows, verdict => "{verdict.number}", @columns, default_sort: "minute")

  <div class="stack">
    <p class="muted">
      "“Turned away” is how far your answer lowered the most people who could still be served that "
      "dish, knowing every order and answering the later calls to serve the most, whatever the cost "
      "or waste. So even a full tray can turn people away, by tying up the oven or fryer when a "
      "better-timed batch should have gone in. Some waste and some shortage are worth it, so a call "
      "only loses profit if another answer would have made more."
    </p>
    <div class="row">
      <data_table.Filter table={@table} field="dish"/>
      <label><input type="checkbox" checked={edit @shows_all}/>"Show the harmless calls too"</label>
    </div>
    <data_table.Table table={@table} label="Calls" empty="No call did any harm.">
      view cell(verdict, field) {
        match field {
          "minute" => "{clock_time(verdict.minute)}"
          "dish" => <b class="dish dish-{verdict.dish.name}">{verdict.dish.title}</b>
          "binned" => <span class={if verdict.binned > 0 { "binned" } else { "muted" }}>
            "{verdict.binned}"
          </span>
          "blamed_for" => <span class={if verdict.blamed_for > 0 { "blamed-for" } else { "muted" }}>
            "{verdict.blamed_for}"
          </span>
          "loss" => <span class.muted={verdict.loss == 0}>{pounds(verdict.loss)}</span>
          "actions" => <button
            class="ghost icon small"
            aria-label="Retake call {verdict.number}"
            data-tip="Retake from here"
            on.click={shift.retake(verdict.number)}
          >
            <Icon name={icons.rotate_ccw}/>
          </button>
          else => "{@table.cell_text(verdict, field)}"
        }
      }
    </data_table.Table>
    <data_table.Footer table={@table}/>
    <tooltips.Tooltips/>
  </div>
}
