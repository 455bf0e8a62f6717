import icons { Icon }
import ./shift
import ./views/counter { Counters }
import ./views/match_picker { MatchPicker }
import ./views/radio { Radio }
import ./views/rail { Rail }
import ./views/report { Report }
import ./views/scoreboard { Scoreboard }

view Page() {
  var is_picking = false

  <div class="page dark">
    <header class="masthead">
      <h1><Icon name={icons.chef_hat}/>"Cook Another Batch"</h1>
      <p>"Cook too soon and it's binned. Cook too late and halftime walks away."</p>
      <div class="tools">
        <span class="badge">"Match {shift.number}"</span>
        <button class="ghost" disabled={not shift.has_begun} on.click={shift.undo()}>
          <Icon name={icons.undo_2}/><span>"Undo"</span>
        </button>
        <button class="ghost" on.click={@is_picking = true}>
          <Icon name={icons.ticket}/><span>"New match"</span>
        </button>
      </div>
    </header>
    if @is_picking { <MatchPicker on.close={@is_picking = false}/> }
    <Scoreboard/>
    if shift.is_closed {
      <main><Report/></main>
    } else {
      <main class="service">
        <div class="pass"><Rail/><Radio/></div>
        <Counters/>
      </main>
    }
  </div>
}
