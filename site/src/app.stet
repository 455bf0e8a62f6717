import icons { Icon }
import widgets/shortcuts
import widgets/toasts
import ./commands { Shortcut, commands }
import ./shift
import ./views/counter { Counters }
import ./views/help { Help }
import ./views/kitchen_form { KitchenForm }
import ./views/match_picker { MatchPicker }
import ./views/radio { Radio }
import ./views/rail { Rail }
import ./views/report { Report }
import ./views/scoreboard { Scoreboard }

type Popup = help | kitchen_form | match_picker

var popup: Popup? = none

view Page() {
  var listener = shortcuts.Listener()

  // A key that's held down would answer calls before the cook had read them.
  <div
    class="page dark"
    on.keydown={
      if not event.repeat and @listener.press(event, commands) is some(shortcut) { run(shortcut) }
    }
  >
    <Masthead/>
    <Scoreboard/>
    if shift.finished_day is some(day) {
      <main><Report day={day}/></main>
    } else {
      <main class="service">
        <div class="pass"><Rail/><Radio/></div>
        <Counters/>
      </main>
    }
    if @popup == :help { <Help on.close={@popup = none}/> }
    if @popup == :kitchen_form { <KitchenForm on.close={@popup = none}/> }
    if @popup == :match_picker { <MatchPicker on.close={@popup = none}/> }
    <toasts.ToastList/>
  </div>
}

fn run(shortcut: Shortcut) {
  match shortcut {
    :answer(answer) => shift.answer(answer)
    :take_advice => shift.take_advice()
    :undo => shift.undo()
    :help => @popup = :help
  }
}

view Masthead() {
  <header class="masthead">
    <h1><Icon name={icons.chef_hat}/>"Cook Another Batch"</h1>
    <p>"Too soon and it's binned. Too late and halftime walks away. Can you beat the adviser?"</p>
    <div class="tools">
      <span class="badge">"Match {shift.number}"</span>
      if shift.is_own_kitchen { <span class="badge primary">"Own kitchen"</span> }
      <button class="ghost" disabled={not shift.can_undo} on.click={shift.undo()}>
        <Icon name={icons.undo_2}/><span>"Undo"</span>
      </button>
      <button class="ghost" on.click={@popup = :match_picker}>
        <Icon name={icons.ticket}/><span>"New match"</span>
      </button>
      <button class="ghost" on.click={@popup = :kitchen_form}>
        <Icon name={icons.cooking_pot}/><span>"Kitchen"</span>
      </button>
      <button class="ghost" on.click={@popup = :help}>
        <Icon name={icons.circle_help}/><span>"How to play"</span>
      </button>
    </div>
  </header>
}
