import widgets/dialog
import ../sharing { CopyLink }
import ../rules/matchday { MatchNumber, home_team, next_match, visitors_at }
import ../shift
import ./undo_note { UndoNote }

pub view MatchPicker(on.close) {
  var number: MatchNumber? = next_match(shift.number)

  fn start() {
    shift.start_match(@number else return)
    on.close()
  }

  <dialog.Dialog aria-label="New match" on.close={on.close()}>
    <form on.submit={start()}>
      <h2>"New match"</h2>
      <p class="muted">"A number always gives the same match, so a friend can try to beat you."</p>
      <label>
        "Match number"
        <input inputmode="numeric" value={edit @number}/>
      </label>
      <p id="picked-match">
        if @number is some(number) {
          "{home_team} v {visitors_at(number)}"
        } else {
          "Matches go from 1 to 9999."
        }
      </p>
      <UndoNote/>
      <footer>
        <CopyLink number={@number}/>
        <button type="button" on.click={on.close()}>"Cancel"</button>
        <button class="primary" disabled={@number is none}>"Open the kitchen"</button>
      </footer>
    </form>
  </dialog.Dialog>
}
