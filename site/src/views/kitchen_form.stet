// The form in which a manager enters their own kitchen's figures.
import widgets/dialog
import ../rules/entries { Field, is_wrong, menu_entries, read_menu }
import ../rules/menu { Dish, standard_menu }
import ../shift
import ./undo_note { UndoNote }

pub view KitchenForm(on.close) {
  var entries = menu_entries(shift.menu)
  var was_behind = false

  fn save() {
    menu = read_menu(@entries) else return Window.focus_match("dialog [aria-invalid=true]", 0)
    @was_behind = not shift.save_kitchen(menu)
    if not @was_behind { on.close() }
  }

  // This kind of dialog ignores a click outside, which would lose what's been typed. It's still a
  // form and not an alert, so it has a plain dialog's role.
  <dialog.AlertDialog
    class="kitchen-form"
    role="dialog"
    aria-label="Kitchen figures"
    on.close={on.close()}
    on.mount={shift.refresh_my_kitchen()}
  >
    <form on.submit={save()}>
      <h2 tabindex="-1" autofocus>"Kitchen figures"</h2>
      <div class="row">
        <button type="button" on.click={@entries = menu_entries(standard_menu)}>
          "Standard kitchen"
        </button>
        <button
          type="button"
          disabled={shift.my_kitchen is none}
          on.click={@entries = menu_entries(shift.my_kitchen else return)}
        >
          "My kitchen"
        </button>
      </div>
      <div class="dishes">
        for dish in Dish.all {
          // allow(old-index): the dishes never move.
          <DishFields dish={dish} entries={edit @entries[Int(dish)]}/>
        }
      </div>
      <div>
        <p class="muted">"Saving different figures starts match {shift.number} again with them."</p>
        <UndoNote/>
      </div>
      if @was_behind {
        <p class="warning" role="alert">
          "Nothing was saved, because another tab had changed the shift. This one has now caught up, so you can save again."
        </p>
      }
      <footer>
        <button type="button" on.click={on.close()}>"Cancel"</button>
        <button class="primary">"Save"</button>
      </footer>
    </form>
  </dialog.AlertDialog>
}

view DishFields(dish: Dish, edit entries: List<Text>) {
  <fieldset class="dish-{dish.name}">
    <legend>{dish.title}</legend>
    for field in Field.all {
      is_refused = is_wrong(@entries, field)
      is_money = field is :cost | :price
      <label>
        {field.title}
        <span class="input">
          if is_money { <span>{field.unit}</span> }
          <input
            inputmode={if is_money { "decimal" } else { "numeric" }}
            autocomplete="off"
            aria-label="{dish.title}: {field.title}"
            aria-invalid={is_refused}
            aria-describedby={if is_refused { "allowed-{dish.name}-{field.name}" }}
            value={edit @entries[Int(field)]}
          />
          if not is_money { <span>{field.unit}</span> }
        </span>
        if is_refused {
          <small class="field-error" id="allowed-{dish.name}-{field.name}">{field.allowed}</small>
        }
      </label>
    }
  </fieldset>
}
