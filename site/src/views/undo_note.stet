import ../shift

// For a form that drops the shift. One with no answers isn't kept, and has nothing to lose.
pub view UndoNote() {
  if shift.has_begun {
    <p>"Undo can bring back your shift at match {shift.number}."</p>
  }
}
