// Typing that isn't yet kept. A field that shows part of the plan goes on showing it until someone
// types there, and the plan doesn't change at each key. Enter or leaving keeps the typing, and
// Ctrl+Z takes it back. TextInput, MinutesInput and CellField each say what they add to that.
//
// A form's field shows nothing of the plan, and waits for its form to be sent. That's FormInput.
import ./undo_keys { handle_undo_in_field }

// `on.end` follows once the typing has been kept or dropped.
pub helper typing(on.keep: Text, on.end) {
  pub var text: Text? = none
  var is_refused = false

  pub fn set(typed: Str) { (@text, @is_refused) = (typed, false) }

  pub fn drop() {
    (@text, @is_refused) = (none, false)
    on.end()
  }

  // For `on.keep`. The text stays so that it can be corrected, and isn't offered again until it is.
  pub fn refuse() { @is_refused = true }

  pub fn keep() {
    typed = copy @text else return
    if @is_refused { return }
    on.keep(typed)
    if not @is_refused { drop() }
  }

  // A browser reports no change if the text ends up as it began, so a field can't just wait for
  // one. It passes on its keys, and says when it's left.
  pub fn press(event: KeyEvent) {
    if @text is not none { handle_undo_in_field(event, () => drop()) }
    if event.key == "Enter" { keep() }
  }

  pub fn leave() {
    keep()
    drop()
  }
}
