// A form's field. Its text is kept only when the form is sent, so all of it counts as typing that
// Ctrl+Z takes back, and leaving the field does nothing.
import ./undo_keys { handle_undo_in_field }

pub view FormInput(edit text: Text, on.take_back, ...input) {
  fn take_back() {
    @text = ""
    on.take_back()
  }

  <input
    autocomplete="off"
    value={edit @text}
    on.keydown={if not @text.is_empty() { handle_undo_in_field(event, () => take_back()) }}
    ...
  />
}
