// Ctrl+Z and Ctrl+Shift+Z are the page's Undo and Redo, except in a field that has typing which
// isn't yet kept. There Ctrl+Z takes that back.
import browser
import widgets/shortcuts
import ../state

type Command = undo | redo

const commands: List<shortcuts.Command<Command>> = [
  shortcuts.Command { id: Command.undo, label: "Undo", keys: "mod+z" },
  shortcuts.Command { id: Command.redo, label: "Redo", keys: "mod+shift+z" },
]

// A Listener would leave these keys to the browser if it knew that they were pressed in a field.
fn command_for(event: KeyEvent) -> Command? {
  var listener = shortcuts.Listener()
  listener.press(KeyEvent { ..event, in_text_field: false }, commands)
}

// For the keys that reach the page's outermost element.
pub fn undo_or_redo(event: KeyEvent) {
  match command_for(event) else return {
    :undo => state.step_back()
    :redo => state.step_forward()
  }
}

// For the keys of a field, while it has typing that isn't yet kept. Neither command goes on to the
// page, so Redo does nothing there.
pub fn handle_undo_in_field(event: KeyEvent, take_back: fn()) {
  command = command_for(event) else return
  event.stop_propagation()
  if command == :undo { take_back() }
}

// A browser has one list of undo steps for all the fields, so by a menu, by Ctrl+Y or from a dialog
// it could put old text in any of them. Only the text to import is left to it.
pub fn stop_browsers_undo(root: HTMLElement) {
  root.on_beforeinput(event => {
    is_in_import = event.target?.as<HTMLTextAreaElement>() is not none
    if event.input_type.starts_with("history") and not is_in_import { event.prevent_default() }
  })
}
