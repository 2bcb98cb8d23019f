// A field for a name or a reason, which shows what the plan has until someone types in it.
import ./undo_keys { takes_back_typing }

pub view TextInput(text: Str, on.set: Text, ...input) {
  var typed: Text? = none

  fn keep() {
    if @typed.take() is some(entered) { on.set(entered) }
  }

  // A browser reports no change if the text ends up as it began, so Enter and leaving keep it too.
  <input
    value={@typed else text}
    on.input={@typed = value}
    on.keydown={
      if @typed is not none and takes_back_typing(event) { @typed = none }
      if event.key == "Enter" {
        event.prevent_default()  // Otherwise it could go on to answer a question that this opens.
        keep()
      }
    }
    on.change={keep()}
    on.blur={keep()}
    ...
  />
}
