// A field for a name or a reason.
import ./typing { typing }

pub view TextInput(text: Str, on.set: Text, ...input) {
  live entry = typing(on.keep: on.set(value))

  <input
    value={@entry.text else text}
    on.input={@entry.set(value)}
    on.keydown={
      // Otherwise Enter could go on to answer a question that a new name opens.
      if event.key == "Enter" { event.prevent_default() }
      @entry.press(event)
    }
    on.change={@entry.keep()}
    on.blur={@entry.leave()}
    ...
  />
}
