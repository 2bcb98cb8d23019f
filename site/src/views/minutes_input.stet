// A field for a number of minutes, which says what it takes when it refuses an entry.
import editing { Draft }
import widgets/toasts
import ../rules/space { Minutes }
import ./typing { typing }

// A blank entry sets none, unless the minutes are required.
pub view MinutesInput(
  label: Str,
  minutes: Minutes?,
  is_required: Bool = false,
  on.set: Minutes?,
  ...input,
) {
  // The draft reads a number as the person's language writes it. A field that's tied to the number
  // itself would do that too, but would answer bad text with just "This isn't valid."
  var draft = Draft.of(minutes)

  // The field goes back to what the plan has even after an entry, which a tab that's behind won't
  // take.
  live entry = typing(on.keep: submit(value), on.end: @draft.set(minutes))

  // A draft doesn't follow the plan by itself, so new minutes replace whatever is being typed.
  task follow_the_plan {
    restart on minutes

    @entry.drop()
  }

  fn submit(typed: Str) {
    entered = @draft.value()
    if entered is none and (is_required or not typed.is_blank()) {
      toasts.show("{label}: enter whole minutes from 0 to 100,000.", kind: :error)
      @entry.refuse()
    } else {
      on.set(entered)
    }
  }

  <input
    aria-label={label}
    inputmode="numeric"
    value={edit @draft}
    on.input={@entry.set(@draft.text())}
    on.keydown={@entry.press(event)}
    on.change={@entry.keep()}
    on.blur={@entry.leave()}
    ...
  />
}
