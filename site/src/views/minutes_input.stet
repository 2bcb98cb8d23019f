// A field for a number of minutes, which says what it takes when it refuses an entry.
import editing { Draft }
import widgets/toasts
import ../rules/space { Minutes }

// A blank entry sets none, unless the minutes are required.
pub view MinutesInput(
  label: Str,
  minutes: Minutes?,
  is_required: Bool = false,
  on.set: Minutes?,
  ...input,
) {
  // A field that's tied to the number itself would answer bad text with just "This isn't valid."
  var draft = Draft.of(minutes)

  task follow_the_plan {
    restart on minutes

    @draft.set(minutes)
  }

  fn submit() {
    entered = @draft.value()
    if entered is none and (is_required or not @draft.text().is_blank()) {
      toasts.show("{label}: enter whole minutes from 0 to 100,000.", kind: :error)
      return
    }

    // The field shows only what the plan has, and a tab that's behind won't take the entry.
    @draft.set(minutes)
    on.set(entered)
  }

  <input
    aria-label={label}
    inputmode="numeric"
    value={edit @draft}
    on.change={submit()}
    on.blur={@draft.set(minutes)}
    ...
  />
}
