// A field for a number of minutes, which says what it takes when it refuses an entry.
import editing { Draft }
import widgets/toasts
import ../rules/space { Minutes }
import ./undo_keys { takes_back_typing }

// What a field is showing. An entry that was refused stays, so that it can be corrected.
type Showing = plan | typing | refused

// A blank entry sets none, unless the minutes are required.
pub view MinutesInput(
  label: Str,
  minutes: Minutes?,
  is_required: Bool = false,
  on.set: Minutes?,
  ...input,
) {
  // A field that's tied to the number itself would answer bad text with just "This isn't valid."
  var draft = Draft.of(minutes)
  var showing = Showing.plan

  fn show_the_plan() {
    @draft.set(minutes)
    @showing = :plan
  }

  task follow_the_plan {
    restart on minutes

    show_the_plan()
  }

  fn submit() {
    if @showing != :typing { return }
    entered = @draft.value()
    if entered is none and (is_required or not @draft.text().is_blank()) {
      toasts.show("{label}: enter whole minutes from 0 to 100,000.", kind: :error)
      @showing = :refused
      return
    }

    // The field shows only what the plan has, and a tab that's behind won't take the entry.
    show_the_plan()
    on.set(entered)
  }

  // A browser reports no change if the text ends up as it began, so Enter and leaving submit it
  // too.
  <input
    aria-label={label}
    inputmode="numeric"
    value={edit @draft}
    on.input={@showing = :typing}
    on.keydown={
      if @showing != :plan and takes_back_typing(event) { show_the_plan() }
      if event.key == "Enter" { submit() }
    }
    on.change={submit()}
    on.blur={
      submit()
      show_the_plan()
    }
    ...
  />
}
