// Renaming a value to the name of another, which asks whether to merge the two.
import widgets/dialog
import widgets/toasts
import ../rules/space { ValueId }
import ../state
import ../words { job_list }
import ./names { setting_name }

pub fn rename_or_merge(id: ValueId, typed: Str) {
  _ = state.change(plan => plan.rename_value(id, typed)) catch problem {
    if state.current.namesake(id, typed) is some(into) {
      ask_to_merge(id, into)
    } else {
      toasts.show(problem.message(), kind: :error)
    }
  }
}

action ask_to_merge(id: ValueId, into: ValueId) {
  skip if running

  asked_about = copy state.current
  names = "“{state.space.name_of(id)}” into “{state.space.name_of(into)}” in {setting_name(id)}"
  is_confirmed = await dialog.confirm(
    "Merge {names}?",
    detail: effect_on_jobs(id, into) + effect_of_bans(id, into),
    accept: "Merge",
    is_destructive: true,
  )
  if not is_confirmed { return }

  // The answer was about the plan as it was. In another, these ids may even be other values'.
  if state.current != asked_about {
    toasts.show("The plan has changed, so nothing was merged. Try again.", kind: :warning)
    return
  }

  if merge(id, into) { toasts.show("Merged {names}.", kind: :success) }
}

// Returns false if the tab was behind. app.stet claims that every merge goes through here.
pub fn merge(id: ValueId, into: ValueId) -> Bool {
  state.change(plan => plan.merge_value(id, into)) is not none
}

fn effect_on_jobs(id: ValueId, into: ValueId) -> Text {
  (leaving, staying) = (state.space.name_of(id), state.space.name_of(into))
  count = state.jobs.count(job => job.cells.has(:chosen(id)))
  if count == 0 { return "No job has “{leaving}”." }
  "{count.with_noun("job has", "jobs have")} “{leaving}”, and will have “{staying}” instead."
}

// The forbidden pairs aren't in sight in Settings, and either value's can make a job invalid.
fn effect_of_bans(id: ValueId, into: ValueId) -> Text {
  var effect = ""
  carried = state.space.bans.count(ban => ban.pair.has(id))
  if carried > 0 {
    pairs = carried.with_noun("forbidden pair", "forbidden pairs")
    effect += " Its {pairs} will carry over to “{state.space.name_of(into)}”."
  }

  spoiled = state.current.spoiled_by_merging(id, into)
  numbers = state.numbers_where(job => spoiled.has(job.id))
  if not numbers.is_empty() {
    effect += " {job_list(numbers)} will then have a forbidden pair, and be invalid."
  }

  effect
}
