// The plan, which is saved in the browser, and all that follows from it.
import storage
import extra/undo
import widgets/toasts
import ./example { example_plan }
import ./rules/coverage { Job }
import ./rules/plan { NameProblem, Plan, from_saved }
import ./rules/proposals { propose }
import ./rules/survey { Survey, possible_pairs }

var history = undo.History<Plan>.new(max_steps: 200)

// Once another tab has changed the plan, an Undo here would erase its work.
live store =
  storage.slot("plan", example_plan(), from_text: from_saved, on.outside_change: @history.clear())

pub live current = @store.value
pub live is_unreadable = @store.is_unreadable
pub live space = @current.space
pub live jobs = @current.jobs

// This is the slow part of a survey, and a change to the jobs doesn't repeat it.
live possible = possible_pairs(@space)

pub live surveyed = Survey(@space, @possible, @jobs)
pub live proposals = propose(@space, @jobs, @surveyed.untried)
pub live spare = @current.spare_jobs()
pub live total_minutes = @current.total_minutes()

// The numbers that the page shows for the jobs that pass a test.
pub fn numbers_where(is_wanted: fn(Job) -> Bool) -> List<Int> {
  List.filled_by(@jobs.size, i => i + 1).filter(number => is_wanted(@jobs[number - 1]))
}

// Every change to the plan goes through here, and is one step of Undo.
pub fn change<R: Owned, E>(make_change: pure fn(edit Plan) -> R fails E) -> R fails E {
  @store.read_again()
  before = copy @store.value
  outcome = @store.change(make_change)
  if @store.value != before { @history.record(before) }
  outcome
}

// For a change that may be refused, where there's no form to show the reason in.
pub fn change_or_explain(make_change: pure fn(edit Plan) fails NameProblem) {
  change(make_change) catch problem { toasts.show(problem.message(), kind: :error) }
}

pub fn replace_plan(next: Plan) { change(plan => plan = next) }

pub live can_undo = @history.can_undo()
pub live can_redo = @history.can_redo()

pub fn step_back() {
  var restored = copy @store.value
  if @history.undo(edit restored) { @store.set(restored) }
}

pub fn step_forward() {
  var restored = copy @store.value
  if @history.redo(edit restored) { @store.set(restored) }
}
