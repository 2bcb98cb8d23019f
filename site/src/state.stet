// The plan, which is saved in the browser, and all that follows from it.
import storage
import extra/undo
import widgets/toasts
import ./example { example_plan }
import ./rules/coverage { Job }
import ./rules/estimates { Estimator, job_times }
import ./rules/plan { NameProblem, Plan, from_saved }
import ./rules/proposals { propose }
import ./rules/survey { Survey, possible_pairs }

var history = undo.History<Plan>.new(max_steps: 200)

// Once another tab has changed the plan, an Undo here would erase its work.
live store =
  storage.slot("plan", example_plan(), from_text: from_saved, on.outside_change: @history.clear())

pub live current = @store.value
pub live is_unreadable = @store.is_unreadable
pub live space = @current.space
pub live jobs = @current.jobs

// This is the slow part of a survey, and a change to the jobs doesn't repeat it.
live possible = possible_pairs(@space)

pub live surveyed = Survey(@space, @possible, @jobs)
pub live offer = propose(@space, @jobs, @surveyed.untried)
pub live proposals = @offer.proposals
pub live estimator = Estimator(@space, @jobs)

// What each job counts for, in the same order. This is slow in a long plan, so the views share it.
pub live times = job_times(@space, @jobs)
pub live total_minutes = @times.sum()
pub live spare = @current.spare_jobs(@times)

// The numbers that the page shows for the jobs that pass a test.
pub fn numbers_where(is_wanted: fn(Job) -> Bool) -> List<Int> {
  List.filled_by(@jobs.size, i => i + 1).filter(number => is_wanted(@jobs[number - 1]))
}

// A tab that's asleep can miss another's changes, and then whatever is done in it was meant for a
// plan that has gone. If so, this shows the newest plan, tells the person, and returns true.
fn had_to_catch_up() -> Bool {
  shown = copy @store.value
  @store.read_again()
  if @store.value == shown { return false }
  toasts.show("Another tab had changed the plan. Check it, and try again.", kind: :warning)
  true
}

// Every change to the plan goes through here, and is one step of Undo. Returns none, and changes
// nothing, if the page wasn't showing the newest plan.
pub fn change<R: Owned, E>(make_change: pure fn(edit Plan) -> R fails E) -> ignorable R? fails E {
  if had_to_catch_up() { return none }
  before = copy @store.value
  outcome = @store.change(make_change)
  if @store.value != before { @history.record(before) }
  some(outcome)
}

// For a change that may be refused, where there's no form to show the reason in.
pub fn change_or_explain(make_change: pure fn(edit Plan) fails NameProblem) {
  _ = change(make_change) catch problem { toasts.show(problem.message(), kind: :error) }
}

// Returns false if it wasn't replaced.
pub fn replace_plan(next: Plan) -> Bool { change(plan => plan = next) is not none }

pub live can_undo = @history.can_undo()
pub live can_redo = @history.can_redo()

pub fn step_back() {
  if had_to_catch_up() { return }
  var restored = copy @store.value
  if @history.undo(edit restored) { @store.set(restored) }
}

pub fn step_forward() {
  if had_to_catch_up() { return }
  var restored = copy @store.value
  if @history.redo(edit restored) { @store.set(restored) }
}
