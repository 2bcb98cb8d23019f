// The plan, which is saved in the browser, and all that follows from it.
import storage
import ./example { example_plan }
import ./rules/coverage { Job }
import ./rules/plan { Plan }
import ./rules/proposals { propose }
import ./rules/survey { Survey, possible_pairs }

live store = storage.slot("plan", example_plan())

pub live current = @store.value
pub live space = @current.space
pub live jobs = @current.jobs

// This is the slow part of a survey, and a change to the jobs doesn't repeat it.
live possible = possible_pairs(@space)

pub live surveyed = Survey(@space, @possible, @jobs)
pub live proposals = propose(@space, @jobs, @surveyed.untried)
pub live spare = @current.spare_jobs()
pub live total_minutes = @current.total_minutes()

// The numbers that the page shows for the jobs that pass a test.
pub fn numbers_where(is_wanted: fn(Job) -> Bool) -> List<Int> {
  List.filled_by(@jobs.size, i => i + 1).filter(number => is_wanted(@jobs[number - 1]))
}

// Every change to the plan goes through here.
pub fn change<R: Owned, E>(make_change: pure fn(edit Plan) -> R fails E) -> R fails E {
  @store.change(make_change)
}
