// The plan, which is saved in the browser, and all that follows from it.
import storage
import ./example { example_plan }
import ./rules/plan { Plan }
import ./rules/proposals { propose }
import ./rules/survey { Survey, possible_pairs }

live store = storage.slot("plan", example_plan())

pub live current = @store.value
pub live space = @current.space
pub live jobs = @current.jobs

// This is the slow part of a survey, and a change to the jobs doesn't repeat it.
live possible = possible_pairs(@space)

pub live surveyed = Survey(@space, @possible, @jobs)
pub live proposals = propose(@space, @jobs, @surveyed.untried)
pub live total_minutes = @current.total_minutes()

// Every change to the plan goes through here.
pub fn change<R: Owned, E>(make_change: pure fn(edit Plan) -> R fails E) -> R fails E {
  @store.change(make_change)
}
