// Taking the times of a run as the entered times of a plan's jobs.
part of plan

// How long a job with these cells took.
pub data Timing { cells: Row, minutes: Minutes }

// A forbidden pair makes no difference, but a blank or mistyped cell matches nothing.
pub fn Timing.matches(self, job: Job) -> Bool {
  claim result == (@cells == job.cells and every cell in job.cells { cell is :chosen(_) })

  @cells == job.cells and @cells.all(cell => cell is :chosen(_))
}

// `position` is the job's, among the plan's jobs.
pub data TimeChange { position: Int, from: Minutes?, to: Minutes }

// Each job that some timings match gets their mean, rounded up. Returns the times that changed.
pub fn Plan.update_times(edit self, timings: [Timing]) -> List<TimeChange> {
  claim @differs_just_by(old self, result)
  claim every i, job in old @jobs { is_updated(@jobs[i], job, timings) }

  var changes = List<TimeChange>()
  for position in 0..@jobs.size {
    to = mean_for(@jobs[position], timings) else continue
    from = replace(edit @jobs[position].timed_minutes, to)
    if from != to { changes.push(TimeChange { position, from, to }) }
  }

  changes
}

// It's the earlier plan in all but the listed times. Each of those is a real change, and is true.
pub spec fn Plan.differs_just_by(self, earlier: Plan, changes: [TimeChange]) -> Bool {
  @space == earlier.space
    and @budget == earlier.budget
    and @next_id == earlier.next_id
    and @jobs.size == earlier.jobs.size
    and (every i, job in earlier.jobs { @jobs[i] == job or changes.any(it => it.position == i) })
    and every change in changes {
      0 <= change.position < @jobs.size
        and change.from != change.to
        and earlier.jobs[change.position].timed_minutes == change.from
        and @jobs[change.position]
          == Job { ..earlier.jobs[change.position], timed_minutes: change.to }
    }
}

spec fn is_updated(job: Job, earlier: Job, timings: [Timing]) -> Bool {
  matched = timings.filter(timing => timing.matches(earlier))
  if matched.is_empty() { return job == earlier }
  job.timed_minutes is some(minutes)
    and minutes == matched.sum(timing => Int(timing.minutes)).ceil_div(matched.size)
}

fn mean_for(job: Job, timings: [Timing]) -> Minutes? {
  matched = timings.filter(timing => timing.matches(job))
  if matched.is_empty() { return none }
  Minutes(matched.sum(timing => Int(timing.minutes)).ceil_div(matched.size))
}
