// How long a row should take to run. Its formula time is corrected by how far off the formula was
// for the measured jobs that are most like it.
import ./coverage { Job }
import ./space { Cell, Space }

// The rule, as the claims state it.

pub spec fn measured_jobs(space: Space, jobs: [Job]) -> [Job] {
  jobs.filter(job => job.timed_minutes is not none and space.is_valid(job.cells))
}

// How many values two rows have in common. Blank and mistyped cells share nothing.
spec fn values_shared(row: [Cell], other: [Cell]) -> Int {
  range_list(0, min(row.size, other.size)).count(i => row[i] is :chosen(_) and row[i] == other[i])
}

pub spec fn nearest_jobs(measured: [Job], row: [Cell]) -> [Job] {
  measured.filter(job => every other in measured {
    values_shared(row, other.cells) <= values_shared(row, job.cells)
  })
}

spec fn entered(job: Job) -> Int { job.timed_minutes else 0 }

pub spec fn estimate_for(space: Space, measured: [Job], row: [Cell]) -> Int {
  (formula, nearest) = (space.time_for(row), nearest_jobs(measured, row))
  quickest = nearest.map(job => entered(job)).min() else return formula
  mean = nearest.sum(job => entered(job) - space.time_for(job.cells)).ceil_div(nearest.size)
  max(formula + mean, min(formula, quickest))
}

// What a job counts for in the running time. Whether it's valid makes no difference.
pub spec fn time_of(space: Space, measured: [Job], job: Job) -> Int {
  if job.timed_minutes is some(timed) { timed } else { estimate_for(space, measured, job.cells) }
}

// What each of these jobs counts for, if they're all the jobs that there are.
pub fn job_times(space: Space, jobs: [Job]) -> List<Int> {
  claim result == jobs.map(job => time_of(space, measured_jobs(space, jobs), job))
  claim every minutes in result { minutes >= 0 }

  estimator = Estimator(space, jobs)
  jobs.map(job => if job.timed_minutes is some(timed) {
    Int(timed)
  } else {
    estimator.estimate(job.cells)
  })
}

// What a plan's measured jobs teach, worked out once for all the rows that are to be estimated.
pub type Estimator {
  pub readonly space: Space,
  pub readonly measured: List<Job>,
  // Each measured job's formula time.
  formulas: List<Int>,
}
  claim every job in @measured { job.timed_minutes is not none }
  claim @formulas == @measured.map(job => @space.time_for(job.cells))

pub fn Estimator.new(space: Space, jobs: [Job]) -> Estimator {
  claim result.space == space and result.measured == measured_jobs(space, jobs)

  measured = jobs.filter(job => job.timed_minutes is not none and space.is_valid(job.cells))
  Estimator { space, measured, formulas: measured.map(job => space.formula_time(job.cells)) }
}

// The jobs that a row's estimate comes from.
pub fn Estimator.sources(self, row: [Cell]) -> List<Job> {
  claim result == nearest_jobs(@measured, row)

  @nearest(row).map(at => @measured[at])
}

pub fn Estimator.estimate(self, row: [Cell]) -> Int {
  claim result == estimate_for(@space, @measured, row)

  // However wrong the formula is, a job can't earn time back, or be free if nothing says it is.
  claim result >= 0
  claim if @space.base_minutes > 0 and every job in @measured { job.timed_minutes != 0 } {
    result > 0
  }

  formula = @space.formula_time(row)
  nearest = @nearest(row)
  quickest = nearest.map(at => @entered_at(at)).min() else return formula
  excess = nearest.sum(at => @entered_at(at) - @formulas[at])
  max(formula + excess.ceil_div(nearest.size), min(formula, quickest))
}

fn Estimator.entered_at(self, at: Int) -> Int {
  @measured[at].timed_minutes else panic("a measured job has an entered time")
}

// The positions of the measured jobs that share the most values with a row.
fn Estimator.nearest(self, row: [Cell]) -> List<Int> {
  var nearest = List<Int>(), most = 0
  for at, job in @measured {
    shared = count_shared(row, job.cells)
    if shared > most {
      most = shared
      nearest.clear()
    }

    if shared == most { nearest.push(at) }
  }

  nearest
}

fn count_shared(row: [Cell], other: [Cell]) -> Int {
  claim result == values_shared(row, other)

  var count = 0
  for i in 0..min(row.size, other.size) {
    if row[i] is :chosen(id) and other[i] is :chosen(theirs) and id == theirs { count += 1 }
  }

  count
}
