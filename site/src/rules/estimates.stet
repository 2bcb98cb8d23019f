// How long a row should take to run. Its formula time is corrected by how far off the formula was
// for the measured jobs that are most like it.
import ./coverage { Job }
import ./space { Cell, Space, ValueId }

// The rule, as the claims state it.

pub spec fn measured_jobs(space: Space, jobs: [Job]) -> [Job] {
  jobs.filter(job => job.timed_minutes is not none and space.is_valid(job.cells))
}

// How many values two rows have in common. Blank and mistyped cells share nothing.
spec fn values_shared(row: [Cell], other: [Cell]) -> Int {
  row.count(cell => cell is :chosen(_) and other.has(cell))
}

pub spec fn nearest_jobs(measured: [Job], row: [Cell]) -> [Job] {
  measured.filter(job => every other in measured {
    values_shared(row, other.cells) <= values_shared(row, job.cells)
  })
}

spec fn entered(job: Job) -> Int { job.timed_minutes else 0 }

pub spec fn estimate_for(space: Space, measured: [Job], row: [Cell]) -> Int {
  (formula, nearest) = (space.time_for(row), nearest_jobs(measured, row))
  quickest = nearest.map(job => entered(job)).min() else return formula
  mean = nearest.sum(job => entered(job) - space.time_for(job.cells)).ceil_div(nearest.size)
  max(formula + mean, min(formula, quickest))
}

// What a job counts for in the running time. Whether it's valid makes no difference.
pub spec fn time_of(space: Space, measured: [Job], job: Job) -> Int {
  if job.timed_minutes is some(timed) { timed } else { estimate_for(space, measured, job.cells) }
}

// What each of these jobs counts for, if they're all the jobs that there are.
pub fn job_times(space: Space, jobs: [Job]) -> List<Int> {
  claim result == jobs.map(job => time_of(space, measured_jobs(space, jobs), job))
  claim every minutes in result { minutes >= 0 }

  estimator = Estimator(space, jobs)
  jobs.map(job => if job.timed_minutes is some(timed) {
    Int(timed)
  } else {
    estimator.estimate(job.cells)
  })
}

// What a plan's measured jobs teach, worked out once for all the rows that are to be estimated.
pub type Estimator {
  pub readonly space: Space,
  pub readonly measured: List<Job>,
  // Each measured job's entered time, and how much more that is than its formula time.
  times: List<Int>,
  differences: List<Int>,
  // The positions of the measured jobs that have each value. Comparing each row with each of them
  // instead would make an edit twice as slow, with 1,000 jobs.
  holders: Map<ValueId, Set<Int>>,
}
  claim every job in @measured { job.timed_minutes is not none }
  claim @times == @measured.map(job => entered(job))
  claim @differences == @measured.map(job => entered(job) - @space.time_for(job.cells))
  claim is_index(@holders, @measured)

spec fn holds(holders: Map<ValueId, Set<Int>>, id: ValueId, at: Int) -> Bool {
  holders.get(id) is some(positions) and positions.has(at)
}

spec fn is_index(holders: Map<ValueId, Set<Int>>, jobs: [Job]) -> Bool {
  every id: ValueId {
    every at: Int {
      holds(holders, id, at) == (0 <= at < jobs.size and jobs[at].cells.has(:chosen(id)))
    }
  }
}

pub fn Estimator.new(space: Space, jobs: [Job]) -> Estimator {
  claim result.space == space and result.measured == measured_jobs(space, jobs)

  measured = jobs.filter(job => job.timed_minutes is not none and space.is_valid(job.cells))
  times = measured.map(job => entered_time(job))
  differences = measured.map(job => entered_time(job) - space.formula_time(job.cells))
  Estimator { space, measured, times, differences, holders: holders_in(measured) }
}

// The jobs that a row's estimate comes from.
pub fn Estimator.sources(self, row: [Cell]) -> List<Job> {
  claim result == nearest_jobs(@measured, row)

  @nearest(row).map(at => @measured[at])
}

pub fn Estimator.estimate(self, row: [Cell]) -> Int {
  claim result == estimate_for(@space, @measured, row)

  // However wrong the formula is, a job can't earn time back, or be free if nothing says it is.
  claim result >= 0
  claim if @space.base_minutes > 0 and every job in @measured { job.timed_minutes != 0 } {
    result > 0
  }

  formula = @space.formula_time(row)
  nearest = @nearest(row)
  if nearest.is_empty() { return formula }
  var least = formula, difference = 0
  spec sources = nearest.map(at => @measured[at])
  for done, at in nearest {
    invariant difference == sources[..done].sum(job => entered(job) - @space.time_for(job.cells))
    invariant least <= formula and every job in sources[..done] { least <= entered(job) }
    invariant least == formula or any job in sources[..done] { least == entered(job) }

    least = min(least, @times[at])
    difference += @differences[at]
  }

  max(formula + difference.ceil_div(nearest.size), least)
}

fn entered_time(job: Job) -> Int {
  job.timed_minutes else panic("a measured job has an entered time")
}

// The positions of the measured jobs that share the most values with a row.
fn Estimator.nearest(self, row: [Cell]) -> List<Int> {
  claim every at in result { 0 <= at < @measured.size }
  claim result.map(at => @measured[at]) == nearest_jobs(@measured, row)

  shared = @shared_with(row)
  var nearest = List<Int>(), most = 0
  for at, count in shared {
    invariant every earlier in 0..at { shared[earlier] <= most }
    invariant (at == 0 and most == 0) or any earlier in 0..at { shared[earlier] == most }
    invariant every it in nearest { 0 <= it < at }
    invariant nearest.map(it => @measured[it])
      == @measured[..at].filter(job => values_shared(row, job.cells) == most)

    if count > most { (nearest, most) = ([], count) }
    if count == most { nearest.push(at) }
  }

  nearest
}

// How many values each measured job shares with a row.
fn Estimator.shared_with(self, row: [Cell]) -> List<Int> {
  claim result.size == @measured.size
  claim every at, job in @measured { result[at] == values_shared(row, job.cells) }

  var shared = List.filled(@measured.size, 0)
  for column, cell in row {
    invariant every at, job in @measured { shared[at] == values_shared(row[..column], job.cells) }

    if cell is :chosen(id) and @holders.get(id) is some(positions) {
      spec earlier = shared
      for at in positions {
        invariant every it, count in earlier {
          shared[it] == count + if positions.has(it) and not _rest.has(it) { 1 } else { 0 }
        }

        shared[at] += 1
      }
    }
  }

  shared
}

fn holders_in(jobs: [Job]) -> Map<ValueId, Set<Int>> {
  claim is_index(result, jobs)

  var holders = Map<ValueId, Set<Int>>()
  for at, job in jobs {
    invariant is_index(holders, jobs[..at])

    spec earlier = holders
    for column, cell in job.cells {
      invariant every id: ValueId {
        every it: Int {
          holds(holders, id, it)
            == (holds(earlier, id, it) or (it == at and job.cells[..column].has(:chosen(id))))
        }
      }

      if cell is :chosen(id) { holders.get_or_insert(id, Set()).add(at) }
    }
  }

  holders
}
