import ./worlds { TimedWorld, jobs_of, row, space_of }

// Each job is its values and its entered time. A row's formula time is 5, plus each value's digit.
fn learned_from(jobs: [(List<Int>, Int)], banned: [(Int, Int)] = []) -> Estimator {
  var timed = jobs_of(jobs.map(it => it.0))
  for i, job in jobs { timed[i].timed_minutes = space.Minutes(job.1) }
  Estimator(space_of([9, 9], banned), timed)
}

fn source_ids(estimator: Estimator, ids: [Int]) -> List<Int> {
  estimator.sources(row(ids)).map(job => job.id)
}

test "with no measured job, the estimate is the formula time" {
  for estimator in [
    learned_from([]),
    learned_from([([11, 0], 50), ([11, -1], 50), ([11, 21], 50)], [(11, 21)]),
  ] {
    expect estimator.estimate(row([11, 22])) == 8 and source_ids(estimator, [11, 22]).is_empty()
  }
}

test "an estimate comes from all the jobs that tie for the most shared values, even at none" {
  // These took 10, 21 and 40 minutes more than the formula says.
  estimator = learned_from([([11, 21], 17), ([11, 22], 29), ([12, 22], 49)])
  for (ids, sources, minutes) in [
    ([11, 21], [1].list(), 7 + 10),
    ([11, 23], [1, 2].list(), 9 + 16),
    ([0, 22], [2, 3].list(), 7 + 31),
    ([13, 23], [1, 2, 3].list(), 11 + 24),
    ([-1, 0], [1, 2, 3].list(), 5 + 24),
  ] {
    expect source_ids(estimator, ids) == sources and estimator.estimate(row(ids)) == minutes
  }
}

test "a mean below zero is rounded up too" {
  expect learned_from([([11, 21], 6), ([11, 22], 6)]).estimate(row([11, 29])) == 15 - 1
}

test "an estimate is never less than the smallest of its formula time and its sources' times" {
  // The first took 13 minutes less than the formula says. The second isn't a source of these rows.
  estimator = learned_from([([19, 29], 10), ([15, 25], 1)])
  expect estimator.estimate(row([19, 21])) == 10
  expect learned_from([([19, 29], 10)]).estimate(row([11, 21])) == 7
  expect learned_from([([19, 29], 0)]).estimate(row([11, 21])) == 0
}

test "a time that was entered replaces the estimate" {
  job = jobs_of([[12, 23]])[0]
  expect job_times(space_of([3, 3]), [job]) == [10]
  expect job_times(space_of([3, 3]), [Job { ..job, timed_minutes: 0 }]) == [0]
}

test "by a plain model, each row has the right estimate, from the right jobs" (timed: TimedWorld) {
  estimator = Estimator(timed.world.space(), timed.jobs())
  for ids in timed.world.typed_rows() + timed.world.valid_rows() {
    expect estimator.estimate(row(ids)) == timed.estimate(ids)
    expect source_ids(estimator, ids) == timed.nearest(ids).map(at => at + 1)
  }
}
