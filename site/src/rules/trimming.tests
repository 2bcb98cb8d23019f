import ./estimates { job_times }
import ./worlds { World, jobs_of, space_of }

fn kept_ids(space: Space, jobs: [Job]) -> List<Int> {
  trimmed(space, jobs, job_times(space, jobs)).map(job => job.id)
}

test "of two jobs that are the same, only the later one goes" {
  expect kept_ids(space_of([2, 2]), jobs_of([[11, 21], [12, 22], [11, 21]])) == [1, 2]
}

test "of two jobs that are the same, the slower one goes" {
  var jobs = jobs_of([[11, 21], [11, 21]])
  (jobs[0].timed_minutes, jobs[1].timed_minutes) = (60, 7)
  expect kept_ids(space_of([2, 2]), jobs) == [2]
}

test "an untimed job is as slow as its estimate, though that comes from a job that goes" {
  // The second is estimated at 35, between the first and the third.
  var jobs = jobs_of([[11, 21], [11, 21], [11, 21]])
  (jobs[0].timed_minutes, jobs[2].timed_minutes) = (60, 10)
  expect kept_ids(space_of([2, 2]), jobs) == [3]
}

test "a pinned job stays, and makes its twin spare" {
  var jobs = jobs_of([[11, 21], [11, 21]])
  jobs[1].is_pinned = true
  expect kept_ids(space_of([2, 2]), jobs) == [2]
}

test "every job of a full grid is spare by itself, but only half of them go" {
  rows: List<List<Int>> = [
    [11, 21, 31], [11, 21, 32], [11, 22, 31], [11, 22, 32],
    [12, 21, 31], [12, 21, 32], [12, 22, 31], [12, 22, 32],
  ]
  var jobs = jobs_of(rows)
  for i in 0..8 {
    jobs[i].timed_minutes = if i is 0 | 3 | 5 | 6 { 30 } else { 10 }
  }

  expect kept_ids(space_of([2, 2, 2]), jobs) == [2, 3, 5, 8]
}

test "a row that isn't valid stays, and doesn't stand in for one that is" {
  space = space_of([2, 2, 2], [(12, 32)])
  jobs = jobs_of([[11, 21, 31], [11, 21, 0], [11, -1, 31], [12, 21, 32], [0, 21, 31]])
  expect kept_ids(space, jobs) == [1, 2, 3, 4, 5]
}

test "with one setting, no job is called spare" {
  expect kept_ids(space_of([2]), jobs_of([[11], [12]])) == [1, 2]
}

test "by a plain model, trimming loses no pair and leaves no spare job" (world: World) {
  all = world.typed_rows()
  kept = kept_ids(world.space(), world.jobs()).map(id => all[id - 1])
  expect world.pairs_tried_by(kept) == world.pairs_tried_by(all)
  for i, ids in kept {
    if world.allows(ids) {
      expect world.pairs_tried_by(kept[..i] + kept[i + 1..]) != world.pairs_tried_by(all)
    }
  }
}
