import ./worlds { World, jobs_of, pair, space_of }

test "a pair that two jobs try counts once" {
  counts = tally(space_of([2, 2, 2]), jobs_of([[11, 21, 31], [11, 21, 32]]))
  expect counts.size == 5
  expect counts.get(pair(11, 21)) == 2 and counts.get(pair(21, 32)) == 1
}

test "invalid and unfinished rows earn nothing, even for the pairs in them that are fine" {
  space = space_of([2, 2, 2], [(11, 32)])
  expect tally(space, jobs_of([[11, 21, 32], [12, 22, 0], [12, 21, -1]])).is_empty()
}

test "a job's sole pairs are those that no other valid job has" {
  space = space_of([2, 2, 2])
  jobs = jobs_of([[11, 21, 31], [11, 21, 32], [11, 0, 31]])
  counts = tally(space, jobs)
  expect sole_pairs(space, counts, jobs[0]) == Set.of([pair(11, 31), pair(21, 31)])
  expect sole_pairs(space, counts, jobs[2]).is_empty()
}

test "the tally and the sole pairs agree with a plain model" (world: World) {
  (space, jobs, rows) = (world.space(), world.jobs(), world.typed_rows())
  counts = tally(space, jobs)
  tried = world.pairs_tried_by(rows)
  expect Set.of(counts.keys()) == tried
  for i, job in jobs {
    without = world.pairs_tried_by(rows[..i] + rows[i + 1..])
    expect sole_pairs(space, counts, job) == tried.difference(without)
  }
}
