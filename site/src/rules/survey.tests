import ./worlds { World, jobs_of, pair, space_of }

fn survey_of(space: Space, jobs: [Job]) -> Survey { Survey(space, possible_pairs(space), jobs) }

test "forbidden and impossible pairs are left out of the total" {
  space = space_of([2, 2, 2], [(11, 21), (22, 31)])
  survey = survey_of(space, jobs_of([[11, 22, 32], [12, 22, 32]]))
  expect survey.standing(space, pair(22, 32)) == :covered(2)
  expect survey.standing(space, pair(12, 21)) == :untried
  expect survey.standing(space, pair(11, 21)) == :forbidden
  expect survey.standing(space, pair(11, 31)) == :impossible
  expect (survey.covered_count(), survey.possible_count(), survey.percent()) == (5, 9, 55)
}

test "with fewer than two settings there is nothing to cover" {
  survey = survey_of(space_of([2]), jobs_of([[11]]))
  expect (survey.covered_count(), survey.possible_count(), survey.percent()) == (0, 0, 0)
}

test "the untried pairs agree with a plain model" (world: World) {
  survey = survey_of(world.space(), world.jobs())
  possible = world.pairs_tried_by(world.valid_rows())
  expect survey.untried == possible.difference(world.pairs_tried_by(world.typed_rows()))
  expect survey.possible_count() == possible.size
}

test "two untried pairs in hundreds keep the percentage below 100" {
  var rows = List<List<Int>>()
  for a in 1..=9 {
    for b in 1..=9 { rows.push([10 + a, 20 + b, 31 + (a + b) % 9]) }
  }

  // The last job keeps its first pair, and gives up its other two.
  rows[80][2] = 32
  survey = survey_of(space_of([9, 9, 9]), jobs_of(rows))
  expect (survey.covered_count(), survey.possible_count(), survey.percent()) == (241, 243, 99)
}
