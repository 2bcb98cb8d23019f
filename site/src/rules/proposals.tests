import ./space { Value }
import ./survey { Survey, possible_pairs }
import ./worlds { FlaggedWorld, World, grid_plan, jobs_of, pair, row, space_of }

fn proposed_for(space: Space, jobs: [Job]) -> List<Proposal> {
  propose(space, jobs, Survey(space, possible_pairs(space), jobs).untried).proposals
}

test "the missing rows of a grid are proposed, the best value for time first" {
  proposals = proposed_for(space_of([2, 2]), jobs_of([[11, 22], [12, 21]]))
  expect proposals == [
    Proposal { cells: row([11, 21]), gain: 1, minutes: 7 },
    Proposal { cells: row([12, 22]), gain: 1, minutes: 9 },
  ]
}

test "nothing is proposed when only a forbidden pair is left" {
  expect proposed_for(space_of([2, 2], [(12, 22)]), jobs_of([[11, 21], [11, 22], [12, 21]]))
    .is_empty()
}

test "it takes close to the fewest jobs that could do" {
  // The least that could do are 4, 9 and 15, out of 8, 81 and 1,594,323 mixes.
  expect proposed_for(space_of([2, 2, 2]), []).size == 4
  expect proposed_for(space_of([3, 3, 3, 3]), []).size == 9
  expect proposed_for(space_of(List.filled(13, 3)), []).size <= 18
}

test "a proposal that doesn't fit is passed over for a later one that does" {
  proposals = [10, 30, 5, 1].map(minutes => Proposal { cells: [], gain: 1, minutes })
  expect fitting(proposals, 15).map(it => it.minutes) == [10, 5]
  expect fitting(proposals, -3).is_empty()
}

test "by a plain model, proposals are allowed, fill every hole and are all needed" (world: World) {
  proposed =
    proposed_for(world.space(), world.jobs()).map(it => it.cells.filter_map(space.Cell.value_id))
  possible = world.pairs_tried_by(world.valid_rows())
  expect proposed.all(ids => world.valid_rows().has(ids))
  expect world.pairs_tried_by(world.typed_rows() + proposed) == possible
  for i in 0..proposed.size {
    expect world.pairs_tried_by(world.typed_rows() + proposed[..i] + proposed[i + 1..]) != possible
  }
}

test "a huge plan gets its first 200 proposals" {
  var space = space_of([9, 9])
  for n in 0..20 {
    space.settings[0].values.push(Value { id: 100 + n, name: "extra" })
  }

  expect proposed_for(space, []).size == 200
}

test "on/off flags beside some version limits leave the total true, and every hole is filled" {
  // The second processor has only the three old Pythons and the three new NumPys, and none of those
  // go together. So no job can have it, whatever the eleven flags are.
  var banned = List<(Int, Int)>()
  for n in 1..=3 {
    banned.extend([(12, 23 + n), (12, 30 + n), (20 + n, 34), (20 + n, 35), (20 + n, 36)])
  }

  var space = space_of([2, 6, 6].list() + List.filled(11, 2), banned)

  // As in a new plan, no value adds any minutes.
  for edit setting in space.settings {
    for edit value in setting.values { value.extra_minutes = 0 }
  }

  possible = possible_pairs(space)

  // The first processor pairs with 34 values, and Python with NumPy makes 27 pairs. The twelve
  // versions pair with the flags' 22 values, and each two flags make four pairs.
  expected = 34 + 27 + 12 * 22 + 55 * 4
  expect covered_by(proposed_for(space, []), possible) == expected
  expect possible.size == expected
}

test "by a plain model, a plan with many flags has a true total, and proposals for all of it" (
  world: FlaggedWorld,
) {
  set_time_limit(120s)
  (space, possible) = (world.space(), world.possible_pairs())
  expect possible_pairs(space) == possible
  expect covered_by(propose(space, [], possible).proposals, possible) == possible.size
}

test "a puzzle that's too hard leaves its pairs untried, and proposes nothing" {
  // Nine settings have to take different digits, and there are only eight.
  var banned = List<(Int, Int)>()
  for a in 1..=9 {
    for b in a + 1..=9 {
      banned.append(List.filled_by(8, n => (a * 10 + n + 1, b * 10 + n + 1)))
    }
  }

  space = space_of(List.filled(9, 8), banned)
  expect possible_pairs(space).size == 36 * 8 * 7
  expect proposed_for(space, []).is_empty()
}

test "by a plain model, a proposal's gain and minutes are true" (world: World) {
  tried = world.pairs_tried_by(world.typed_rows())
  for proposal in proposed_for(world.space(), world.jobs()) {
    ids = proposal.cells.filter_map(space.Cell.value_id)
    expect proposal.gain == world.pairs_tried_by([ids]).difference(tried).size
    expect proposal.minutes == 5 + ids.sum(id => id % 10)
  }
}

test "the limit is the reason only if pairs were still to be covered when it was reached" {
  for (values, left_over) in [(20, 0), (21, 10)] {
    var plan = grid_plan(1, values)
    id = plan.add_setting("other")
    for n in 0..10 { plan.add_value(id, "v{n}") }
    offer = propose(plan.space, [], possible_pairs(plan.space))
    expect offer.proposals.size == 200 and offer.left_over == left_over
    expect offer.reached_limit == (left_over > 0) and not offer.gave_up
  }
}

test "where the search gives up on some pairs and covers others, just the rest are left over" {
  set_time_limit(120s)

  // Nine settings have to differ, and have nine digits. But 101 rules out the ninth.
  var banned = List.filled_by(9, i => (i * 10 + 19, 101))
  for a in 1..=9 {
    for b in a + 1..=9 {
      banned.append(List.filled_by(9, n => (a * 10 + n + 1, b * 10 + n + 1)))
    }
  }

  space = space_of(List.filled(9, 9) + [2], banned)
  untried = Set.of([pair(11, 22), pair(11, 101), pair(12, 101), pair(13, 102)])
  offer = propose(space, [], untried)
  left = untried.filter(it => not offer.proposals.any(proposal => it.is_in(proposal.cells)))
  expect offer.left_over == left.size and offer.gave_up and not offer.reached_limit
  expect left.has(pair(11, 101)) and left.has(pair(12, 101)) and not left.has(pair(13, 102))
}
