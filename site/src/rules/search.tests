import ./worlds { World, pair, row, space_of }

fn nothing() -> Wanted { Wanted(Set()) }

test "a row is finished with the values that make wanted pairs" {
  wanted = Wanted(Set.of([pair(11, 23), pair(23, 32)]))
  expect finish(space_of([2, 3, 2]), row([11, 0, 0]), wanted) == :found(row([11, 23, 32]))
}

test "when nothing is wanted, the quickest values are taken" {
  var space = space_of([2, 2])
  space.settings[1].values.reverse()
  expect finish(space, row([12, 0]), nothing()) == :found(row([12, 21]))
}

test "the search backs out of a wanted value that leads nowhere" {
  space = space_of([1, 2, 2, 2], [(21, 31), (21, 41), (32, 42)])
  wanted = Wanted(Set.of([pair(11, 21)]))
  expect finish(space, row([11, 0, 0, 0]), wanted) == :found(row([11, 22, 31, 41]))
}

test "a pair can be impossible without being forbidden" {
  space = space_of([2, 2, 2], [(11, 21), (22, 31)])
  expect row_with(space, pair(11, 31), nothing()) == :impossible
  expect row_with(space, pair(11, 32), nothing()) == :found(row([11, 22, 32]))
}

test "a row with a mistake can't be finished, and nor can one whose setting has no values" {
  expect finish(space_of([2, 2]), row([-1, 0]), nothing()) == :impossible
  expect finish(space_of([2, 2], [(11, 21)]), row([11, 21]), nothing()) == :impossible
  expect finish(space_of([2, 0]), row([11, 0]), nothing()) == :impossible
}

test "a search that runs out of tries doesn't call the row impossible" {
  expect finish(space_of([2, 2, 2]), row([0, 0, 0]), nothing(), tries: 2) == :gave_up
}

test "a row is found for just the pairs that some valid row has" (world: World) {
  space = world.space()
  possible = world.pairs_tried_by(world.valid_rows())
  for pair in space.all_pairs() {
    outcome = row_with(space, pair, nothing())
    expect if possible.has(pair) { outcome is :found(_) } else { outcome == :impossible }
  }
}
