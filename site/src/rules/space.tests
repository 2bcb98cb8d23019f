import ./worlds { pair, row, space_of }

test "a row is valid only with one of each setting's values and no forbidden pair" {
  space = space_of([2, 2, 2], [(11, 32)])
  expect space.is_valid(row([11, 21, 31])) and space.is_valid(row([12, 22, 32]))
  expect not space.is_valid(row([11, 21, 32]))
  expect not space.is_valid(row([11, 0, 31]))
  expect not space.is_valid(row([11, -1, 31]))
  expect not space.is_valid(row([21, 11, 31]))
  expect not space.is_valid(row([11, 21]))
}

test "a mistake makes a row invalid, even while it's unfinished" {
  space = space_of([2, 2, 2], [(11, 32)])
  expect space.status(row([11, 21, 31])) == :valid
  expect space.status(row([11, 0, 31])) == :unfinished
  expect space.status(row([11, 0, 32])) == :invalid
  expect space.status(row([0, -1, 0])) == :invalid
}

test "a row whose cells are swapped or missing is invalid, and not unfinished" {
  space = space_of([2, 2])
  expect [[21, 11], [21, 0]].all(ids => space.status(row(ids)) == :invalid)
  expect space.status(row([11])) == :invalid
}

test "a pair is the same whichever way round it's given" {
  expect Pair.between(21, 11) == Pair.between(11, 21)
  expect Pair.between(11, 11) is none
}

test "pairs join values of different settings" {
  expect space_of([1, 2, 1]).all_pairs()
    == [pair(11, 21), pair(11, 22), pair(11, 31), pair(21, 31), pair(22, 31)]
  expect space_of([3]).all_pairs().is_empty()
}

test "a formula time is the base time and what each chosen value adds" {
  expect space_of([3, 3, 3]).formula_time(row([13, 0, 32])) == 5 + 3 + 2
}
