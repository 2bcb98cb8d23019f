import ./worlds { pair, row, space_of }

test "two rows with a pair each become one row with both" {
  untried = Set.of([pair(11, 22), pair(32, 42)])
  rows = [row([11, 22, 31, 41]), row([11, 21, 32, 42])].list()
  expect folded(space_of([2, 2, 2, 2]), rows, untried) == [row([11, 22, 32, 42])]
}

test "rows stay apart if together they'd have a forbidden pair" {
  untried = Set.of([pair(11, 22), pair(32, 42)])
  rows = [row([11, 22, 31, 41]), row([11, 21, 32, 42])].list()
  expect folded(space_of([2, 2, 2, 2], [(22, 42)]), rows, untried) == rows
}

test "a cell that isn't needed is changed to make way" {
  untried = Set.of([pair(11, 21), pair(11, 32)])
  rows = [row([11, 21, 31, 41]), row([11, 22, 32, 42])].list()
  expect folded(space_of([2, 2, 2, 2], [(32, 41)]), rows, untried) == [row([11, 21, 32, 42])]
}
