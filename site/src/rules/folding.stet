// Shortens a list of proposed rows. A greedy choice ends with rows that are there for a pair or
// two, and those pairs often fit in other rows, in cells whose values aren't needed.
import ./coverage { pairs_in }
import ./search
import ./space { Pair, Row, Space }
import ./wanted { Wanted }

// Tries to do without each row in turn, beginning with the last.
pub fn folded(space: Space, take rows: List<Row>, untried: Set<Pair>) -> List<Row> {
  proved require every row in rows { space.is_valid(row) }
  claim every row in result { space.is_valid(row) }

  var counts = untried_counts(rows, untried)
  for position in reverse 0..rows.size {
    (shorter, its_counts) = without(space, rows, counts, position) else continue
    if minutes_of(space, shorter) <= minutes_of(space, rows) {
      (rows, counts) = (shorter, its_counts)
    }
  }

  rows
}

fn minutes_of(space: Space, rows: [Row]) -> Int { rows.sum(row => space.estimate(row)) }

// How many of the rows have each untried pair.
type Counts = Map<Pair, Int>

fn untried_counts(rows: [Row], untried: Set<Pair>) -> Counts {
  var counts = Map.of(untried.keys(), pair => (pair, 0))
  for row in rows { recount(edit counts, row, 1) }
  counts
}

fn recount(edit counts: Counts, row: Row, change: Int) {
  for pair in pairs_in(row) {
    if edit counts.get(pair) is some(count) { count += change }
  }
}

// Returns the other rows, changed to take in the pairs that only this one has.
fn without(space: Space, rows: [Row], all_counts: Counts, position: Int) -> (List<Row>, Counts)? {
  proved require every row in rows { space.is_valid(row) }
  claim if result is some((shorter, _)) {
    every row in shorter { space.is_valid(row) }
  }

  var others = rows.list(), counts = copy all_counts
  leaving = others.remove(position)
  recount(edit counts, leaving, -1)
  for pair in pairs_in(leaving) {
    if counts.get(pair) != 0 { continue }
    (host, changed) = try host_for(space, others, counts, pair)
    recount(edit counts, others[host], -1)
    recount(edit counts, changed, 1)
    others[host] = changed
  }

  (others, counts)
}

// Finds a row that can take the pair and keep all that it alone has, and returns it as it would be.
fn host_for(space: Space, rows: [Row], counts: Counts, pair: Pair) -> (Int, Row)? {
  claim if result is some((_, row)) { space.is_valid(row) }

  (low, high) = (try space.column_of(pair.low), try space.column_of(pair.high))
  for host, row in rows {
    if row[low] != :chosen(pair.low) and is_needed(row, counts, low) { continue }
    if row[high] != :chosen(pair.high) and is_needed(row, counts, high) { continue }
    var loosened =
      List.filled_by(row.size, i => if is_needed(row, counts, i) { row[i] } else { :blank })
    loosened[low] = :chosen(pair.low)
    loosened[high] = :chosen(pair.high)
    if search.finish(space, loosened, Wanted(Set())) is :found(changed) { return (host, changed) }
  }

  none
}

// Whether a cell is part of a pair that no other row has.
fn is_needed(row: Row, counts: Counts, column: Int) -> Bool {
  :chosen(id) = row[column] else return false
  row.any(
    cell => cell is :chosen(other)
      and Pair.between(id, other) is some(pair)
      and counts.get(pair) == 1
  )
}
