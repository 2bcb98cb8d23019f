// Shortens a list of proposed rows. A greedy choice ends with rows that are there for a pair or
// two, and those pairs often fit in other rows, in cells whose values aren't needed.
import ./coverage { pairs_in }
import ./search
import ./space { Pair, Row, Space }
import ./wanted { Wanted }

pub spec fn is_in_any(pair: Pair, rows: [Row]) -> Bool {
  any row in rows { pair.is_in(row) }
}

// Tries to do without each row in turn, beginning with the last.
pub fn folded(space: Space, take rows: List<Row>, untried: Set<Pair>) -> List<Row> {
  proved require every row in rows { space.is_valid(row) }
  claim every row in result { space.is_valid(row) }
  claim every pair in untried {
    if is_in_any(pair, old rows) { is_in_any(pair, result) }
  }

  var counts = untried_counts(rows, untried)
  for position in reverse 0..rows.size {
    invariant is_tally(counts, rows) and every pair in untried { counts.has(pair) }

    (shorter, its_counts) = without(space, rows, counts, position) else continue
    if minutes_of(space, shorter) <= minutes_of(space, rows) {
      (rows, counts) = (shorter, its_counts)
    }
  }

  rows
}

fn minutes_of(space: Space, rows: [Row]) -> Int { rows.sum(row => space.formula_time(row)) }

// How many of the rows have each untried pair.
type Counts = Map<Pair, Int>

spec fn is_tally(counts: Counts, rows: [Row]) -> Bool {
  every pair, count in counts { count == rows.count(row => pair.is_in(row)) }
}

fn untried_counts(rows: [Row], untried: Set<Pair>) -> Counts {
  claim is_tally(result, rows) and every pair in untried { result.has(pair) }

  var counts = Map.of(untried.keys(), pair => (pair, 0))
  for at, row in rows {
    invariant is_tally(counts, rows[..at]) and every pair in untried { counts.has(pair) }

    recount(edit counts, row, 1)
  }

  counts
}

fn recount(edit counts: Counts, row: Row, change: Int) {
  claim every pair: Pair { counts.has(pair) == (old counts).has(pair) }
  claim every pair, count in old counts {
    counts.get(pair) == count + if pair.is_in(row) { change } else { 0 }
  }

  pairs = pairs_in(row)
  for pair in pairs {
    invariant every it: Pair { counts.has(it) == (old counts).has(it) }
    invariant every it, count in old counts {
      counts.get(it) == count + if pairs.has(it) and not _rest.has(it) { change } else { 0 }
    }

    if edit counts.get(pair) is some(count) { count += change }
  }
}

// Returns the other rows, changed to take in the pairs that only this one has.
fn without(space: Space, rows: [Row], all_counts: Counts, position: Int) -> (List<Row>, Counts)? {
  proved require every row in rows { space.is_valid(row) }
  proved require is_tally(all_counts, rows)
  claim if result is some((shorter, _)) {
    every row in shorter { space.is_valid(row) }
  }

  claim if result is some((shorter, counts)) {
    is_tally(counts, shorter) and every pair, count in all_counts {
      counts.has(pair) and (count == 0 or is_in_any(pair, shorter))
    }
  }

  var others = rows.list(), counts = copy all_counts
  leaving = others.remove(position)
  recount(edit counts, leaving, -1)
  to_place = pairs_in(leaving)
  for pair in to_place {
    invariant is_tally(counts, others)
    invariant every it, count in all_counts {
      counts.has(it) and (count == 0 or counts.get(it) != 0 or _rest.has(it))
    }

    if counts.get(pair) != 0 { continue }
    (host, changed) = try host_for(space, others, counts, pair)
    recount(edit counts, others[host], -1)
    recount(edit counts, changed, 1)
    others[host] = changed
  }

  (others, counts)
}

// Finds a row that can take the pair and keep all that it alone has, and returns it as it would be.
fn host_for(space: Space, rows: [Row], counts: Counts, pair: Pair) -> (Int, Row)? {
  claim if result is some((_, row)) { space.is_valid(row) }
  claim if result is some((host, row)) {
    0 <= host < rows.size and pair.is_in(row) and every own, count in counts {
      if count == 1 and own.is_in(rows[host]) { own.is_in(row) }
    }
  }

  (low, high) = (try space.column_of(pair.low), try space.column_of(pair.high))
  if low == high { return none }
  for host, row in rows {
    if row[low] != :chosen(pair.low) and is_needed(row, counts, low) { continue }
    if row[high] != :chosen(pair.high) and is_needed(row, counts, high) { continue }
    var loosened =
      List.filled_by(row.size, i => if is_needed(row, counts, i) { row[i] } else { :blank })
    loosened[low] = :chosen(pair.low)
    loosened[high] = :chosen(pair.high)
    if search.finish(space, loosened, Wanted(Set())) is :found(changed) { return (host, changed) }
  }

  none
}

// Whether a cell is part of a pair that no other row has.
fn is_needed(row: Row, counts: Counts, column: Int) -> Bool {
  claim every own, count in counts {
    if count == 1
        and own.is_in(row)
        and (row[column] == :chosen(own.low) or row[column] == :chosen(own.high)) {
      result
    }
  }

  :chosen(id) = row[column] else return false
  row.any(
    cell => cell is :chosen(other)
      and Pair.between(id, other) is some(pair)
      and counts.get(pair) == 1
  )
}
