// Fills the blank cells of a row so that it's valid, or finds that nothing can.
import ./space { Cell, Pair, Row, Space, Value, ValueId }
import ./wanted { Wanted }

// Forbidden pairs can pose a puzzle as hard as any, so a search gives up after trying this many
// values, and doesn't freeze the page. An ordinary one tries about one for each setting.
pub const max_tries = 500

pub type Outcome = found(Row) | impossible | gave_up

// `full` is valid, and has kept every cell of `row` that wasn't blank.
pub spec fn finishes(space: Space, full: [Cell], row: [Cell]) -> Bool {
  space.is_valid(full)
    and full.size == row.size
    and every i, cell in row { cell == :blank or cell == full[i] }
}

// Each setting has a value that no forbidden pair names, so a search never has to turn back. The
// claims about such a space rule out a search that gives up needlessly.
pub spec fn is_easy(space: Space) -> Bool {
  space.settings.size <= max_tries and every setting in space.settings {
    any value in setting.values {
      every ban in space.bans { ban.pair.low != value.id and ban.pair.high != value.id }
    }
  }
}

// Of the values that fit, it tries first those that make the most wanted pairs.
pub fn finish(space: Space, row: [Cell], wanted: Wanted, tries: Int = max_tries) -> Outcome {
  claim if result is :found(full) { finishes(space, full, row) }
  claim if result == :impossible {
    every full: Row { not finishes(space, full, row) }
  }

  claim if is_easy(space) and tries >= space.settings.size { result != :gave_up }

  if not is_sound(space, row) { return :impossible }
  var tries_left = tries
  match search(space, row, wanted, edit tries_left) {
    :found(full) => :found(full)
    :needs_one_of(_) => :impossible
    :gave_up => :gave_up
  }
}

// Looks for a valid row that has both of the pair's values.
pub fn row_with(space: Space, pair: Pair, wanted: Wanted, tries: Int = max_tries) -> Outcome {
  claim if result is :found(full) { space.is_valid(full) and pair.is_in(full) }
  claim if result == :impossible and space.has_unique_ids() {
    every full: Row { not (space.is_valid(full) and pair.is_in(full)) }
  }

  claim if any ban in space.bans { ban.pair == pair } { result == :impossible }
  claim if is_easy(space) and tries >= space.settings.size { result != :gave_up }

  low_column = space.column_of(pair.low) else return :impossible
  high_column = space.column_of(pair.high) else return :impossible
  if low_column == high_column { return :impossible }
  var row = space.blank_row()
  row[low_column] = :chosen(pair.low)
  row[high_column] = :chosen(pair.high)
  prove every full: Row {
    if space.has_unique_ids() and space.is_valid(full) and pair.is_in(full) {
      finishes(space, full, row)
    }
  }

  finish(space, row, wanted, tries)
}

// The search finishes this row or rules it out, whichever values it's steered to.
pub spec fn settles(space: Space, row: [Cell]) -> Bool {
  every wanted: Wanted {
    if finish(space, row, wanted) returns outcome { outcome != :gave_up }
  }
}

// The search finds a row for each of these pairs, whichever values it's steered to.
pub spec fn finds_each(space: Space, pairs: Set<Pair>) -> Bool {
  every pair in pairs {
    every wanted: Wanted {
      if row_with(space, pair, wanted) returns outcome { outcome is :found(_) }
    }
  }
}

// Nothing is wrong with the row so far, though it may have blanks.
fn is_sound(space: Space, row: [Cell]) -> Bool {
  row.size == space.settings.size
    and (every i, cell in row { cell == :blank or space.settings[i].offers(cell) })
    and not space.bans.any(ban => ban.pair.is_in(row))
}

// A dead end comes with its reason: every valid row has one of these values, and this row bars them
// all.
type Attempt = found(Row) | needs_one_of(Set<ValueId>) | gave_up

spec fn has_one_of(row: [Cell], ids: Set<ValueId>) -> Bool {
  any id in ids { row.has(:chosen(id)) }
}

fn search(space: Space, row: [Cell], wanted: Wanted, edit tries_left: Int) -> Attempt {
  proved require is_sound(space, row)
  claim if result is :found(full) { finishes(space, full, row) }
  claim if result is :needs_one_of(ids) {
    (every id in ids { is_barred(space, row, id) })
      and every full: Row { not space.is_valid(full) or has_one_of(full, ids) }
  }

  claim if is_easy(space) and old tries_left >= row.count(cell => cell == :blank) {
    result is :found(_)
  }

  barred = barred_values(space, row)
  column = tightest_blank(space, row, barred) else return :found(row.list())
  values = space.settings[column].values
  var options = values.filter(value => not barred.has(value.id))
  options.sort_by(value => preference(value, row, wanted))

  var needed = barred.filter(id => values.any(value => value.id == id))
  for at, value in options {
    // A valid row has one of the needed values, or else an option that's still to be tried.
    invariant every full: Row {
      if space.is_valid(full) and not has_one_of(full, needed) {
        any untried in options[at..] { full[column] == :chosen(untried.id) }
      }
    }

    invariant every id in needed { barred.has(id) }
    invariant if is_easy(space) and old tries_left >= row.count(cell => cell == :blank) {
      at == 0 and tries_left == old tries_left
    }

    if tries_left <= 0 { return :gave_up }
    tries_left -= 1
    var next = row.list()
    next[column] = :chosen(value.id)
    attempt = search(space, next, wanted, edit tries_left)
    :needs_one_of(ids) = attempt else return attempt

    // If they were all barred before this cell was filled, its other options would fail in the same
    // way. Trying them would double the work for each flag that has no part in the dead end.
    if ids.all(id => barred.has(id)) { return attempt }
    needed = needed.union(ids.intersection(barred))
  }

  :needs_one_of(needed)
}

spec fn is_barred(space: Space, row: [Cell], id: ValueId) -> Bool {
  any ban in space.bans {
    (ban.pair.low == id and row.has(:chosen(ban.pair.high)))
      or (ban.pair.high == id and row.has(:chosen(ban.pair.low)))
  }
}

// The values that can't coexist with one that's in the row.
pub fn barred_values(space: Space, row: [Cell]) -> Set<ValueId> {
  claim every id: ValueId { result.has(id) == is_barred(space, row, id) }

  var barred = Set<ValueId>()
  for ban in space.bans {
    if row.has(:chosen(ban.pair.low)) { barred.add(ban.pair.high) }
    if row.has(:chosen(ban.pair.high)) { barred.add(ban.pair.low) }
  }

  barred
}

// The blank cell with the fewest values left. Filling that one first meets a dead end soonest.
fn tightest_blank(space: Space, row: [Cell], barred: Set<ValueId>) -> Int? {
  claim if result is some(column) {
    0 <= column < row.size and row[column] == :blank
  } else {
    not row.has(:blank)
  }

  var tightest: Int? = none, fewest = 0
  for column, cell in row {
    if cell != :blank { continue }
    left = space.settings[column].values.count(value => not barred.has(value.id))
    if tightest is none or left < fewest { (tightest, fewest) = (column, left) }
  }

  tightest
}

// A sort key that puts first the value that adds most now, then the one that's most needed later,
// and then the quickest.
fn preference(value: Value, row: [Cell], wanted: Wanted) -> (Int, Int, Int) {
  (-wanted.gain(row, value.id), -wanted.demand_for(value.id), value.extra_minutes)
}
