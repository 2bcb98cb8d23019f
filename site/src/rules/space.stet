// The space that a test job is chosen from: the settings, their values, and the pairs of values
// that can't coexist. This file says what makes a row valid, and every other rule builds on that.
import json { Json }

// The limit is about ten weeks, which no job comes near, and it keeps sums far from overflowing.
pub type Minutes = Int where 0 <= it <= 100_000, "Enter whole minutes, from 0 to 100,000."

// Ids are unique across all the settings, so an id alone says which value is meant.
pub type ValueId = Int

pub data Value { key id: ValueId, name: Text, extra_minutes: Minutes = 0 }
pub data Setting { key id: Int, name: Text, values: List<Value> = [] }

// Two values. The lower id always comes first, so there is only one way to write a pair.
pub data Pair { low: ValueId, high: ValueId } where low < high

pub data Ban { pair: Pair, reason: Text = "" }

pub data Space { settings: List<Setting> = [], bans: List<Ban> = [], base_minutes: Minutes = 5 }

// Text that names none of a setting's values is kept as it was typed, so that it can be corrected.
pub type Cell = blank | chosen(ValueId) | unknown(Text)

// A row has a cell for each setting, in the same order.
pub type Row = List<Cell>

Value is Json
Setting is Json
Pair is Json
Ban is Json
Space is Json
Cell is Json

// Returns none for a value and itself.
pub fn Pair.between(a: ValueId, b: ValueId) -> Pair? {
  claim if result is some(pair) {
    (pair.low, pair.high) == (a, b) or (pair.low, pair.high) == (b, a)
  } else {
    a == b
  }

  if a == b { return none }
  Pair { low: min(a, b), high: max(a, b) }
}

pub fn Pair.has(self, id: ValueId) -> Bool { @low == id or @high == id }

pub fn Pair.is_in(self, row: [Cell]) -> Bool {
  row.has(Cell.chosen(@low)) and row.has(Cell.chosen(@high))
}

pub fn Cell.value_id(self) -> ValueId? {
  if self is :chosen(id) { id } else { none }
}

pub fn Setting.offers(self, cell: Cell) -> Bool { @values.any(value => cell == :chosen(value.id)) }

// A cell may be blank or mistyped, but can't have chosen a value from somewhere else.
pub fn Setting.can_hold(self, cell: Cell) -> Bool { cell is not :chosen(_) or @offers(cell) }

// No two values share an id, whether they're in one setting or in two.
pub fn Space.has_unique_ids(self) -> Bool {
  every i, setting in @settings {
    every j, other in @settings {
      every a, value in setting.values {
        every b, rival in other.values { value.id != rival.id or (i == j and a == b) }
      }
    }
  }
}

// Whether a row was made for these settings, however finished or allowed it is.
pub fn Space.can_hold(self, row: [Cell]) -> Bool {
  row.size == @settings.size and every i, setting in @settings { setting.can_hold(row[i]) }
}

// The bans that a row breaks.
pub fn Space.clashes(self, row: [Cell]) -> List<Ban> { @bans.filter(ban => ban.pair.is_in(row)) }

// A valid row has one of each setting's own values, and no forbidden pair.
pub fn Space.is_valid(self, row: [Cell]) -> Bool {
  claim result
    == (row.size == @settings.size
      and (every i, setting in @settings {
        any value in setting.values { row[i] == :chosen(value.id) }
      })
      and (every ban in @bans {
        not (row.has(:chosen(ban.pair.low)) and row.has(:chosen(ban.pair.high)))
      }))

  if row.size != @settings.size { return false }
  for i, setting in @settings {
    if not setting.offers(row[i]) { return false }
  }

  not @bans.any(ban => ban.pair.is_in(row))
}

// What a person is told about a row. One that has a mistake is invalid, even if it's unfinished
// too.
pub type Status = valid | unfinished | invalid

pub fn Space.status(self, row: [Cell]) -> Status {
  claim (result == :valid) == @is_valid(row)

  // An unfinished row has a blank, and nothing else wrong with it.
  claim (result == :unfinished)
    == (row.has(:blank)
      and row.size == @settings.size
      and (every i, cell in row { cell == :blank or @settings[i].offers(cell) })
      and (every ban in @bans { not ban.pair.is_in(row) }))

  if @is_valid(row) { return :valid }
  has_typo = row.any(cell => cell is :unknown(_))
  if has_typo or not @can_hold(row) or not @clashes(row).is_empty() { return :invalid }
  :unfinished
}

pub fn Space.value_count(self) -> Int { @settings.sum(setting => setting.values.size) }

pub fn Space.blank_row(self) -> Row { List.filled(@settings.size, Cell.blank) }

// Every pair of values from two different settings, forbidden or not, in the settings' order.
pub fn Space.all_pairs(self) -> List<Pair> {
  claim every row: Row {
    every pair: Pair {
      if @is_valid(row) and pair.is_in(row) { result.has(pair) }
    }
  }

  var pairs = List<Pair>()
  for i, setting in @settings {
    invariant every a in 0..i {
      every b in a + 1..@settings.size { has_pairs_of(pairs, @settings[a], @settings[b]) }
    }

    for j in i + 1..@settings.size { pairs.append(setting.pairs_with(@settings[j])) }
  }

  pairs
}

spec fn has_pairs_of(pairs: [Pair], setting: Setting, other: Setting) -> Bool {
  every value in setting.values {
    every partner in other.values {
      if Pair.between(value.id, partner.id) is some(pair) { pairs.has(pair) }
    }
  }
}

fn Setting.pairs_with(self, other: Setting) -> List<Pair> {
  claim has_pairs_of(result, self, other)

  var pairs = List<Pair>()
  for value in @values {
    for partner in other.values {
      if Pair.between(value.id, partner.id) is some(pair) { pairs.push(pair) }
    }
  }

  pairs
}

// The position of the setting that has this value.
pub fn Space.column_of(self, id: ValueId) -> Int? {
  @settings.find_where(setting => setting.offers(:chosen(id)))
}

pub fn Space.value(self, id: ValueId) -> read Value? {
  @settings[try @column_of(id)].values.first_where(value => value.id == id)
}

// Whether both of a pair's values exist, in different settings.
pub fn Space.has_pair(self, pair: Pair) -> Bool {
  claim if @has_unique_ids() {
    result == any i, first in @settings {
      any j, second in @settings {
        i != j and first.offers(:chosen(pair.low)) and second.offers(:chosen(pair.high))
      }
    }
  }

  @column_of(pair.low) is some(low) and @column_of(pair.high) is some(high) and low != high
}

pub fn Space.ban_on(self, pair: Pair) -> read Ban? { @bans.first_where(ban => ban.pair == pair) }

// A row's formula time: the base time, plus what each of its values adds.
pub spec fn Space.time_for(self, row: [Cell]) -> Int {
  @base_minutes + @settings.sum(setting => setting.time_for(row))
}

spec fn Setting.time_for(self, row: [Cell]) -> Int {
  @values.sum(value => if row.has(:chosen(value.id)) { Int(value.extra_minutes) } else { 0 })
}

pub fn Space.formula_time(self, row: [Cell]) -> Int {
  claim result == @time_for(row) and result >= @base_minutes

  var minutes: Int = @base_minutes
  for setting in @settings {
    for value in setting.values {
      if row.has(:chosen(value.id)) { minutes += value.extra_minutes }
    }
  }

  minutes
}

// A pair's values in the order of their settings.
pub fn Space.in_order(self, pair: Pair) -> (ValueId, ValueId) {
  if (@column_of(pair.low) else 0) <= (@column_of(pair.high) else 0) {
    (pair.low, pair.high)
  } else {
    (pair.high, pair.low)
  }
}

// What a cell shows.
pub fn Space.text_of(self, cell: Cell) -> Text {
  match cell {
    :blank => ""
    :chosen(id) => @name_of(id)
    :unknown(typed) => typed
  }
}

// A plan only names values that it has, but a row that was drawn for an earlier plan may not.
pub fn Space.name_of(self, id: ValueId) -> Text {
  if @value(id) is some(value) { value.name } else { "?" }
}
