// The changes to a plan's settings, their values and its forbidden pairs.
part of plan

// The pairs grow with the square of the values, and far past this the page would be too slow to
// use.
pub const max_values = 120

pub type NameProblem = blank | taken(Text) | too_many_values

pub fn NameProblem.message(self) -> Text {
  match self {
    :blank => "A name can't be blank."
    :taken(name) => "There's already one called “{name}”."
    :too_many_values => "A plan can have up to {max_values} values in all."
  }
}

// Returns the name without the space round it, if it's fit to stand beside the others.
fn checked_name(typed: Str, others: [Text]) -> Text {
  name = unicode.trim(typed)
  if name.is_empty() { fail NameProblem.blank }
  if others.first_where(other => is_same_name(other, name)) is some(other) {
    fail NameProblem.taken(other)
  }

  name
}

// Returns the new setting's id. Every job gets a blank cell for it, and so is unfinished.
pub fn Plan.add_setting(edit self, typed: Str) -> ignorable Int {
  name = checked_name(typed, @space.settings.map(setting => setting.name))
  @space.settings.push(Setting { id: @next_id, name })
  for edit job in @jobs { job.cells.push(:blank) }
  @next_id += 1
  @next_id - 1
}

pub fn Plan.rename_setting(edit self, id: Int, typed: Str) {
  column = @column_for(id) else return
  others = @space.settings.filter(setting => setting.id != id).map(setting => setting.name)
  @space.settings[column].name = checked_name(typed, others)
}

pub fn Plan.remove_setting(edit self, id: Int) {
  column = @column_for(id) else return
  removed = @space.settings.remove(column)
  @space.bans.retain(ban => not removed.values.any(value => ban.pair.has(value.id)))
  for edit job in @jobs { _ = job.cells.remove(column) }
}

pub fn Plan.add_value(edit self, setting_id: Int, typed: Str) {
  column = @column_for(setting_id) else return
  name = checked_name(typed, @space.settings[column].values.map(value => value.name))
  if @space.value_count() >= max_values { fail NameProblem.too_many_values }

  @space.settings[column].values.push(Value { id: @next_id, name })
  @next_id += 1
  @reread_unknown_cells(column)
}

pub fn Plan.rename_value(edit self, id: ValueId, typed: Str) {
  (column, place) = @place_of(id) else return
  others = @space.settings[column].values.filter(value => value.id != id).map(value => value.name)
  @space.settings[column].values[place].name = checked_name(typed, others)
  @reread_unknown_cells(column)
}

// The jobs that had the value keep its name, and are invalid until they're given another.
pub fn Plan.remove_value(edit self, id: ValueId) {
  (column, place) = @place_of(id) else return
  removed = @space.settings[column].values.remove(place)
  @space.bans.retain(ban => not ban.pair.has(id))
  for edit job in @jobs {
    if job.cells[column] == :chosen(id) { job.cells[column] = :unknown(removed.name) }
  }

  prove every i, setting in old @space.settings {
    every other: ValueId {
      other == id or @space.settings[i].offers(:chosen(other)) == setting.offers(:chosen(other))
    }
  }
}

// Puts a value at another place among its setting's values.
pub fn Plan.move_value(edit self, id: ValueId, new_place: Int) {
  (column, place) = @place_of(id) else return
  edit values = @space.settings[column].values
  moved = values.remove(place)
  values.insert(new_place.clamp(0, values.size), moved)
  prove every i, setting in old @space.settings {
    every cell: Cell { @space.settings[i].offers(cell) == setting.offers(cell) }
  }
}

pub fn Plan.set_extra_minutes(edit self, id: ValueId, minutes: Minutes) {
  (column, place) = @place_of(id) else return
  @space.settings[column].values[place].extra_minutes = minutes
}

pub fn Plan.set_base_minutes(edit self, minutes: Minutes) { @space.base_minutes = minutes }

// Forbids two values of different settings, or changes the reason if they're forbidden already.
pub fn Plan.forbid(edit self, pair: Pair, reason: Str = "") {
  if not @space.has_pair(pair) { return }
  ban = Ban { pair, reason: unicode.trim(reason) }
  if @space.bans.find_where(other => other.pair == pair) is some(position) {
    @space.bans[position] = ban
  } else {
    @space.bans.push(ban)
  }
}

pub fn Plan.allow(edit self, pair: Pair) { @space.bans.retain(ban => ban.pair != pair) }

// A value's setting, and its place among that setting's values.
fn Plan.place_of(self, id: ValueId) -> (Int, Int)? {
  column = try @space.column_of(id)
  (column, try @space.settings[column].values.find_where(value => value.id == id))
}

// Text that named no value may name one that has just been added or renamed.
fn Plan.reread_unknown_cells(edit self, column: Int) {
  for edit job in @jobs {
    if job.cells[column] is :unknown(typed) {
      job.cells[column] = cell_for(@space.settings[column], typed)
    }
  }
}
