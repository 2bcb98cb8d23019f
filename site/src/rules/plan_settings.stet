// The changes to a plan's settings, their values and its forbidden pairs.
part of plan

// The pairs grow with the square of the values, and far past this the page would be too slow to
// use.
pub const max_values = 120

pub type NameProblem = blank | taken(Text) | too_many_values

pub fn NameProblem.message(self) -> Text {
  match self {
    :blank => "A name can't be blank."
    :taken(name) => "There's already one called “{name}”."
    :too_many_values => "A plan can have up to {max_values} values in all."
  }
}

spec fn is_fit_name(typed: Str, others: [Text]) -> Bool {
  name = unicode.trim(typed)
  not name.is_empty() and every other in others { not is_same_name(other, name) }
}

// Returns the name without the space round it, if it's fit to stand beside the others.
fn checked_name(typed: Str, others: [Text]) -> Text {
  claim succeeds == is_fit_name(typed, others)
  claim if succeeds { result == unicode.trim(typed) }

  name = unicode.trim(typed)
  if name.is_empty() { fail NameProblem.blank }
  if others.first_where(other => is_same_name(other, name)) is some(other) {
    fail NameProblem.taken(other)
  }

  name
}

// For a plan that comes from a file. Cells are typed by name, so of two values that shared one, the
// second could never be chosen.
pub fn Plan.check_names(self) {
  check_each_name(@space.settings.map(setting => setting.name))
  for setting in @space.settings { check_each_name(setting.values.map(value => value.name)) }
}

fn check_each_name(names: [Text]) {
  for i, name in names { _ = checked_name(name, names[..i]) }
}

// Returns the new setting's id. Every job gets a blank cell for it, and so is unfinished.
pub fn Plan.add_setting(edit self, typed: Str) -> ignorable Int {
  claim succeeds == is_fit_name(typed, (old @space.settings).map(setting => setting.name))
  claim if fails { identical(self, old self) }
  claim @space == Space { ..old @space, settings: @space.settings }
  claim if succeeds {
    @space.settings == old @space.settings + [Setting { id: result, name: unicode.trim(typed) }]
      and differ_only_in_cells(@jobs, old @jobs)
      and every i, job in old @jobs { @jobs[i].cells == job.cells + [Cell.blank] }
  }

  name = checked_name(typed, @space.settings.map(setting => setting.name))
  @space.settings.push(Setting { id: @next_id, name })
  for edit job in @jobs { job.cells.push(:blank) }
  @next_id += 1
  @next_id - 1
}

pub fn Plan.rename_setting(edit self, id: Int, typed: Str) {
  spec rivals = (old @space.settings).filter(setting => setting.id != id)
  claim if is_fit_name(typed, rivals.map(setting => setting.name)) { succeeds }
  claim @jobs == old @jobs and differ_only_in_each_setting(@space, old @space)
  claim every i, setting in old @space.settings {
    is_renamed = succeeds and setting.id == id
    @space.settings[i]
      == if is_renamed { Setting { ..setting, name: unicode.trim(typed) } } else { setting }
  }

  column = @column_for(id) else return
  others = @space.settings.filter(setting => setting.id != id).map(setting => setting.name)
  @space.settings[column].name = checked_name(typed, others)
}

pub fn Plan.remove_setting(edit self, id: Int) {
  claim @space.base_minutes == old @space.base_minutes and differ_only_in_cells(@jobs, old @jobs)
  claim if every setting in old @space.settings { setting.id != id } { identical(self, old self) }
  claim every column, setting in old @space.settings {
    if setting.id == id {
      @space.settings == (old @space.settings).without(column)
        and every i, job in old @jobs { @jobs[i].cells == job.cells.without(column) }
    }
  }

  // Just the forbidden pairs of its values go.
  claim every ban: Ban {
    @space.bans.has(ban) == ((old @space.bans).has(ban) and @space.has_pair(ban.pair))
  }

  column = @column_for(id) else return
  removed = @space.settings.remove(column)
  @space.bans.retain(ban => not removed.values.any(value => ban.pair.has(value.id)))
  for edit job in @jobs { _ = job.cells.remove(column) }

  // No other setting has the values that went, so a ban on one of them is on no pair.
  prove every value in removed.values {
    every setting in @space.settings { not setting.offers(:chosen(value.id)) }
  }
}

pub fn Plan.add_value(edit self, setting_id: Int, typed: Str) {
  claim if fails { identical(self, old self) }
  claim differ_only_in_each_setting(@space, old @space) and keeps_cells(@space, @jobs, old @jobs)
  claim @jobs.size == old @jobs.size
  claim every setting in old @space.settings {
    if setting.id == setting_id {
      succeeds
        == (is_fit_name(typed, setting.values.map(value => value.name))
          and (old @space).value_count() < max_values)
    }
  }

  claim every i, setting in old @space.settings {
    if succeeds and setting.id == setting_id {
      added = Value { id: old @next_id, name: unicode.trim(typed) }
      @space.settings[i] == Setting { ..setting, values: @space.settings[i].values }
        and @space.settings[i].values == setting.values + [added]
    } else {
      @space.settings[i] == setting
    }
  }

  column = @column_for(setting_id) else return
  name = checked_name(typed, @space.settings[column].values.map(value => value.name))
  if @space.value_count() >= max_values { fail NameProblem.too_many_values }

  @space.settings[column].values.push(Value { id: @next_id, name })
  @next_id += 1
  @reread_unknown_cells(column)
}

pub fn Plan.rename_value(edit self, id: ValueId, typed: Str) {
  claim every setting in old @space.settings {
    rivals = setting.values.filter(value => value.id != id).map(value => value.name)
    if setting.offers(:chosen(id)) { succeeds == is_fit_name(typed, rivals) }
  }

  claim if fails { identical(self, old self) }
  claim differ_only_in_each_value(@space, old @space) and keeps_cells(@space, @jobs, old @jobs)
  claim @jobs.size == old @jobs.size
  claim every i, setting in old @space.settings {
    every place, value in setting.values {
      is_renamed = succeeds and value.id == id
      @space.settings[i].values[place]
        == if is_renamed { Value { ..value, name: unicode.trim(typed) } } else { value }
    }
  }

  (column, place) = @place_of(id) else return
  others = @space.settings[column].values.filter(value => value.id != id).map(value => value.name)
  @space.settings[column].values[place].name = checked_name(typed, others)
  @reread_unknown_cells(column)
}

// The jobs that had the value keep its name, and are invalid until they're given another.
pub fn Plan.remove_value(edit self, id: ValueId) {
  claim @space.bans == (old @space.bans).filter(ban => ban.pair.low != id and ban.pair.high != id)
  claim @space.base_minutes == old @space.base_minutes
  claim differ_only_in_values(@space.settings, old @space.settings)
  claim every i, setting in old @space.settings {
    @space.settings[i].values == setting.values.filter(value => value.id != id)
  }

  claim differ_only_in_cells(@jobs, old @jobs)
  claim every i, job in old @jobs {
    every column, cell in job.cells {
      if cell == :chosen(id) {
        any value in old @space.settings[column].values {
          value.id == id and @jobs[i].cells[column] == :unknown(value.name)
        }
      } else {
        @jobs[i].cells[column] == cell
      }
    }
  }

  (column, place) = @place_of(id) else return
  removed = @space.settings[column].values.remove(place)
  @space.bans.retain(ban => not ban.pair.has(id))
  for edit job in @jobs {
    if job.cells[column] == :chosen(id) { job.cells[column] = :unknown(removed.name) }
  }

  prove every i, setting in old @space.settings {
    every other: ValueId {
      other == id or @space.settings[i].offers(:chosen(other)) == setting.offers(:chosen(other))
    }
  }

  prove every ban in @space.bans { @space.has_pair(ban.pair) } by {
    pair_stays(@space, old @space, ban.pair)
  }
}

// Puts a value at another place among its setting's values.
pub fn Plan.move_value(edit self, id: ValueId, new_place: Int) {
  claim @jobs == old @jobs and @space == Space { ..old @space, settings: @space.settings }
  claim differ_only_in_values(@space.settings, old @space.settings)
  claim every i, setting in old @space.settings {
    setting.offers(:chosen(id)) or @space.settings[i] == setting
  }

  // The value lands where it was put, and the others keep their order.
  claim every i, setting in old @space.settings {
    every place, value in setting.values {
      if value.id == id {
        (values, landed) =
          (@space.settings[i].values, max(0, min(new_place, setting.values.size - 1)))
        values.size == setting.values.size
          and values[landed] == value
          and values.without(landed) == setting.values.without(place)
      }
    }
  }

  (column, place) = @place_of(id) else return
  edit values = @space.settings[column].values
  moved = values.remove(place)
  values.insert(new_place.clamp(0, values.size), moved)
  prove every i, setting in old @space.settings {
    every cell: Cell { @space.settings[i].offers(cell) == setting.offers(cell) }
  }
}

pub fn Plan.set_extra_minutes(edit self, id: ValueId, minutes: Minutes) {
  claim @jobs == old @jobs and differ_only_in_each_value(@space, old @space)
  claim every i, setting in old @space.settings {
    every place, value in setting.values {
      @space.settings[i].values[place]
        == if value.id == id { Value { ..value, extra_minutes: minutes } } else { value }
    }
  }

  (column, place) = @place_of(id) else return
  @space.settings[column].values[place].extra_minutes = minutes
}

pub fn Plan.set_base_minutes(edit self, minutes: Minutes) {
  claim @jobs == old @jobs and @space == Space { ..old @space, base_minutes: minutes }

  @space.base_minutes = minutes
}

// Forbids two values of different settings, or changes the reason if they're forbidden already.
pub fn Plan.forbid(edit self, pair: Pair, reason: Str = "") {
  claim @jobs == old @jobs and @space == Space { ..old @space, bans: @space.bans }
  claim if @space.has_pair(pair) { @space.bans.has(Ban { pair, reason: unicode.trim(reason) }) }
  claim every ban: Ban {
    ban.pair == pair or @space.bans.has(ban) == (old @space.bans).has(ban)
  }

  if not @space.has_pair(pair) { return }
  ban = Ban { pair, reason: unicode.trim(reason) }
  if @space.bans.find_where(other => other.pair == pair) is some(position) {
    @space.bans[position] = ban
  } else {
    @space.bans.push(ban)
  }
}

pub fn Plan.allow(edit self, pair: Pair) {
  claim @jobs == old @jobs and @space == Space { ..old @space, bans: @space.bans }
  claim every ban: Ban {
    @space.bans.has(ban) == ((old @space.bans).has(ban) and ban.pair != pair)
  }

  @space.bans.retain(ban => ban.pair != pair)
}

// A value's setting, and its place among that setting's values.
fn Plan.place_of(self, id: ValueId) -> (Int, Int)? {
  column = try @space.column_of(id)
  (column, try @space.settings[column].values.find_where(value => value.id == id))
}

// Text that named no value may name one that has just been added or renamed, or edited into a file.
fn Plan.reread_unknown_cells(edit self, column: Int) {
  claim @space == old @space and @next_id == old @next_id and @budget == old @budget
  claim @jobs.size == old @jobs.size and keeps_cells(@space, @jobs, old @jobs)
  claim every job in @jobs {
    not is_false_typo(@space.settings[column], job.cells[column])
  }

  for edit job in @jobs {
    if job.cells[column] is :unknown(typed)
        and cell_for(@space.settings[column], typed) is :chosen(id) {
      job.cells[column] = :chosen(id)
    }
  }
}

// What follows says what a change leaves alone, for the claims above.

// The same forbidden pairs and base time, and as many settings.
spec fn differ_only_in_each_setting(space: Space, earlier: Space) -> Bool {
  space == Space { ..earlier, settings: space.settings }
    and space.settings.size == earlier.settings.size
}

// The same settings in the same order, with the same names.
spec fn differ_only_in_values(settings: [Setting], earlier: [Setting]) -> Bool {
  settings.size == earlier.size and every i, setting in earlier {
    settings[i] == Setting { ..setting, values: settings[i].values }
  }
}

// Both of those, and each setting has as many values.
spec fn differ_only_in_each_value(space: Space, earlier: Space) -> Bool {
  differ_only_in_each_setting(space, earlier)
    and differ_only_in_values(space.settings, earlier.settings)
    and every i, setting in earlier.settings {
      space.settings[i].values.size == setting.values.size
    }
}

// Each earlier job is in its place, with its time, its pin and its cells. The one exception is that
// text which named no value may have become the value of that name.
pub spec fn keeps_cells(space: Space, jobs: [Job], earlier: [Job]) -> Bool {
  jobs.size >= earlier.size and every i, job in earlier {
    jobs[i] == Job { ..job, cells: jobs[i].cells }
      and job.cells.size <= jobs[i].cells.size
      and job.cells.size <= space.settings.size
      and every column, cell in job.cells {
        still_means(space.settings[column], jobs[i].cells[column], cell)
      }
  }
}

spec fn still_means(setting: Setting, cell: Cell, earlier: Cell) -> Bool {
  cell == earlier
    or (earlier is :unknown(typed) and any value in setting.values {
      cell == :chosen(value.id) and is_same_name(value.name, unicode.trim(typed))
    })
}

// A pair exists for as long as its two values stay in their settings.
proof fn pair_stays(space: Space, earlier: Space, pair: Pair) {
  require earlier.has_pair(pair) and space.settings.size == earlier.settings.size
  require every i, setting in earlier.settings {
    space.settings[i].offers(:chosen(pair.low)) == setting.offers(:chosen(pair.low))
      and space.settings[i].offers(:chosen(pair.high)) == setting.offers(:chosen(pair.high))
  }

  claim space.has_pair(pair)
}
