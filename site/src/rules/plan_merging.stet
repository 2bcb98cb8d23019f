// Merging two values of a setting that mean the same thing.
part of plan

// The other value of the same setting that already has the name typed for this one.
pub fn Plan.namesake(self, id: ValueId, typed: Str) -> ValueId? {
  spec name = unicode.trim(typed)
  claim every setting in @space.settings {
    if setting.offers(:chosen(id)) {
      namesakes = setting.values.filter(value => value.id != id and is_same_name(value.name, name))
      if result is some(other) {
        namesakes.any(value => value.id == other)
      } else {
        namesakes.is_empty()
      }
    }
  }

  values = @space.settings[try @space.column_of(id)].values
  values.first_where(value => value.id != id and is_same_name(value.name, unicode.trim(typed)))?.id
}

// `into` takes the place of the value `id`, in the jobs and in the forbidden pairs, and that value
// goes. Nothing changes unless they're two values of one setting.
pub fn Plan.merge_value(edit self, id: ValueId, into: ValueId) {
  spec merges = are_of_one_setting(old @space, id, into)
  claim if not merges { identical(self, old self) }
  claim @budget == old @budget and @space.base_minutes == old @space.base_minutes
  claim differ_only_in_values(@space.settings, old @space.settings)
  claim if merges {
    every i, setting in old @space.settings {
      @space.settings[i].values == setting.values.filter(value => value.id != id)
    }
  }

  // No job, entered time or pin is lost.
  claim differ_only_in_cells(@jobs, old @jobs)
  claim if merges {
    every i, job in old @jobs {
      every column, cell in job.cells {
        @jobs[i].cells[column] == if cell == :chosen(id) { Cell.chosen(into) } else { cell }
      }
    }
  }

  // What was forbidden with either value is forbidden with the one that stays, and nothing more is.
  claim if merges {
    every pair: Pair {
      (any ban in @space.bans { ban.pair == pair })
        == (any ban in old @space.bans { becomes(ban.pair, pair, id, into) })
    }
  }

  // So a merge can't make a job that's known not to run earn coverage.
  claim every i, job in old @jobs {
    if @space.is_valid(@jobs[i].cells) { (old @space).is_valid(job.cells) }
  }

  column = @space.column_of(id) else return
  if id == into or @space.column_of(into) != column { return }

  for ban in @space.bans.filter(it => it.pair.has(id)) {
    partner = if ban.pair.low == id { ban.pair.high } else { ban.pair.low }
    pair = Pair.between(into, partner) else panic("a forbidden pair is of two settings")
    reason = both_reasons(@space.ban_on(pair)?.reason else "", ban.reason)
    @forbid(pair, reason)
  }

  for edit job in @jobs {
    if job.cells[column] == :chosen(id) { job.cells[column] = :chosen(into) }
  }

  @remove_value(id)
}

// The ids of the jobs that aren't invalid, but that this merge would give a forbidden pair.
pub fn Plan.spoiled_by_merging(self, id: ValueId, into: ValueId) -> Set<Int> {
  var merged = copy self
  merged.merge_value(id, into)
  var spoiled = Set<Int>()
  for i, job in merged.jobs {
    if merged.space.status(job.cells) == :invalid and @space.status(@jobs[i].cells) != :invalid {
      spoiled.add(job.id)
    }
  }

  spoiled
}

fn both_reasons(first: Str, second: Str) -> Text {
  if second.is_empty() or second == first { return first }
  if first.is_empty() { second } else { "{first}; {second}" }
}

spec fn are_of_one_setting(space: Space, a: ValueId, b: ValueId) -> Bool {
  a != b
    and any setting in space.settings { setting.offers(:chosen(a)) and setting.offers(:chosen(b)) }
}

// Whether `earlier`, with `into` in the place of `id`, has the same two values as `pair`.
spec fn becomes(earlier: Pair, pair: Pair, id: ValueId, into: ValueId) -> Bool {
  a = if earlier.low == id { into } else { earlier.low }
  b = if earlier.high == id { into } else { earlier.high }
  (pair.low == a and pair.high == b) or (pair.low == b and pair.high == a)
}
