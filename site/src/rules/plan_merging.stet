// Merging two values of a setting that mean the same thing.
part of plan

// The other value of the same setting that already has the name typed for this one.
pub fn Plan.namesake(self, id: ValueId, typed: Str) -> ValueId? {
  spec name = unicode.trim(typed)
  claim every setting in @space.settings {
    if setting.offers(:chosen(id)) {
      namesakes = setting.values.filter(value => value.id != id and is_same_name(value.name, name))
      if result is some(other) {
        namesakes.any(value => value.id == other)
      } else {
        namesakes.is_empty()
      }
    }
  }

  values = @space.settings[try @space.column_of(id)].values
  values.first_where(value => value.id != id and is_same_name(value.name, unicode.trim(typed)))?.id
}

// `into` takes the place of the value `id`, in the jobs and in the forbidden pairs, and that value
// goes. Nothing changes unless they're two values of one setting.
pub fn Plan.merge_value(edit self, id: ValueId, into: ValueId) {
  spec merges = are_of_one_setting(old @space, id, into)
  claim if not merges { identical(self, old self) }
  claim @budget == old @budget and @space.base_minutes == old @space.base_minutes
  claim differ_only_in_values(@space.settings, old @space.settings)
  claim if merges {
    every i, setting in old @space.settings {
      @space.settings[i].values == setting.values.filter(value => value.id != id)
    }
  }

  // No job, entered time or pin is lost.
  claim differ_only_in_cells(@jobs, old @jobs)
  claim if merges {
    every i, job in old @jobs {
      every column, cell in job.cells {
        @jobs[i].cells[column] == if cell == :chosen(id) { Cell.chosen(into) } else { cell }
      }
    }
  }

  // What was forbidden with either value is forbidden with the one that stays, and nothing more is.
  claim if merges {
    every pair: Pair {
      is_listed(@space.bans, pair)
        == (any ban in old @space.bans { becomes(ban.pair, pair, id, into) })
    }
  }

  column = @space.column_of(id) else return
  if id == into or @space.column_of(into) != column { return }

  @copy_bans(id, into)
  @replace_cells(column, id, into)
  @remove_value(id)
}

// Forbids `into` with each value that `id` is forbidden with.
fn Plan.copy_bans(edit self, id: ValueId, into: ValueId) {
  proved require are_of_one_setting(@space, id, into)
  claim @jobs == old @jobs and @budget == old @budget
  claim @space == Space { ..old @space, bans: @space.bans }
  claim every pair: Pair {
    is_listed(@space.bans, pair)
      == (is_listed(old @space.bans, pair)
        or any ban in old @space.bans { becomes(ban.pair, pair, id, into) })
  }

  bans = copy @space.bans
  for at, ban in bans {
    invariant every pair: Pair {
      is_listed(@space.bans, pair)
        == (is_listed(bans, pair) or any done in bans[..at] { becomes(done.pair, pair, id, into) })
    }

    if not ban.pair.has(id) { continue }
    partner = if ban.pair.low == id { ban.pair.high } else { ban.pair.low }
    pair = Pair.between(into, partner) else panic("a forbidden pair is of two settings")
    proof pair_carries_over(@space, ban.pair, pair, id, into)
    reason = both_reasons(@space.ban_on(pair)?.reason else "", ban.reason)
    @forbid(pair, reason)
    prove is_listed(@space.bans, pair)
  }
}

fn Plan.replace_cells(edit self, column: Int, id: ValueId, into: ValueId) {
  proved require @space.column_of(id) == column and @space.column_of(into) == column
  claim @space == old @space and @budget == old @budget and differ_only_in_cells(@jobs, old @jobs)
  claim every i, job in old @jobs {
    every at, cell in job.cells {
      @jobs[i].cells[at] == if cell == :chosen(id) { Cell.chosen(into) } else { cell }
    }
  }

  for edit job in @jobs {
    if job.cells[column] == :chosen(id) { job.cells[column] = :chosen(into) }
  }
}

// The ids of the jobs that aren't invalid, but that this merge would give a forbidden pair.
pub fn Plan.spoiled_by_merging(self, id: ValueId, into: ValueId) -> Set<Int> {
  var merged = copy self
  merged.merge_value(id, into)
  var spoiled = Set<Int>()
  for i, job in merged.jobs {
    if merged.space.status(job.cells) == :invalid and @space.status(@jobs[i].cells) != :invalid {
      spoiled.add(job.id)
    }
  }

  spoiled
}

fn both_reasons(first: Str, second: Str) -> Text {
  if second.is_empty() or second == first { return first }
  if first.is_empty() { second } else { "{first}; {second}" }
}

spec fn are_of_one_setting(space: Space, a: ValueId, b: ValueId) -> Bool {
  a != b
    and any setting in space.settings { setting.offers(:chosen(a)) and setting.offers(:chosen(b)) }
}

spec fn is_listed(bans: [Ban], pair: Pair) -> Bool { bans.any(ban => ban.pair == pair) }

// Whether `earlier`, with `into` in the place of `id`, has the same two values as `pair`.
spec fn becomes(earlier: Pair, pair: Pair, id: ValueId, into: ValueId) -> Bool {
  a = if earlier.low == id { into } else { earlier.low }
  b = if earlier.high == id { into } else { earlier.high }
  (pair.low == a and pair.high == b) or (pair.low == b and pair.high == a)
}

proof fn pair_carries_over(space: Space, earlier: Pair, pair: Pair, id: ValueId, into: ValueId) {
  require space.has_unique_ids() and are_of_one_setting(space, id, into)
  require space.has_pair(earlier) and becomes(earlier, pair, id, into)
  claim space.has_pair(pair)
}

// A merge loses no forbidden pair, and can't make an invalid or unfinished job earn coverage.
pub proof fn merging_allows_nothing_new(plan: Plan, id: ValueId, into: ValueId, merged: Plan) {
  require after_merging(plan, id, into) == some(merged)
  claim every ban in plan.space.bans {
    any kept in merged.space.bans { kept == ban or becomes(ban.pair, kept.pair, id, into) }
  }

  claim every i, job in plan.jobs {
    if merged.space.is_valid(merged.jobs[i].cells) { plan.space.is_valid(job.cells) }
  }

  if not are_of_one_setting(plan.space, id, into) { return }
  prove every ban in plan.space.bans {
    any kept in merged.space.bans { becomes(ban.pair, kept.pair, id, into) }
  } by {
    a = if ban.pair.low == id { into } else { ban.pair.low }
    b = if ban.pair.high == id { into } else { ban.pair.high }
    prove a != b
    pair = Pair { low: min(a, b), high: max(a, b) }
    prove becomes(ban.pair, pair, id, into)
    prove is_listed(merged.space.bans, pair)
  }

  prove every i, job in plan.jobs {
    if merged.space.is_valid(merged.jobs[i].cells) { plan.space.is_valid(job.cells) }
  } by {
    stays_invalid(merged.space, plan.space, merged.jobs[i].cells, job.cells, id, into)
  }
}

// It's optional so that the claim above is just about the merges that return.
fn after_merging(plan: Plan, id: ValueId, into: ValueId) -> Plan? {
  var merged = plan
  merged.merge_value(id, into)
  merged
}

// A merged row has the blanks and typos that it had, and each forbidden pair in its new form.
proof fn stays_invalid(
  space: Space,
  earlier: Space,
  row: [Cell],
  was: [Cell],
  id: ValueId,
  into: ValueId,
) {
  require earlier.can_hold(was) and row.size == was.size
  require every column, cell in was {
    row[column] == if cell == :chosen(id) { Cell.chosen(into) } else { cell }
  }

  require every ban in earlier.bans {
    any kept in space.bans { becomes(ban.pair, kept.pair, id, into) }
  }

  claim if space.is_valid(row) { earlier.is_valid(was) }
}
