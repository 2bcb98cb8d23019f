// Ranks the values that could go in one cell, so that those which add coverage come first.
import text_search
import unicode
import ./coverage { Job, sole_pairs }
import ./naming { is_same_name }
import ./search
import ./space { Cell, Pair, Row, Space, Value, ValueId }
import ./survey { Survey }
import ./wanted { Wanted }

pub type Fit =
  // `gain` counts the pairs that the value makes with the rest of the row and that no other job
  // covers, less those that the job would give up with its present value. `reach` counts those that
  // it could still make with the blank cells.
  | fits(gain: Int, reach: Int)
  // It's allowed with each of the row's values, but leaves some blank cell with none.
  | dead_end
  | clashes_with(ValueId)

pub data Suggestion { key value: Value, fit: Fit }

// The pairs that would be untried without this job.
pub fn wanted_from(space: Space, survey: Survey, job: Job) -> Wanted {
  claim every pair: Pair {
    result.pairs.has(pair)
      == (survey.untried.has(pair) or (job.covers(space, pair) and survey.counts.get(pair) == 1))
  }

  Wanted(sole_pairs(space, survey.counts, job).union(survey.untried))
}

// What a suggestion says of the row that it would make is true.
spec fn is_true_of(fit: Fit, space: Space, row: [Cell], id: ValueId) -> Bool {
  is_barred = any ban in space.bans { ban.pair.has(id) and ban.pair.is_in(row) }
  match fit {
    :fits(_, _) => not is_barred
    :dead_end => not is_barred and every full: Row { not search.finishes(space, full, row) }
    :clashes_with(other) => any ban in space.bans {
      Pair.between(id, other) == ban.pair and ban.pair.is_in(row)
    }
  }
}

pub fn suggest(space: Space, wanted: Wanted, job: Job, column: Int) -> List<Suggestion> {
  claim is_permutation(result.map(it => it.value), space.settings[column].values)
  claim every it in result {
    is_true_of(it.fit, space, job.cells.with_item_at(column, :chosen(it.value.id)), it.value.id)
  }

  // The values that fit come first, and of those, the ones with the most gain.
  claim every i in 1..result.size {
    if result[i].fit is :fits(gain, _) {
      result[i - 1].fit is :fits(earlier, _) and earlier >= gain
    }
  }

  var row = copy job.cells
  row[column] = :blank

  // If the rest of the row has a mistake, that isn't the fault of any value here.
  can_finish = search.finish(space, row, wanted) != :impossible
  given_up = if space.is_valid(job.cells) and job.cells[column] is :chosen(id) {
    wanted.gain(row, id)
  } else {
    0
  }

  var suggestions = List<Suggestion>()
  for at, value in space.settings[column].values {
    invariant row.size == job.cells.size
      and every i, cell in job.cells { i == column or row[i] == cell }
    invariant suggestions.map(it => it.value) == space.settings[column].values[..at]
    invariant every it in suggestions {
      is_true_of(it.fit, space, job.cells.with_item_at(column, :chosen(it.value.id)), it.value.id)
    }

    row[column] = :chosen(value.id)
    fit: Fit = if space.clashes(row).first_where(ban => ban.pair.has(value.id)) is some(ban) {
      :clashes_with(if ban.pair.low == value.id { ban.pair.high } else { ban.pair.low })
    } else if can_finish and search.finish(space, row, wanted) == :impossible {
      :dead_end
    } else {
      :fits(wanted.gain(row, value.id) - given_up, reach_of(space, wanted, row, value.id))
    }

    suggestions.push(Suggestion { value, fit })
  }

  suggestions.sorted_by(it => (it.fit.rank(), it.value.extra_minutes))
}

// The whole name comes first, so that "3.1" isn't taken for "3.12". Then come the names that begin
// with the text, so that "2" isn't taken for "1.26". Each group keeps its order.
pub fn matching(suggestions: [Suggestion], typed: Str) -> List<Suggestion> {
  text = unicode.trim(typed)
  suggestions
    .filter(it => text_search.contains(it.value.name, text))
    .sorted_by(it => (not is_same_name(it.value.name, text), not begins_with(it.value.name, text)))
}

fn begins_with(name: Str, text: Str) -> Bool {
  text_search.fold(name).starts_with(text_search.fold(text))
}

fn reach_of(space: Space, wanted: Wanted, row: [Cell], id: ValueId) -> Int {
  barred = search.barred_values(space, row)
  var count = 0
  for column, setting in space.settings {
    if row[column] != :blank { continue }
    partners = setting.values.filter(value => not barred.has(value.id))
    count += wanted.gain(partners.map(value => Cell.chosen(value.id)), id)
  }

  count
}

fn Fit.rank(self) -> (Int, Int, Int) {
  match self {
    :fits(gain, reach) => (0, -gain, -reach)
    :dead_end => (1, 0, 0)
    :clashes_with(_) => (2, 0, 0)
  }
}
