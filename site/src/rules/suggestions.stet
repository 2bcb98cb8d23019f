// Ranks the values that could go in one cell, so that those which add coverage come first.
import ./coverage { Job, sole_pairs }
import ./search
import ./space { Space, Value, ValueId }
import ./survey { Survey }
import ./wanted { Wanted }

pub type Fit =
  // `gain` counts the pairs that the value makes with the rest of the row and that no other job
  // covers. `untried` counts all such pairs that it's in, which is the only guide in an empty row.
  | fits(gain: Int, untried: Int)
  // It's allowed with each of the row's values, but leaves some blank cell with none.
  | dead_end
  | clashes_with(ValueId)

pub data Suggestion { key value: Value, fit: Fit }

// The pairs that would be untried without this job.
pub fn wanted_from(space: Space, survey: Survey, job: Job) -> Wanted {
  Wanted(sole_pairs(space, survey.counts, job).union(survey.untried))
}

pub fn suggest(space: Space, wanted: Wanted, job: Job, column: Int) -> List<Suggestion> {
  var row = copy job.cells
  row[column] = :blank

  // If the rest of the row has a mistake, that isn't the fault of any value here.
  can_finish = search.finish(space, row, wanted) != :impossible
  var suggestions = List<Suggestion>()
  for value in space.settings[column].values.sorted_by(it => search.preference(it, row, wanted)) {
    row[column] = :chosen(value.id)
    fit: Fit = if space.clashes(row).first_where(ban => ban.pair.has(value.id)) is some(ban) {
      :clashes_with(if ban.pair.low == value.id { ban.pair.high } else { ban.pair.low })
    } else if can_finish and search.finish(space, row, wanted) == :impossible {
      :dead_end
    } else {
      :fits(wanted.gain(row, value.id), wanted.demand_for(value.id))
    }

    suggestions.push(Suggestion { value, fit })
  }

  suggestions.sorted_by(suggestion => suggestion.fit.rank())
}

fn Fit.rank(self) -> Int {
  match self {
    :fits(_, _) => 0
    :dead_end => 1
    :clashes_with(_) => 2
  }
}
