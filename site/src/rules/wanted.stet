// The pairs that no job tries yet. They steer the search and order the suggestions, and have no
// say in what's valid.
import ./space { Cell, Pair, ValueId }

pub type Wanted { pub readonly pairs: Set<Pair>, demand: Map<ValueId, Int> }

pub fn Wanted.new(take pairs: Set<Pair>) -> Wanted {
  claim identical(result.pairs, old pairs)

  var demand = Map<ValueId, Int>()
  for pair in pairs {
    demand.get_or_insert(pair.low, 0) += 1
    demand.get_or_insert(pair.high, 0) += 1
  }

  Wanted { pairs, demand }
}

// How many of the wanted pairs this value would make with the row's values.
pub fn Wanted.gain(self, row: [Cell], id: ValueId) -> Int {
  row.count(
    cell => cell is :chosen(other) and Pair.between(id, other) is some(pair) and @pairs.has(pair)
  )
}

// How many of the wanted pairs this value is in.
pub fn Wanted.demand_for(self, id: ValueId) -> Int { @demand.get(id) else 0 }
