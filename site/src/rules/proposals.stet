// Proposes the jobs that would try the untried pairs. The cheapest such set is too hard to find, so
// this is greedy: it builds a few rows, takes the best one, and goes on with what is left.
import ./coverage { Job, pairs_in }
import ./estimates { Estimator, estimate_for, measured_jobs }
import ./folding { folded, is_in_any }
import ./search
import ./space { Pair, Row, Space }
import ./trimming { trimmed }
import ./wanted { Wanted }

// How many rows are built and compared for each one that's taken.
const rows_compared = 12

// These keep the page quick on a huge plan, or on one whose forbidden pairs make a hard puzzle.
// What's left stays untried, and is counted in the offer.
pub const max_rows = 200
const max_failures = 3

// `gain` is the number of untried pairs that this job would cover if it were the only one added.
pub data Proposal { cells: Row, gain: Int, minutes: Int }

// The proposals, and how many untried pairs they leave. The last two fields say why any are left.
pub data Offer { proposals: List<Proposal>, left_over: Int, reached_limit: Bool, gave_up: Bool }

spec fn are_untried(space: Space, jobs: [Job], pairs: Set<Pair>) -> Bool {
  every pair in pairs {
    every job in jobs { not job.covers(space, pair) }
  }
}

// The rows are chosen by their formula times. Those that cover the most for their estimate come
// first.
pub fn propose(space: Space, jobs: [Job], untried: Set<Pair>) -> Offer {
  claim every proposal in result.proposals { space.is_valid(proposal.cells) }

  // No proposed job has a forbidden pair. This says so without leaning on `is_valid`.
  claim every proposal in result.proposals {
    every ban in space.bans {
      not (proposal.cells.has(:chosen(ban.pair.low)) and proposal.cells.has(:chosen(ban.pair.high)))
    }
  }

  // The figures beside each one are true.
  claim every proposal in result.proposals {
    proposal.minutes == estimate_for(space, measured_jobs(space, jobs), proposal.cells)
      and proposal.gain == untried.keys().count(pair => pair.is_in(proposal.cells))
  }

  // They leave no hole, unless a search gives up or the limit on rows is reached.
  claim if search.finds_each(space, untried) and are_untried(space, jobs, untried) {
    covering_rows(space, untried).rows.size == max_rows or every pair in untried {
      any proposal in result.proposals { pair.is_in(proposal.cells) }
    }
  }

  // Even at that limit, they cover at least as many pairs as it allows rows.
  claim if search.finds_each(space, untried) and are_untried(space, jobs, untried) {
    covered_by(result.proposals, untried) >= min(untried.size, max_rows)
  }

  // Each untried pair is covered by a proposal or counted as left over, and then a reason is given.
  claim result.left_over
    == untried.keys().count(pair => every it in result.proposals { not pair.is_in(it.cells) })
  claim if result.left_over > 0 and are_untried(space, jobs, untried) {
    result.reached_limit or result.gave_up
  }

  // The reason is true.
  claim if result.reached_limit { covering_rows(space, untried).rows.size == max_rows }
  claim if result.gave_up { not search.finds_each(space, untried) }

  covering = covering_rows(space, untried)
  spec first_rows = covering.rows
  rows = without_spares(space, jobs, folded(space, covering.rows, untried))
  estimator = Estimator(space, jobs)
  proposals = rows.map(cells => Proposal {
    cells,
    gain: gain_of(cells, untried),
    minutes: estimator.estimate(cells),
  })

  sorted = proposals.sorted_by(proposal => proposal.minutes * 1000 / max(proposal.gain, 1))
  prove if are_untried(space, jobs, untried) {
    untried.keys().count(pair => is_in_any(pair, first_rows)) <= covered_by(sorted, untried)
  } by {
    prove every pair in untried {
      if is_in_any(pair, first_rows) {
        any proposal in sorted { pair.is_in(proposal.cells) }
      }
    }
  }

  left_over = untried.size - covered_by(sorted, untried)
  Offer {
    proposals: sorted,
    left_over,
    reached_limit: covering.reached_limit,
    gave_up: covering.gave_up,
  }
}

// Goes down the list, and takes each proposal that there is still time for.
pub fn fitting(proposals: [Proposal], minutes_left: Int) -> List<Proposal> {
  claim result.is_empty() or result.sum(proposal => proposal.minutes) <= minutes_left
  claim every proposal: Proposal {
    result.count(it => it == proposal) <= proposals.count(it => it == proposal)
  }

  claim every proposal in result { proposals.has(proposal) }

  // None is left out that there was still time for.
  claim if every proposal in proposals { proposal.minutes >= 0 } {
    every proposal in proposals {
      result.has(proposal) or result.sum(it => it.minutes) + proposal.minutes > minutes_left
    }
  }

  var taken = List<Proposal>(), spent = 0
  for proposal in proposals {
    invariant spent == taken.sum(it => it.minutes) and (taken.is_empty() or spent <= minutes_left)

    if spent + proposal.minutes > minutes_left { continue }
    spent += proposal.minutes
    taken.push(proposal)
  }

  taken
}

// How many of the untried pairs these proposals cover between them.
pub fn covered_by(proposals: [Proposal], untried: Set<Pair>) -> Int {
  claim result
    == untried.keys().count(pair => any proposal in proposals { pair.is_in(proposal.cells) })

  untried.count(pair => proposals.any(proposal => pair.is_in(proposal.cells)))
}

fn gain_of(row: Row, untried: Set<Pair>) -> Int {
  claim result == untried.keys().count(pair => pair.is_in(row))

  pairs = pairs_in(row)
  spec (ours, theirs) =
    (pairs.keys().filter(pair => untried.has(pair)), untried.keys().filter(pair => pair.is_in(row)))
  proof pigeonhole(ours, pair => pair, theirs)
  proof pigeonhole(theirs, pair => pair, ours)
  pairs.count(pair => untried.has(pair))
}

data Covering { rows: List<Row>, reached_limit: Bool, gave_up: Bool }

fn covering_rows(space: Space, untried: Set<Pair>) -> Covering {
  claim every row in result.rows { space.is_valid(row) }
  claim result.reached_limit
    or result.gave_up
    or every pair in untried { is_in_any(pair, result.rows) }
  claim if result.reached_limit { result.rows.size == max_rows }
  claim if search.finds_each(space, untried) {
    not result.gave_up
      and result.rows.size <= untried.keys().count(pair => is_in_any(pair, result.rows))
  }

  var rows = List<Row>(), left = copy untried, failures = 0
  while not left.is_empty() and rows.size < max_rows and failures < max_failures {
    invariant rows.size <= max_rows and every pair in left { untried.has(pair) }
    invariant if failures == 0 {
      every pair in untried { left.has(pair) != is_in_any(pair, rows) }
    }

    invariant if search.finds_each(space, untried) {
      failures == 0 and rows.size <= untried.keys().count(pair => is_in_any(pair, rows))
    }

    wanted = Wanted(copy left)
    seeds = hardest_first(space, wanted).first_items(rows_compared).list()
    prove seeds.size > 0 and every seed in seeds { left.has(seed) }
    if best_row(space, seeds, wanted) is some(row) {
      spec earlier = rows
      left.remove_all(pairs_in(row))
      rows.push(row)
      proof count_grows(untried.keys(), earlier, rows)
    } else {
      // The search gave up on all of these, and they stay untried.
      left.remove_all(Set.of(seeds))
      failures += 1
    }
  }

  reached_limit = rows.size == max_rows and not left.is_empty()
  Covering { rows, reached_limit, gave_up: failures > 0 }
}

// A slow value needs its jobs whatever else happens, so its pairs go first. The quick values' pairs
// are then mostly covered along the way.
fn hardest_first(space: Space, wanted: Wanted) -> List<Pair> {
  claim is_permutation(result, wanted.pairs.keys())

  var weights = Map<Int, Int>()
  for setting in space.settings {
    for value in setting.values {
      weights[value.id] =
        wanted.demand_for(value.id) * (1 + space.base_minutes + value.extra_minutes)
    }
  }

  wanted.pairs.keys().sorted_by(pair => -(weights[pair.low] + weights[pair.high]))
}

// Builds a row round each seed, and returns the one that covers most, or the quickest of those.
fn best_row(space: Space, seeds: [Pair], wanted: Wanted) -> Row? {
  claim if result is some(row) {
    space.is_valid(row) and any seed in seeds { seed.is_in(row) }
  }

  claim if result is none {
    every seed in seeds {
      search.row_with(space, seed, wanted) returns _
        and search.row_with(space, seed, wanted) is not :found(_)
    }
  }

  var rows = List<Row>()
  for seed in seeds {
    if search.row_with(space, seed, wanted) is :found(row) { rows.push(row) }
  }

  rows.min_by(row => (-gain_of(row, wanted.pairs), space.formula_time(row)))
}

// Later rows can make an earlier one spare. It's dropped here, so that the page doesn't propose a
// job and then offer to remove it.
fn without_spares(space: Space, jobs: [Job], rows: [Row]) -> List<Row> {
  claim every row in result { rows.has(row) }
  claim every pair: Pair {
    if (any row in rows { space.is_valid(row) and pair.is_in(row) })
        and every job in jobs { not job.covers(space, pair) } {
      is_in_any(pair, result)
    }
  }

  settled = jobs.map(job => Job { ..job, is_pinned: true })
  all = settled + List.filled_by(rows.size, id => Job { id, cells: rows[id] })
  kept = trimmed(space, all, all.map(job => space.formula_time(job.cells)))
  rows.filter(row => kept.any(job => not job.is_pinned and job.cells == row))
}

// Rows that have all that others have, and one pair more, cover more of a list.
proof fn count_grows(pairs: [Pair], earlier: [Row], rows: [Row]) {
  require every pair in pairs {
    if is_in_any(pair, earlier) { is_in_any(pair, rows) }
  }

  claim if any pair in pairs { is_in_any(pair, rows) and not is_in_any(pair, earlier) } {
    pairs.count(pair => is_in_any(pair, rows)) > pairs.count(pair => is_in_any(pair, earlier))
  }
}
