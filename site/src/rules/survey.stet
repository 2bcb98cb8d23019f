// Sorts the pairs into those that are covered, those that are still untried, and those that no
// valid job could have.
import ./coverage { Job, tally }
import ./search
import ./space { Pair, Row, Space }
import ./wanted { Wanted }

// After this many searches have given up, the rest get only a short one, so the page stays quick.
const patience = 20

// The pairs that some valid row could have. A pair that isn't forbidden may still be impossible,
// as when its two values leave a third setting with nothing. One that the search gives up on is
// kept, so that a hard puzzle can't make the coverage look better than it is.
pub fn possible_pairs(space: Space) -> Set<Pair> {
  claim if space.has_unique_ids() {
    every row: Row {
      every pair: Pair {
        if space.is_valid(row) and pair.is_in(row) { result.has(pair) }
      }
    }
  }

  // A forbidden pair is never asked for, however hard the puzzle.
  claim every ban in space.bans { not result.has(ban.pair) }

  // Where no search gives up, nothing impossible is asked for either.
  claim if search.is_easy(space) {
    every pair in result {
      any row: Row { space.is_valid(row) and pair.is_in(row) }
    }
  }

  nothing = Wanted(Set())
  pairs = space.all_pairs()
  var possible = Set<Pair>(), given_up = 0
  for at, pair in pairs {
    invariant every row: Row {
      every done in pairs[..at] {
        if space.has_unique_ids() and space.is_valid(row) and done.is_in(row) { possible.has(done) }
      }
    }

    tries = if given_up < patience { search.max_tries } else { space.settings.size }
    outcome = search.row_with(space, pair, nothing, tries)
    if outcome == :gave_up { given_up += 1 }
    if outcome != :impossible { possible.add(pair) }
  }

  possible
}

pub type Survey {
  // How many jobs cover each pair that's covered.
  pub readonly counts: Map<Pair, Int>,
  pub readonly untried: Set<Pair>,
}
  // No pair is counted both as covered and as untried.
  claim every pair in @untried { not @counts.has(pair) }

// `possible` is `possible_pairs(space)`, which takes longer and changes less often than the jobs.
pub fn Survey.new(space: Space, possible: Set<Pair>, jobs: [Job]) -> Survey {
  claim every pair: Pair {
    result.counts.has(pair) == any job in jobs { job.covers(space, pair) }
  }

  claim every pair, count in result.counts { count == jobs.count(job => job.covers(space, pair)) }
  claim every pair: Pair {
    result.untried.has(pair) == (possible.has(pair) and not result.counts.has(pair))
  }

  counts = tally(space, jobs)
  untried = possible.filter(pair => not counts.has(pair))
  Survey { counts, untried }
}

pub fn Survey.covered_count(self) -> Int {
  claim result == @counts.keys().size

  @counts.size
}

// The total: each pair that's covered or untried, counted once.
pub fn Survey.possible_count(self) -> Int {
  claim result == @counts.keys().size + @untried.keys().size

  @counts.size + @untried.size
}

// It's rounded down, so that it never says 100 while a pair is untried.
pub fn Survey.percent(self) -> Int {
  claim (result == 100) == (@untried.is_empty() and not @counts.is_empty())
  claim if @possible_count() == 0 {
    result == 0
  } else {
    result * @possible_count() <= 100 * @covered_count() < (result + 1) * @possible_count()
  }

  if @counts.is_empty() { 0 } else { @covered_count() * 100 / @possible_count() }
}

// Of the figures that the page shows: however many distinct pairs valid rows could have, the total
// is at least that many, and at 100% the jobs cover every one of them.
pub proof fn total_hides_no_hole(space: Space, jobs: [Job], pairs: Set<Pair>) {
  require space.has_unique_ids()
  require every pair in pairs {
    any row: Row { space.is_valid(row) and pair.is_in(row) }
  }

  spec survey = Survey(space, possible_pairs(space), jobs)
  claim survey.possible_count() >= pairs.size
  claim if survey.percent() == 100 {
    every pair in pairs {
      any job in jobs { job.covers(space, pair) }
    }
  }

  pigeonhole(pairs.keys(), pair => pair, survey.counts.keys() + survey.untried.keys())
}

// An easy plan's untried pairs meet the condition under which `propose` leaves no hole.
pub proof fn easy_holes_can_be_filled(space: Space, jobs: [Job]) {
  require space.has_unique_ids() and search.is_easy(space)

  spec survey = Survey(space, possible_pairs(space), jobs)
  claim search.finds_each(space, survey.untried)
}

spec fn Survey.is_counted(self, pair: Pair) -> Bool { @counts.has(pair) or @untried.has(pair) }

pub type Standing = covered(jobs: Int) | untried | forbidden | impossible

pub fn Survey.standing(self, space: Space, pair: Pair) -> Standing {
  claim match result {
    :covered(jobs) => @counts.get(pair) == jobs
    :untried => @untried.has(pair)
    :forbidden => not @is_counted(pair) and any ban in space.bans { ban.pair == pair }
    :impossible => not @is_counted(pair) and every ban in space.bans { ban.pair != pair }
  }

  if @counts.get(pair) is some(jobs) { return :covered(jobs) }
  if @untried.has(pair) { return :untried }
  if space.ban_on(pair) is not none { :forbidden } else { :impossible }
}
