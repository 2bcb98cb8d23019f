// Which pairs the jobs try together, and what each job alone contributes.
import json { Json }
import ./space { Cell, Minutes, Pair, Row, Space }

pub data Job {
  key id: Int,
  cells: Row,
  // The time that someone entered, which takes the place of the estimate.
  timed_minutes: Minutes? = none,
  // A pinned job has to run for some other reason, so it's never offered for removal.
  is_pinned: Bool = false,
}

Job is Json

// This is what "covers" means in every claim: the row is valid, and has both of the pair's values.
pub fn Job.covers(self, space: Space, pair: Pair) -> Bool {
  claim result
    == (space.is_valid(@cells) and @cells.has(:chosen(pair.low)) and @cells.has(:chosen(pair.high)))

  pair.is_in(@cells) and space.is_valid(@cells)
}

// The pairs that are present in a row, whether or not it's valid.
pub fn pairs_in(row: [Cell]) -> Set<Pair> {
  claim every pair: Pair { result.has(pair) == pair.is_in(row) }

  var pairs = Set<Pair>()
  for i, first in row {
    invariant every pair: Pair {
      pairs.has(pair) == (pair.is_in(row) and row[..i].has(:chosen(pair.low)))
    }

    :chosen(low) = first else continue
    spec earlier = pairs
    for j, second in row {
      invariant every pair: Pair {
        pairs.has(pair)
          == (earlier.has(pair) or (pair.low == low and row[..j].has(:chosen(pair.high))))
      }

      if second is :chosen(high) and low < high { pairs.add(Pair { low, high }) }
    }
  }

  pairs
}

// Maps each covered pair to the number of jobs that cover it. A Map has each key once, so its size
// is the number of distinct pairs that are covered.
pub fn tally(space: Space, jobs: [Job]) -> Map<Pair, Int> {
  claim every pair: Pair {
    result.has(pair) == any job in jobs { job.covers(space, pair) }
  }

  claim every pair, count in result { count == jobs.count(job => job.covers(space, pair)) }

  // However the rows were typed, a forbidden pair never counts as covered.
  claim every ban in space.bans { not result.has(ban.pair) }

  var counts = Map<Pair, Int>()
  for at, job in jobs {
    invariant every pair: Pair {
      (counts.get(pair) else 0) == jobs[..at].count(done => done.covers(space, pair))
    }

    if space.is_valid(job.cells) { count_once_more(edit counts, pairs_in(job.cells)) }
  }

  counts
}

fn count_once_more(edit counts: Map<Pair, Int>, pairs: Set<Pair>) {
  claim every pair: Pair {
    counts.get(pair)
      == if pairs.has(pair) {
        some(((old counts).get(pair) else 0) + 1)
      } else {
        (old counts).get(pair)
      }
  }

  for pair in pairs { counts.get_or_insert(pair, 0) += 1 }
}

// The pairs that this job covers and no other does. `counts` is the tally of all the jobs.
pub fn sole_pairs(space: Space, counts: Map<Pair, Int>, job: Job) -> Set<Pair> {
  claim every pair: Pair {
    result.has(pair) == (job.covers(space, pair) and counts.get(pair) == 1)
  }

  if not space.is_valid(job.cells) { return Set() }
  pairs_in(job.cells).filter(pair => counts.get(pair) == 1)
}
