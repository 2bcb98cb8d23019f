// Finds the jobs that can be removed together. Two jobs may each be spare and still not both be,
// so every job is judged against those that are left after the earlier removals.
import ./coverage { Job, pairs_in }
import ./space { Pair, Space }

// Returns the jobs that stay. `minutes` has each job's time before any goes. The slowest are
// offered for removal first, and of two that take as long, the later one. A row that isn't valid
// stays, since someone may be in the middle of it.
pub fn trimmed(space: Space, jobs: [Job], minutes: [Int]) -> List<Job> {
  require minutes.size == jobs.size

  // No covered pair is lost.
  claim every pair: Pair {
    (any job in result { job.covers(space, pair) }) == (any job in jobs { job.covers(space, pair) })
  }

  claim every job in result { jobs.has(job) }
  claim every job in jobs {
    if job.is_pinned or not space.is_valid(job.cells) { result.has(job) }
  }

  // Nothing more could go: each other job that stays has a pair of its own.
  claim every job in result {
    if may_go(space, job) { is_needed(space, result, job) }
  }

  var kept = jobs.list()
  candidates = slowest_first(jobs, minutes)
  for at, candidate in candidates {
    // No removal so far has lost a pair.
    invariant every pair: Pair {
      (any job in kept { job.covers(space, pair) }) == (any job in jobs { job.covers(space, pair) })
    }

    invariant every job in candidates[..at] {
      if kept.has(job) and may_go(space, job) { is_needed(space, kept, job) }
    }

    if may_go(space, candidate) and not has_own_pair(space, kept, candidate) {
      kept.retain(job => job != candidate)
    }
  }

  kept
}

fn slowest_first(jobs: [Job], minutes: [Int]) -> List<Job> {
  require minutes.size == jobs.size
  claim every job in jobs { result.has(job) }

  List.filled_by(jobs.size, at => at).sorted_by(at => (-minutes[at], -at)).map(at => jobs[at])
}

// With one setting there are no pairs, and every job would look spare.
pub fn may_go(space: Space, job: Job) -> Bool {
  space.settings.size >= 2 and not job.is_pinned and space.is_valid(job.cells)
}

spec fn is_needed(space: Space, jobs: [Job], job: Job) -> Bool {
  any pair: Pair {
    pair.is_in(job.cells) and every other in jobs { other == job or not other.covers(space, pair) }
  }
}

fn has_own_pair(space: Space, jobs: [Job], job: Job) -> Bool {
  claim result == is_needed(space, jobs, job)

  pairs_in(job.cells).any(pair => not jobs.any(other => other.covers(space, pair) and other != job))
}
