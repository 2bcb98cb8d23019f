// The jobs that a plan can lose together without losing a covered pair.
part of plan

// The jobs that `remove_spare_jobs` would remove. `times` is their `job_times`, which the page has
// already, and which takes a while in a long plan.
pub fn Plan.spare_jobs(self, times: [Int]) -> List<Job> {
  require times.size == @jobs.size
  claim every job in result {
    @jobs.has(job) and not job.is_pinned and @space.is_valid(job.cells)
  }

  // Whatever pair one of them covers, some job that isn't among them covers too.
  claim every job in result {
    every pair: Pair {
      if job.covers(@space, pair) {
        any other in @jobs { not result.has(other) and other.covers(@space, pair) }
      }
    }
  }

  // No more could go: each job that's left, unless it's pinned or not valid, has a pair of its own.
  claim every job in @jobs {
    if @space.settings.size >= 2
        and not job.is_pinned
        and @space.is_valid(job.cells)
        and not result.has(job) {
      any pair: Pair {
        pair.is_in(job.cells) and every other in @jobs {
          other == job or result.has(other) or not other.covers(@space, pair)
        }
      }
    }
  }

  kept = trimmed(@space, @jobs, times)
  @jobs.filter(job => not kept.has(job))
}

// The running time that's left without some of the jobs. It isn't just less by their times, since
// other jobs' estimates may have come from them.
pub fn Plan.minutes_without(self, leaving: [Job]) -> Int {
  spec kept = @jobs.filter(job => not leaving.has(job))
  claim result == kept.sum(job => time_of(@space, measured_jobs(@space, kept), job))

  job_times(@space, @jobs.filter(job => not leaving.has(job))).sum()
}

pub fn Plan.remove_spare_jobs(edit self) {
  spec listed = (old self).spare_jobs(job_times(old @space, old @jobs))
  claim @space == old @space
  claim every pair: Pair {
    (any job in @jobs { job.covers(@space, pair) })
      == (any job in old @jobs { job.covers(@space, pair) })
  }

  // Just the jobs that were listed go.
  claim every job in old @jobs { @jobs.has(job) != listed.has(job) }
  claim @jobs == (old @jobs).filter(job => @jobs.has(job))

  // The running time becomes what the note about them said that it would.
  claim @total_minutes() == (old self).minutes_without(listed)

  spare = @spare_jobs(job_times(@space, @jobs))
  @jobs.retain(job => not spare.has(job))
}
