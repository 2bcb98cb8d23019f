// Adding proposed jobs to a plan, and what that does to its running time and its coverage.
part of plan

// Returns none if there's no budget, and a negative number if the plan is over it.
pub fn Plan.minutes_left(self) -> Int? { @budget.map(budget => budget - @total_minutes()) }

// The proposals that the budget has room for.
pub fn Plan.affordable(self, proposals: [Proposal]) -> List<Proposal> {
  claim result
    == if @budget is some(budget) {
      fitting(proposals, budget - @total_minutes())
    } else {
      proposals.list()
    }

  if @minutes_left() is some(left) { fitting(proposals, left) } else { proposals.list() }
}

// Adds them as jobs, and returns how many it added. Another tab may have changed the plan since
// they were proposed, so one that's no longer valid is left out.
pub fn Plan.accept(edit self, proposals: [Proposal]) -> Int {
  claim @is_result_of_adding(old self, proposals.filter(it => @space.is_valid(it.cells)))
  claim if every it in proposals { @space.is_valid(it.cells) } {
    @is_result_of_adding(old self, proposals)
  }

  claim result == @jobs.size - old @jobs.size

  allowed = proposals.filter(it => @space.is_valid(it.cells))
  for proposal in allowed { @add_job(proposal.cells) }

  allowed.size
}

// It's the earlier plan with a job at the end for each proposal, untimed and not pinned.
pub spec fn Plan.is_result_of_adding(self, earlier: Plan, proposals: [Proposal]) -> Bool {
  @space == earlier.space
    and @budget == earlier.budget
    and @jobs.size == earlier.jobs.size + proposals.size
    and @jobs[..earlier.jobs.size] == earlier.jobs
    and every i, proposal in proposals {
      job = @jobs[earlier.jobs.size + i]
      job == Job { id: job.id, cells: proposal.cells }
    }
}

// Adding any of a plan's proposals adds just the minutes that they show to its total.
pub proof fn proposals_cost_what_they_show(
  before: Plan,
  untried: Set<Pair>,
  taken: [Proposal],
  after: Plan,
) {
  require propose(before.space, before.jobs, untried) returns _
  require every proposal in taken {
    propose(before.space, before.jobs, untried).proposals.has(proposal)
  }

  require after.is_result_of_adding(before, taken)
  claim after.total_minutes() == before.total_minutes() + taken.sum(it => it.minutes)

  spec added = after.jobs[before.jobs.size..]
  prove after.jobs == before.jobs + added
  spec measured = measured_jobs(before.space, before.jobs)
  prove measured_jobs(after.space, after.jobs) == measured
  prove added.map(job => time_of(before.space, measured, job)) == taken.map(it => it.minutes)
}

// "Add what fits" never takes a plan over its budget, and adds nothing to one that's over already.
pub proof fn what_fits_keeps_the_budget(before: Plan, untried: Set<Pair>, after: Plan) {
  spec taken = before.affordable(propose(before.space, before.jobs, untried).proposals)

  require after.is_result_of_adding(before, taken)

  claim if after.budget is some(budget) {
    after.total_minutes() <= budget or after.jobs == before.jobs
  }

  proposals_cost_what_they_show(before, untried, taken, after)
}

// Adding one proposal raises the count of covered pairs by just the gain that it shows.
pub proof fn a_proposal_gains_what_it_shows(before: Plan, proposal: Proposal, after: Plan) {
  spec possible = possible_pairs(before.space)
  spec was = Survey(before.space, possible, before.jobs)
  spec now = Survey(after.space, possible, after.jobs)

  require propose(before.space, before.jobs, was.untried).proposals.has(proposal)
  require after.is_result_of_adding(before, [proposal])

  claim now.covered_count() == was.covered_count() + proposal.gain

  spec gained = was.untried.keys().filter(pair => pair.is_in(proposal.cells))
  prove was.untried.keys().all_distinct(it => it)
  prove gained.all_distinct(it => it)
  prove after.jobs == before.jobs + [after.jobs[before.jobs.size]]
  prove every pair: Pair {
    now.counts.has(pair) == (was.counts.has(pair) or gained.has(pair))
  }

  sizes_add_up(now.counts.keys(), was.counts.keys(), gained)
}

// For a list that's split in two, where no pair is listed twice.
proof fn sizes_add_up(whole: [Pair], first: [Pair], second: [Pair]) {
  require whole.all_distinct(it => it), first.all_distinct(it => it), second.all_distinct(it => it)
  require every pair in first { not second.has(pair) }
  require every pair: Pair { whole.has(pair) == (first.has(pair) or second.has(pair)) }
  claim whole.size == first.size + second.size

  pigeonhole(whole, pair => pair, first + second)
  pigeonhole(first + second, pair => pair, whole)
}
