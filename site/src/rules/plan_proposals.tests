import ./worlds { TimedWorld, plan_of }

fn Plan.proposed(self) -> List<Proposal> {
  propose(@space, @jobs, Survey(@space, possible_pairs(@space), @jobs).untried).proposals
}

test "what fits is held against the time that's left, and with no budget everything fits" {
  var plan = plan_of(small_settings)
  plan.set_extra_minutes(plan.id_of("macOS"), 10)
  plan.set_timed_minutes(plan.type_job(["Linux", "typo"]), 30)
  expect plan.minutes_left() is none and plan.affordable(plan.proposed()).size == 4

  // The proposals take 5, 5, 15 and 15 minutes.
  (budget, added, total) = each((29, 0, 30), (34, 0, 30), (54, 2, 40), (55, 3, 55), (70, 4, 70))
  plan.budget = Minutes(budget)
  expect plan.minutes_left() == budget - 30
  expect plan.accept(plan.affordable(plan.proposed())) == added
  expect plan.total_minutes() == total
}

test "a proposal isn't added if it has been forbidden or has lost a value since it was made" {
  var plan = plan_of(small_settings)
  proposals = plan.proposed()
  plan.forbid(plan.pair_of("macOS", "FITS"))
  plan.remove_value(plan.id_of("HDF5"))
  expect plan.accept(proposals) == 1
  expect plan.shown() == ["Linux/FITS valid"]
}

test "by a plain model, the running time changes by just what proposals and removals show" (
  timed: TimedWorld,
  budget: u8,
) {
  var space = timed.world.space()
  space.bans = Set.of(space.bans).keys()
  var plan = Plan { space, jobs: timed.jobs(), budget: Minutes(budget), next_id: 10_000 }
  (rows, before) = (timed.world.typed_rows(), plan.total_minutes())
  expect before == plan.jobs.sum(job => job.timed_minutes else timed.estimate(rows[job.id - 1]))

  proposals = plan.proposed()
  expect proposals.all(it => it.minutes == timed.estimate(it.cells.filter_map(Cell.value_id)))
  taken = plan.affordable(proposals)
  _ = plan.accept(taken)
  expect plan.total_minutes() == before + taken.sum(it => it.minutes)
  expect taken.is_empty() or plan.total_minutes() <= budget

  promised = plan.minutes_without(plan.spare_jobs(job_times(plan.space, plan.jobs)))
  plan.remove_spare_jobs()
  expect plan.total_minutes() == promised
}
