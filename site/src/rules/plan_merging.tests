import ./worlds { TimedWorld, plan_of, row }

test "a merge gives every job the value that stays, and jobs that become alike all stay" {
  var plan = plan_of(small_settings)
  for texts in [["Linux", "FITS"], ["macOS", "FITS"], ["macOS", ""], ["macOS", "macOS"]] {
    plan.set_timed_minutes(plan.type_job(texts), 7)
  }

  plan.merge_value(plan.id_of("macOS"), plan.id_of("Linux"))
  expect plan.shown()
    == ["Linux/FITS valid", "Linux/FITS valid", "Linux/ unfinished", "Linux/macOS invalid"]
  expect plan.jobs.all(job => job.timed_minutes == 7)
}

test "a value isn't merged into itself, or into another setting's" {
  var plan = plan_of(small_settings)
  plan.merge_value(plan.id_of("Linux"), plan.id_of(each("Linux", "FITS")))
  expect plan == plan_of(small_settings)
}

test "a merged value's forbidden pairs carry over, and one that both values had keeps each reason" {
  (staying, leaving, both) = each(
    ("Slow", "No wheels", "Slow; No wheels"),
    ("", "No wheels", "No wheels"),
    ("Slow", "", "Slow"),
    ("Slow", "Slow", "Slow"),
  )
  var plan = plan_of(small_settings)
  plan.forbid(plan.pair_of("macOS", "FITS"), leaving)
  plan.forbid(plan.pair_of("macOS", "HDF5"), "No runners")
  plan.forbid(plan.pair_of("Linux", "FITS"), staying)
  plan.merge_value(plan.id_of("macOS"), plan.id_of("Linux"))
  expect plan.space.bans == [
    Ban { pair: plan.pair_of("Linux", "FITS"), reason: both },
    Ban { pair: plan.pair_of("Linux", "HDF5"), reason: "No runners" },
  ]
}

test "a merge spoils the jobs that it gives a forbidden pair, unless they're invalid already" {
  var plan = plan_of(small_settings)
  plan.add_setting("Python")
  plan.add_value(7, "3.12")
  plan.forbid(plan.pair_of("macOS", "FITS"))
  plan.forbid(plan.pair_of("Linux", "HDF5"))
  spoiled = [["Linux", "FITS", "3.12"], ["macOS", "HDF5", ""]].map(texts => plan.type_job(texts))
  for texts in [["Linux", "FITS", "typo"], ["macOS", "FITS", "3.12"], ["macOS", "", "3.12"]] {
    plan.type_job(texts)
  }

  expect plan.spoiled_by_merging(plan.id_of("macOS"), plan.id_of("Linux")) == Set.of(spoiled)
}

test "by a plain model, a merge is the same world with one value written for the other" (
  timed: TimedWorld,
) {
  var space = timed.world.space()
  space.bans = Set.of(space.bans).keys()
  before = Plan { space, jobs: timed.jobs(), next_id: 10_000 }
  for setting in before.space.settings {
    for leaving in setting.values {
      for staying in setting.values.filter(value => value != leaving) {
        var plan = copy before
        plan.merge_value(leaving.id, staying.id)
        expect plan.space.settings.flat_map(it => it.values)
          == before.space.settings.flat_map(it => it.values).filter(value => value != leaving)

        rows = timed.world.typed_rows().map(ids => rewritten(ids, leaving.id, staying.id))
        expect plan.jobs == before.jobs.map(job => Job { ..job, cells: row(rows[job.id - 1]) })

        banned = before.space.bans.map(
          ban => rewritten([ban.pair.low, ban.pair.high], leaving.id, staying.id)
        )
        expect plan.space.bans.map(ban => [ban.pair.low, ban.pair.high].list()).sorted()
          == Set.of(banned).keys().sorted()
      }
    }
  }
}

fn rewritten(ids: [Int], from: Int, to: Int) -> List<Int> {
  ids.map(id => if id == from { to } else { id })
}
