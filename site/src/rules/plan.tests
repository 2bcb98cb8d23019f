import ./worlds { TimedWorld, World, plan_of, row }

const small_settings: List<Str> = ["OS Linux macOS", "Format FITS HDF5"]

fn Plan.type_job(edit self, texts: [Str]) -> ignorable Int {
  id = @add_job([])
  for i, text in texts { @type_cell(id, @space.settings[i].id, text) }
  id
}

fn Plan.id_of(self, name: Str) -> Int {
  values = @space.settings.flat_map(setting => setting.values)
  values.first_where(value => value.name == name)?.id else panic("no such value")
}

fn Plan.pair_of(self, a: Str, b: Str) -> Pair {
  Pair.between(@id_of(a), @id_of(b)) else panic("one value")
}

fn Plan.shown(self) -> List<Text> {
  @jobs.map(
    job => "{job.cells.map(cell => @space.text_of(cell)).join("/")} {@space.status(job.cells).name}"
  )
}

test "a cell is read whatever its case, but only as a value of its own setting" {
  var plan = plan_of(small_settings)
  plan.type_job([" linux ", "fits"])
  plan.type_job(["FITS", "Linux"])
  plan.type_job(["macOS", "  "])
  expect plan.shown() == ["Linux/FITS valid", "FITS/Linux invalid", "macOS/ unfinished"]
}

test "a name that's blank or taken is refused" {
  var plan = plan_of(small_settings)
  expect plan.add_setting(" ") fails :blank
  expect plan.add_setting("os") fails :taken("OS")
  expect plan.add_value(1, "LINUX ") fails :taken("Linux")
  expect plan.rename_value(plan.id_of("FITS"), "hdf5") fails :taken("HDF5")
  expect plan == plan_of(small_settings)
  plan.rename_setting(1, "os")
  expect plan.space.settings[0].name == "os"
}

test "a plan takes 120 values, and no more" {
  var plan = plan_of(small_settings)
  for n in 0..116 { plan.add_value(1, "OS {n}") }
  expect plan.add_value(1, "One more") fails :too_many_values
}

test "a new or renamed value mends the cells that had its name" {
  var plan = plan_of(small_settings)
  plan.type_job(["windows", "FITS"])
  plan.type_job(["Linux", "ASDF"])
  plan.add_value(1, "Windows")
  plan.rename_value(plan.id_of("HDF5"), "ASDF")
  expect plan.shown() == ["Windows/FITS valid", "Linux/ASDF valid"]
}

test "removing a value leaves its name in the jobs, and drops its forbidden pairs" {
  var plan = plan_of(small_settings)
  plan.type_job(["Linux", "HDF5"])
  plan.forbid(plan.pair_of("macOS", "HDF5"))
  plan.forbid(plan.pair_of("macOS", "FITS"))
  plan.remove_value(plan.id_of("HDF5"))
  expect plan.shown() == ["Linux/HDF5 invalid"]
  expect plan.space.bans.map(ban => ban.pair) == [plan.pair_of("macOS", "FITS")]
}

test "a merge gives every job the value that stays, and jobs that become alike all stay" {
  var plan = plan_of(small_settings)
  for texts in [["Linux", "FITS"], ["macOS", "FITS"], ["macOS", ""], ["macOS", "macOS"]] {
    plan.set_timed_minutes(plan.type_job(texts), 7)
  }

  plan.merge_value(plan.id_of("macOS"), plan.id_of("Linux"))
  expect plan.shown()
    == ["Linux/FITS valid", "Linux/FITS valid", "Linux/ unfinished", "Linux/macOS invalid"]
  expect plan.jobs.all(job => job.timed_minutes == 7)
}

test "a value isn't merged into itself, or into another setting's" {
  var plan = plan_of(small_settings)
  plan.merge_value(plan.id_of("Linux"), plan.id_of(each("Linux", "FITS")))
  expect plan == plan_of(small_settings)
}

test "a merged value's forbidden pairs carry over, and one that both values had keeps each reason" {
  (staying, leaving, both) = each(
    ("Slow", "No wheels", "Slow; No wheels"),
    ("", "No wheels", "No wheels"),
    ("Slow", "", "Slow"),
    ("Slow", "Slow", "Slow"),
  )
  var plan = plan_of(small_settings)
  plan.forbid(plan.pair_of("macOS", "FITS"), leaving)
  plan.forbid(plan.pair_of("macOS", "HDF5"), "No runners")
  plan.forbid(plan.pair_of("Linux", "FITS"), staying)
  plan.merge_value(plan.id_of("macOS"), plan.id_of("Linux"))
  expect plan.space.bans == [
    Ban { pair: plan.pair_of("Linux", "FITS"), reason: both },
    Ban { pair: plan.pair_of("Linux", "HDF5"), reason: "No runners" },
  ]
}

test "a merge spoils the jobs that it gives a forbidden pair, unless they're invalid already" {
  var plan = plan_of(small_settings)
  plan.add_setting("Python")
  plan.add_value(7, "3.12")
  plan.forbid(plan.pair_of("macOS", "FITS"))
  plan.forbid(plan.pair_of("Linux", "HDF5"))
  spoiled = [["Linux", "FITS", "3.12"], ["macOS", "HDF5", ""]].map(texts => plan.type_job(texts))
  for texts in [["Linux", "FITS", "typo"], ["macOS", "FITS", "3.12"], ["macOS", "", "3.12"]] {
    plan.type_job(texts)
  }

  expect plan.spoiled_by_merging(plan.id_of("macOS"), plan.id_of("Linux")) == Set.of(spoiled)
}

test "jobs gain and lose a cell with each setting" {
  var plan = plan_of(small_settings)
  plan.type_job(["Linux", "HDF5"])
  plan.forbid(plan.pair_of("macOS", "HDF5"))
  plan.add_setting("Python")
  expect plan.shown() == ["Linux/HDF5/ unfinished"]
  plan.remove_setting(1)
  expect plan.shown() == ["HDF5/ unfinished"] and plan.space.bans.is_empty()
}

test "a pair is forbidden once, and never within one setting" {
  var plan = plan_of(small_settings)
  plan.forbid(plan.pair_of("Linux", "macOS"))
  plan.forbid(plan.pair_of("Linux", "FITS"))
  plan.forbid(plan.pair_of("FITS", "Linux"), " No wheels ")
  expect plan.space.bans == [Ban { pair: plan.pair_of("Linux", "FITS"), reason: "No wheels" }]
  plan.allow(plan.pair_of("Linux", "FITS"))
  expect plan.space.bans.is_empty()
}

test "blanks are filled with what's untried, and a job that can't be finished is left" {
  var plan = plan_of(small_settings)
  plan.forbid(plan.pair_of("macOS", "HDF5"))
  for texts in [["Linux", "FITS"], ["", "FITS"], ["", ""], ["typo", ""]] { plan.type_job(texts) }
  plan.fill_blanks()
  expect plan.shown()
    == ["Linux/FITS valid", "macOS/FITS valid", "Linux/HDF5 valid", "typo/ invalid"]
}

test "a job that's filled loses its time, unless each of its blanks has just one value" {
  var plan = plan_of(small_settings)
  plan.add_value(plan.add_setting("Deps"), "all")

  // With HDF5, only Linux is allowed, but the setting still has two values.
  plan.forbid(plan.pair_of("macOS", "HDF5"))
  for texts in [
    ["Linux", "FITS", ""], ["Linux", "", "all"], ["", "FITS", ""], ["", "HDF5", "all"],
    ["Linux", "FITS", "all"], ["typo", "", ""], ["macOS", "HDF5", ""],
  ] {
    plan.set_timed_minutes(plan.type_job(texts), 0)
  }

  plan.type_job(["", "", ""])
  expect plan.fill_blanks() == 3
  expect plan.jobs.map(job => job.timed_minutes is not none)
    == [true, false, false, false, true, true, true, false]
}

test "the total has every job's time, valid or not" {
  var plan = plan_of(small_settings)
  plan.set_base_minutes(10)
  plan.set_extra_minutes(plan.id_of("macOS"), 7)
  plan.type_job(["macOS", "FITS"])
  plan.type_job(["macOS", "typo"])
  plan.set_timed_minutes(plan.type_job(["macOS", "HDF5"]), 3)
  expect plan.total_minutes() == 3 + 3 + 3

  // Once that job is invalid, its time still counts, but teaches nothing.
  plan.forbid(plan.pair_of("macOS", "HDF5"))
  expect plan.total_minutes() == 17 + 17 + 3
}

test "a job loses its time just when a cell that wasn't blank comes to say something else" {
  texts = ["", "Linux", " LINUX", "macOS", "typo", "Typo", "other"]
  (was, now) = (texts[each(0..7)], texts[each(0..7)])
  var plan = plan_of(small_settings)
  ids = [0, 1].map(_ => plan.type_job([was, "FITS"]))
  for id in ids { plan.set_timed_minutes(id, 9) }
  dropped = plan.type_cell(ids[1], 1, now)
  is_kept = was == "" or was.trim().lower_ascii() == now.trim().lower_ascii()
  expect (plan.jobs[1].timed_minutes, dropped)
    == if is_kept { (some(9), none) } else { (none, some(9)) }
  expect plan.jobs[0].timed_minutes == 9
}

test "the jobs that are removed are those that were listed as spare" {
  var plan = plan_of(small_settings)
  ids = [0, 1, 2].map(_ => plan.type_job(["Linux", "FITS"]))
  plan.set_pinned(ids[1], true)
  expect plan.spare_jobs(job_times(plan.space, plan.jobs)).map(job => job.id) == [ids[0], ids[2]]
  plan.remove_spare_jobs()
  expect plan.jobs.map(job => job.id) == [ids[1]]
}

test "a change to something that has gone does nothing" {
  var plan = plan_of(small_settings)
  plan.remove_job(99)
  plan.type_cell(99, 1, "Linux")
  plan.remove_setting(99)
  plan.remove_value(99)
  plan.merge_value(99, 2)
  plan.merge_value(2, 99)
  plan.forbid(Pair { low: 2, high: 99 })
  expect plan == plan_of(small_settings)
}

test "a row that was made for other settings is added blank" {
  var plan = plan_of(small_settings)
  (linux, fits) = (Cell.chosen(plan.id_of("Linux")), Cell.chosen(plan.id_of("FITS")))
  plan.add_job([fits, linux])
  plan.add_job([linux])
  plan.remove_value(plan.id_of("FITS"))
  plan.add_job([linux, fits])
  expect plan.shown() == ["/ unfinished", "/ unfinished", "/ unfinished"]
}

// The small plan as a browser has it. Linux and macOS are 2 and 3, and FITS and HDF5 are 5 and 6.
fn saved_text(rows: [List<Int>], banned: [(Int, Int)]) -> Text {
  bans = banned.map(((low, high)) => Ban { pair: Pair { low, high } })
  json.encode(UncheckedPlan {
    space: Space { ..plan_of(small_settings).space, bans },
    jobs: List.filled_by(rows.size, i => Job { id: 7 + i, cells: rows[i].map(id => :chosen(id)) }),
    budget: 60,
    next_id: 99,
  })
}

test "a plan that was saved with misplaced cells or needless bans is mended, and keeps the rest" {
  text = saved_text([[2, 5], [5, 2], [3, 50], [3, 6]], [(2, 3), (3, 6), (2, 50), (3, 6)])
  plan = from_saved(text) else panic("it wasn't read")
  expect plan.shown()
    == ["Linux/FITS valid", "FITS/Linux invalid", "macOS/? invalid", "macOS/HDF5 invalid"]
  expect plan.space.bans.map(ban => ban.pair) == [plan.pair_of("macOS", "HDF5")]
  expect plan.budget == 60 and from_saved(json.encode(plan)) == plan
}

test "a saved cell that's called mistyped stays so only if it names no value of its own setting" {
  text = saved_text([[2, 5], [3, 6]], [])
    .replace(`{"chosen":2}`, `{"unknown":" LINUX"}`)
    .replace(`{"chosen":5}`, `{"unknown":"FITS"}`)
    .replace(`{"chosen":6}`, `{"unknown":"Linux"}`)
  plan = from_saved(text) else panic("it wasn't read")
  expect text.contains("LINUX") and plan.shown() == ["Linux/FITS valid", "macOS/Linux invalid"]
}

test "a saved plan that no version of the page could have written isn't read" {
  expect from_saved(saved_text([[2]], [])) is none
  expect from_saved(saved_text([[2, 5, 6]], [])) is none
}

fn Plan.proposed(self) -> List<Proposal> {
  propose(@space, @jobs, Survey(@space, possible_pairs(@space), @jobs).untried).proposals
}

test "what fits is held against the time that's left, and with no budget everything fits" {
  var plan = plan_of(small_settings)
  plan.set_extra_minutes(plan.id_of("macOS"), 10)
  plan.set_timed_minutes(plan.type_job(["Linux", "typo"]), 30)
  expect plan.minutes_left() is none and plan.affordable(plan.proposed()).size == 4

  // The proposals take 5, 5, 15 and 15 minutes.
  (budget, added, total) = each((29, 0, 30), (34, 0, 30), (54, 2, 40), (55, 3, 55), (70, 4, 70))
  plan.budget = Minutes(budget)
  expect plan.minutes_left() == budget - 30
  expect plan.accept(plan.affordable(plan.proposed())) == added
  expect plan.total_minutes() == total
}

test "a proposal isn't added if it has been forbidden or has lost a value since it was made" {
  var plan = plan_of(small_settings)
  proposals = plan.proposed()
  plan.forbid(plan.pair_of("macOS", "FITS"))
  plan.remove_value(plan.id_of("HDF5"))
  expect plan.accept(proposals) == 1
  expect plan.shown() == ["Linux/FITS valid"]
}

test "by a plain model, just the jobs that some valid row agrees with are finished" (world: World) {
  saved = UncheckedPlan { space: world.space(), jobs: world.jobs(), next_id: 10_000 }
  var plan = from_saved(json.encode(saved)) else panic("it wasn't read")
  plan.fill_blanks()
  for i, typed in world.typed_rows() {
    endings = world.valid_rows().filter(ids => typed.all(id => id == 0 or ids.has(id)))
    if endings.is_empty() {
      expect plan.jobs[i] == saved.jobs[i]
    } else {
      expect endings.has(plan.jobs[i].cells.filter_map(Cell.value_id))
    }
  }
}

test "by a plain model, the running time changes by just what proposals and removals show" (
  timed: TimedWorld,
  budget: u8,
) {
  var space = timed.world.space()
  space.bans = Set.of(space.bans).keys()
  var plan = Plan { space, jobs: timed.jobs(), budget: Minutes(budget), next_id: 10_000 }
  (rows, before) = (timed.world.typed_rows(), plan.total_minutes())
  expect before == plan.jobs.sum(job => job.timed_minutes else timed.estimate(rows[job.id - 1]))

  proposals = plan.proposed()
  expect proposals.all(it => it.minutes == timed.estimate(it.cells.filter_map(Cell.value_id)))
  taken = plan.affordable(proposals)
  _ = plan.accept(taken)
  expect plan.total_minutes() == before + taken.sum(it => it.minutes)
  expect taken.is_empty() or plan.total_minutes() <= budget

  promised = plan.minutes_without(plan.spare_jobs(job_times(plan.space, plan.jobs)))
  plan.remove_spare_jobs()
  expect plan.total_minutes() == promised
}

test "by a plain model, a merge is the same world with one value written for the other" (
  timed: TimedWorld,
) {
  var space = timed.world.space()
  space.bans = Set.of(space.bans).keys()
  before = Plan { space, jobs: timed.jobs(), next_id: 10_000 }
  for setting in before.space.settings {
    for leaving in setting.values {
      for staying in setting.values.filter(value => value != leaving) {
        var plan = copy before
        plan.merge_value(leaving.id, staying.id)
        expect plan.space.settings.flat_map(it => it.values)
          == before.space.settings.flat_map(it => it.values).filter(value => value != leaving)

        rows = timed.world.typed_rows().map(ids => rewritten(ids, leaving.id, staying.id))
        expect plan.jobs == before.jobs.map(job => Job { ..job, cells: row(rows[job.id - 1]) })

        banned = before.space.bans.map(
          ban => rewritten([ban.pair.low, ban.pair.high], leaving.id, staying.id)
        )
        expect plan.space.bans.map(ban => [ban.pair.low, ban.pair.high].list()).sorted()
          == Set.of(banned).keys().sorted()
      }
    }
  }
}

fn rewritten(ids: [Int], from: Int, to: Int) -> List<Int> {
  ids.map(id => if id == from { to } else { id })
}
