import ./worlds { World, plan_of }

const small_settings: List<Str> = ["OS Linux macOS", "Format FITS HDF5"]

fn Plan.type_job(edit self, texts: [Str]) -> ignorable Int {
  id = @add_job([])
  for i, text in texts { @type_cell(id, @space.settings[i].id, text) }
  id
}

fn Plan.id_of(self, name: Str) -> Int {
  values = @space.settings.flat_map(setting => setting.values)
  values.first_where(value => value.name == name)?.id else panic("no such value")
}

fn Plan.pair_of(self, a: Str, b: Str) -> Pair {
  Pair.between(@id_of(a), @id_of(b)) else panic("one value")
}

fn Plan.shown(self) -> List<Text> {
  @jobs.map(
    job => "{job.cells.map(cell => @space.text_of(cell)).join("/")} {@space.status(job.cells).name}"
  )
}

test "a cell is read whatever its case, but only as a value of its own setting" {
  var plan = plan_of(small_settings)
  plan.type_job([" linux ", "fits"])
  plan.type_job(["FITS", "Linux"])
  plan.type_job(["macOS", "  "])
  expect plan.shown() == ["Linux/FITS valid", "FITS/Linux invalid", "macOS/ unfinished"]
}

test "blanks are filled with what's untried, and a job that can't be finished is left" {
  var plan = plan_of(small_settings)
  plan.forbid(plan.pair_of("macOS", "HDF5"))
  for texts in [["Linux", "FITS"], ["", "FITS"], ["", ""], ["typo", ""]] { plan.type_job(texts) }
  plan.fill_blanks()
  expect plan.shown()
    == ["Linux/FITS valid", "macOS/FITS valid", "Linux/HDF5 valid", "typo/ invalid"]
}

test "a job that's filled loses its time, unless each of its blanks has just one value" {
  var plan = plan_of(small_settings)
  plan.add_value(plan.add_setting("Deps"), "all")

  // With HDF5, only Linux is allowed, but the setting still has two values.
  plan.forbid(plan.pair_of("macOS", "HDF5"))
  for texts in [
    ["Linux", "FITS", ""], ["Linux", "", "all"], ["", "FITS", ""], ["", "HDF5", "all"],
    ["Linux", "FITS", "all"], ["typo", "", ""], ["macOS", "HDF5", ""],
  ] {
    plan.set_timed_minutes(plan.type_job(texts), 0)
  }

  plan.type_job(["", "", ""])
  expect plan.fill_blanks() == 3
  expect plan.jobs.map(job => job.timed_minutes is not none)
    == [true, false, false, false, true, true, true, false]
}

test "the total has every job's time, valid or not" {
  var plan = plan_of(small_settings)
  plan.set_base_minutes(10)
  plan.set_extra_minutes(plan.id_of("macOS"), 7)
  plan.type_job(["macOS", "FITS"])
  plan.type_job(["macOS", "typo"])
  plan.set_timed_minutes(plan.type_job(["macOS", "HDF5"]), 3)
  expect plan.total_minutes() == 3 + 3 + 3

  // Once that job is invalid, its time still counts, but teaches nothing.
  plan.forbid(plan.pair_of("macOS", "HDF5"))
  expect plan.total_minutes() == 17 + 17 + 3
}

test "a job loses its time just when a cell that wasn't blank comes to say something else" {
  texts = ["", "Linux", " LINUX", "macOS", "typo", "Typo", "other"]
  (was, now) = (texts[each(0..7)], texts[each(0..7)])
  var plan = plan_of(small_settings)
  ids = [0, 1].map(_ => plan.type_job([was, "FITS"]))
  for id in ids { plan.set_timed_minutes(id, 9) }
  dropped = plan.type_cell(ids[1], 1, now)
  is_kept = was == "" or was.trim().lower_ascii() == now.trim().lower_ascii()
  expect (plan.jobs[1].timed_minutes, dropped)
    == if is_kept { (some(9), none) } else { (none, some(9)) }
  expect plan.jobs[0].timed_minutes == 9
}

test "a change to something that has gone does nothing" {
  var plan = plan_of(small_settings)
  plan.remove_job(99)
  plan.type_cell(99, 1, "Linux")
  plan.remove_setting(99)
  plan.remove_value(99)
  plan.merge_value(99, 2)
  plan.merge_value(2, 99)
  plan.forbid(Pair { low: 2, high: 99 })
  expect plan == plan_of(small_settings)
}

test "a row that was made for other settings is added blank" {
  var plan = plan_of(small_settings)
  (linux, fits) = (Cell.chosen(plan.id_of("Linux")), Cell.chosen(plan.id_of("FITS")))
  plan.add_job([fits, linux])
  plan.add_job([linux])
  plan.remove_value(plan.id_of("FITS"))
  plan.add_job([linux, fits])
  expect plan.shown() == ["/ unfinished", "/ unfinished", "/ unfinished"]
}

test "by a plain model, just the jobs that some valid row agrees with are finished" (world: World) {
  saved = UncheckedPlan { space: world.space(), jobs: world.jobs(), next_id: 10_000 }
  var plan = from_saved(json.encode(saved)) else panic("it wasn't read")
  plan.fill_blanks()
  for i, typed in world.typed_rows() {
    endings = world.valid_rows().filter(ids => typed.all(id => id == 0 or ids.has(id)))
    if endings.is_empty() {
      expect plan.jobs[i] == saved.jobs[i]
    } else {
      expect endings.has(plan.jobs[i].cells.filter_map(Cell.value_id))
    }
  }
}
