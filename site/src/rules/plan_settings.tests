import ./worlds { plan_of }

test "a name that's blank or taken is refused" {
  var plan = plan_of(small_settings)
  expect plan.add_setting(" ") fails :blank
  expect plan.add_setting("os") fails :taken("OS")
  expect plan.add_value(1, "LINUX ") fails :taken("Linux")
  expect plan.rename_value(plan.id_of("FITS"), "hdf5") fails :taken("HDF5")
  expect plan == plan_of(small_settings)
  plan.rename_setting(1, "os")
  expect plan.space.settings[0].name == "os"
}

test "a plan takes 120 values, and no more" {
  var plan = plan_of(small_settings)
  for n in 0..116 { plan.add_value(1, "OS {n}") }
  expect plan.add_value(1, "One more") fails :too_many_values
}

test "a new or renamed value mends the cells that had its name" {
  var plan = plan_of(small_settings)
  plan.type_job(["windows", "FITS"])
  plan.type_job(["Linux", "ASDF"])
  plan.add_value(1, "Windows")
  plan.rename_value(plan.id_of("HDF5"), "ASDF")
  expect plan.shown() == ["Windows/FITS valid", "Linux/ASDF valid"]
}

test "removing a value leaves its name in the jobs, and drops its forbidden pairs" {
  var plan = plan_of(small_settings)
  plan.type_job(["Linux", "HDF5"])
  plan.forbid(plan.pair_of("macOS", "HDF5"))
  plan.forbid(plan.pair_of("macOS", "FITS"))
  plan.remove_value(plan.id_of("HDF5"))
  expect plan.shown() == ["Linux/HDF5 invalid"]
  expect plan.space.bans.map(ban => ban.pair) == [plan.pair_of("macOS", "FITS")]
}

test "jobs gain and lose a cell with each setting" {
  var plan = plan_of(small_settings)
  plan.type_job(["Linux", "HDF5"])
  plan.forbid(plan.pair_of("macOS", "HDF5"))
  plan.add_setting("Python")
  expect plan.shown() == ["Linux/HDF5/ unfinished"]
  plan.remove_setting(1)
  expect plan.shown() == ["HDF5/ unfinished"] and plan.space.bans.is_empty()
}

test "a pair is forbidden once, and never within one setting" {
  var plan = plan_of(small_settings)
  plan.forbid(plan.pair_of("Linux", "macOS"))
  plan.forbid(plan.pair_of("Linux", "FITS"))
  plan.forbid(plan.pair_of("FITS", "Linux"), " No wheels ")
  expect plan.space.bans == [Ban { pair: plan.pair_of("Linux", "FITS"), reason: "No wheels" }]
  plan.allow(plan.pair_of("Linux", "FITS"))
  expect plan.space.bans.is_empty()
}
