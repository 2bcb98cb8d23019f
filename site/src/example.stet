// The plan that a first visit shows: an astronomy package whose test jobs have grown by habit. It
// has holes, spare jobs, and one job that a forbidden pair has spoiled.
import ./rules/plan { Plan }
import ./rules/space { Minutes, Pair, ValueId }

const settings: List<(Text, List<Text>)> = [
  ("System", ["Linux", "macOS", "Windows"]),
  ("Processor", ["x86-64", "arm64", "s390x"]),
  ("Python", ["3.11", "3.12", "3.13"]),
  ("NumPy", ["1.26", "2.2", "nightly"]),
  ("Format", ["FITS", "HDF5", "ASDF", "VOTable"]),
]

const slow_values: List<(Text, Minutes)> = [
  ("macOS", 4), ("Windows", 6), ("s390x", 22), ("nightly", 3), ("HDF5", 2),
]

const bans: List<(Text, Text, Text)> = [
  ("macOS", "s390x", "s390x is only emulated on Linux"),
  ("Windows", "s390x", "s390x is only emulated on Linux"),
  ("Windows", "arm64", "No runners"),
  ("s390x", "3.12", "The s390x image has only Python 3.11"),
  ("s390x", "3.13", "The s390x image has only Python 3.11"),
  ("3.13", "1.26", "NumPy 1.26 has no wheels for 3.13"),
  ("3.11", "nightly", "Nightly builds need Python 3.12"),
]

const jobs: List<List<Text>> = [
  ["Linux", "x86-64", "3.12", "2.2", "FITS"],
  ["Linux", "x86-64", "3.11", "1.26", "FITS"],
  ["Linux", "arm64", "3.13", "nightly", "HDF5"],
  ["Linux", "s390x", "3.11", "2.2", "FITS"],
  ["macOS", "arm64", "3.12", "1.26", "ASDF"],
  ["macOS", "x86-64", "3.13", "2.2", "VOTable"],
  ["Windows", "x86-64", "3.11", "2.2", "HDF5"],
  ["Windows", "x86-64", "3.12", "nightly", "FITS"],
  ["Windows", "x86-64", "3.12", "2.2", "FITS"],
  ["macOS", "arm64", "3.13", "1.26", "HDF5"],
]

pub fn example_plan() -> Plan {
  build() catch _ { panic("the example's names are all different") }
}

fn build() -> Plan {
  var plan = Plan()
  plan.budget = 300
  plan.set_base_minutes(8)
  for (name, values) in settings {
    id = plan.add_setting(name)
    for value in values { plan.add_value(id, value) }
  }

  for (name, minutes) in slow_values { plan.set_extra_minutes(id_of(plan, name), minutes) }
  for (a, b, reason) in bans {
    plan.forbid(
      Pair.between(id_of(plan, a), id_of(plan, b)) else panic("a ban has two values"),
      reason,
    )
  }

  for names in jobs { plan.add_job(names.map(name => :chosen(id_of(plan, name)))) }
  plan
}

fn id_of(plan: Plan, name: Str) -> ValueId {
  values = plan.space.settings.flat_map(setting => setting.values)
  values.first_where(value => value.name == name)?.id else panic("the example has no such value")
}
