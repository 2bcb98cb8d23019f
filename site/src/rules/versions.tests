import ./exports { to_csv }
import ./job_import { with_rows }
import ./worlds { plan_of }

test "only digits, a point and digits that end in 0 are shortened" {
  for (name, short) in [
    ("3.10", "3.1"), ("2.00", "2"), ("10.0", "10"), ("0.0", "0"), ("1.050", "1.05"),
  ] {
    expect shortening(name) == short
  }

  for name in ["", "10", "10.", ".10", "3.1", "1.2.0", "v3.10", "-1.0", "3.10a0", "3,10", "٣.10"] {
    expect shortening(name) is none
  }
}

test "a name is taken as written if it's a value's, and refused if it's short for two" {
  before = plan_of(["Matplotlib 3.1 3.10", "Build 10 20", "Schema 2.0 2.00"])
  imported = with_rows(before, "Matplotlib,Build,Schema\n3.1,1,2.0")
  expect to_csv(imported.plan).lines()[1] == "3.1,1,2.0," and imported.readings.is_empty()
  expect imported.plan.space.settings.map(setting => setting.values.size) == [2, 3, 2]
  expect with_rows(before, "Matplotlib,Build,Schema\n3.10,10,2") fails ImportProblem {
    message: "“2” could be Schema “2.0” or “2.00”. Write out the one that you mean.",
  }
}

test "a shortening is reported once, and isn't looked for among new values or in the minutes" {
  imported = with_rows(plan_of(["NumPy 2.0"]), "Python,numpy,Minutes\n3.10,2,2\n3.1,2,")
  expect to_csv(imported.plan) == "NumPy,Python,Minutes\n2.0,3.10,2\n2.0,3.1,\n"
  expect imported.readings.keys() == [Reading { written: "2", setting: "NumPy", value: "2.0" }]
}

// Each name, and what's left of it once its final zeros have been dropped, if it has any to drop.
table Version | text: Str | shortened: Str {
  two         | "2"       | "2"
  two_0       | "2.0"     | "2"
  two_00      | "2.00"    | "2"
  twenty      | "20"      | "20"
  twenty_0    | "20.0"    | "20"
  three_1     | "3.1"     | "3.1"
  three_10    | "3.10"    | "3.1"
  three_100   | "3.100"   | "3.1"
  three_01    | "3.01"    | "3.01"
  patch       | "3.1.0"   | "3.1.0"
  tag         | "v3.1"    | "v3.1"
  tag_0       | "v3.10"   | "v3.10"
}

test "a row's version is the value that it names, or else the one that it was shortened from" (
  known: [Version; 3],
  first: Version,
  others: List<Version>,
) {
  (had, pasted) = (Set.of(known).keys(), [first] + others)

  // Another setting's values have no say.
  before = plan_of(["NumPy 2.0 3.10", "Python {had.map(it => it.text).join(" ")}"])
  rows = "Python\n{pasted.map(it => it.text).join("\n")}"

  var expected = List<Text>()
  for version in pasted {
    longer = had.filter(it => not had.has(version) and it.shortened == version.text)
    if longer.size > 1 {
      _ = with_rows(before, rows) catch problem {
        expect longer.all(it => problem.message.contains("“{it.text}”"))
        return
      }

      panic("it wasn't refused")
    }

    expected.push((longer.first() else version).text)
  }

  after = with_rows(before, rows).plan
  expect after.jobs.map(job => after.space.text_of(job.cells[1])) == expected
  expect Set.of(after.space.settings[1].values.map(value => value.name))
    == Set.of(had.map(it => Text(it.text)) + expected)
}
