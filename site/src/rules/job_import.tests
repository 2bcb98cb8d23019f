import csv
import ./exports { to_csv }
import ./worlds { Name, pair, sample, sample_plan }

test "rows make the settings, the values and the jobs, and are written back as they were" {
  plan = sample_plan()
  expect plan.space.settings.map(it => it.values.map(value => value.name))
    == [["Linux", "macOS"], ["3.10", "3.9"]]
  expect plan.jobs.map(job => job.timed_minutes) == [some(12), none, none]
  expect to_csv(plan) == sample
}

test "rows pasted from a spreadsheet join a plan, whatever their order and case" {
  plan = with_rows(sample_plan(), "\u{feff}python\t os\r\n\r\n3.9\t LINUX\r\n3.12\r\n").plan
  expect to_csv(plan) == sample + "Linux,3.9,\n,3.12,\n"
}

test "rows that can't be used are refused with the reason" {
  many = "Name,OS\n" + List.filled_by(130, n => "job {n},Linux\n").join("")
  for (text, words) in [
    ("", "row of headings"),
    ("OS,Python\n", "row of headings"),
    ("OS,os\na,b", "Two columns are headed “os”"),
    ("OS,,Python\na,b,c", "needs a heading"),
    ("Minutes\n3", "No heading"),
    ("OS,Python\na,b\na,b,c", "Job 2 has more cells"),
    ("OS,Minutes\na,soon\na,1,1", "“soon” isn't"),  // Of two faults, the earlier is named.
    ("OS,,os\na", "needs a heading"),
    ("OS,os,\na", "Two columns"),
    ("OS,Minutes\na,-1", "“-1” isn't a whole number"),
    ("OS,Minutes\na,100001", "minutes from 0 to 100,000"),
    ("OS,Python\n\"a,b", "can't be read"),
    (many, "120 values"),
    ("OS\n" + "Linux\n".repeat(1001), "1000 jobs"),
  ] {
    _ = with_rows(Plan(), text) catch problem {
      expect problem.message.contains(words)
      continue
    }

    panic("it wasn't refused")
  }
}

test "any text is either read or refused" (text: Text) {
  imported = with_rows(Plan(), text) catch _ { return }
  expect not imported.plan.jobs.is_empty()
}

test "imported names land under their own headings, and what the plan had is kept" (
  first: (Name, Name),
  others: List<(Name, Name)>,
) {
  var before = sample_plan()
  before.forbid(pair(4, 8), "No wheels")
  expect before.space.bans.size == 1

  // The columns are in another order than the plan's, and Format is new.
  rows = [first] + others
  var writer = csv.Writer.for_people(',')
  writer.write_row(["Format", "Python", "OS"])
  for (python, os) in rows { writer.write_row(["FITS", python.text, os.text]) }
  after = with_rows(before, writer.take_text()).plan

  shown = after.jobs.map(job => job.cells.map(cell => after.space.text_of(cell).lower_ascii()))
  expect shown[..3] == [["linux", "3.10", ""], ["macos", "3.9", ""], ["linux", "", ""]]
  expect shown[3..]
    == rows.map(((python, os)) => [os.text, python.text, "FITS"].map(it => it.lower_ascii()))
  expect after.jobs.all(job => not job.cells.any(cell => cell is :unknown(_)))
  expect after.space.bans == before.space.bans
}
