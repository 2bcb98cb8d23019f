import csv
import ./coverage { Job }
import ./job_import { with_rows }
import ./plan_files { to_file }
import ./space { Minutes }
import ./worlds { Name, pair, plan_of, sample_plan }

fn entered_times(plan: Plan) -> Text {
  plan.jobs.map(job => job.timed_minutes.map(minutes => "{minutes}") else "_").join(" ")
}

test "an update gives every job that has a row's values the mean of its rows, forbidden or not" {
  var before = with_rows(
    plan_of(["OS Linux macOS", "Python 3.10 3.9"]),
    "OS,Python,Minutes\nLinux,3.10,12\nLinux,3.10,\nmacOS,3.9,7\nmacOS,3.10,4\nLinux,3.9,30",
  ).plan
  before.forbid(pair(3, 6))
  rows =
    "python\t os\tMINUTES\n3.1\tlinux\t1\n3.10\tLinux\t2\n3.9\tmacOS\t0\n3.10\tmacOS\t4\n3.9\tLinux"
  retimed = with_times(before, rows)
  expect before.space.bans.size == 1 and entered_times(retimed.plan) == "2 2 0 4 30"
  expect retimed.changes == [
    TimeChange { position: 0, from: 12, to: 2 },
    TimeChange { position: 1, from: none, to: 2 },
    TimeChange { position: 2, from: 7, to: 0 },
  ]
  expect (retimed.minutes_before, retimed.minutes_after) == (65, 38)
    and retimed.unmatched.is_empty()
  expect retimed.readings.keys() == [Reading { written: "3.1", setting: "Python", value: "3.10" }]
}

test "a row with a blank or unknown value doesn't match even a job that has the same" {
  var before = sample_plan()
  before.type_cell(before.jobs[1].id, before.space.settings[0].id, "Linx")
  retimed = with_times(before, "OS,Python,Minutes\nLinux,,5\nVMS,3.9,\nLinx,3.9,5")
  expect retimed.plan == before and retimed.unmatched.map(it => it.number) == [1, 3]
}

test "a setting that's called Minutes doesn't get in the way of an update" {
  before = with_rows(Plan(), "Minutes,OS,Minutes\n1,Linux,3").plan
  expect entered_times(with_times(before, "OS,Minutes,Minutes\nLinux,1,8").plan) == "8"
  expect with_times(before, "OS,Minutes\nLinux,1") fails ImportProblem { .. }
}

test "an update is refused for the wrong headings, and for all that other rows are refused for" {
  before = plan_of(["OS Linux", "Schema 2.0 2.00"])
  for (text, words) in [
    ("OS,Schema\nLinux,2.0", "“Minutes” is missing. The"),
    ("OS,Minutes\nLinux,1", "“Schema” is missing. The"),
    ("OS,Schema,Runner,Minutes\nLinux,2.0,a,1", "“Runner” is unknown. The"),
    ("OS,Minutes,Schema\nLinux,1,2.0", "“Minutes” isn't last. The"),
    ("OS,Time\nLinux,1", "“Schema” is missing. “Time” is unknown. “Minutes” is missing."),
    ("OS,Schema,os,Minutes\nLinux,2.0,Linux,1", "Two columns are headed “os”"),
    ("OS,,Schema,Minutes\nLinux,,2.0,1", "needs a heading"),
    ("OS,Schema,Minutes\n", "row of headings"),
    ("OS,Schema,Minutes\nLinux,2.0,1,1", "Row 1 has more cells"),
    ("OS,Schema,Minutes\nLinux,2.0,soon\nLinux,2.0,1,1", "“soon” isn't"),
    ("Minutes\n3", "No heading"),
    ("OS,Schema,Minutes\nVMS,2.0,12.5", "“12.5” isn't a whole number"),
    ("OS,Schema,Minutes\nLinux,2.0,100001", "minutes from 0 to 100,000"),
    ("OS,Schema,Minutes\nLinux,2,", "“2” could be Schema"),
    ("OS,Schema,Minutes\n\"a,b", "can't be read"),
    ("OS,Schema,Minutes\n" + "Linux,2.0,1\n".repeat(1001), "1000 jobs"),
    (to_file(before), "plan file"),
  ] {
    _ = with_times(before, text) catch problem {
      expect problem.message.contains(words)
      continue
    }

    panic("it wasn't refused")
  }
}

test "by a plain model, an update gives the right times, and lists the rows that it can't place" (
  jobs: List<(Name, Name, Minutes?)>,
  first: (Name, Name, Minutes?),
  others: List<(Name, Name, Minutes?)>,
) {
  var before = plan_of(["A Linux 3.10", "B 3.10 Linux"])
  for (a, b, minutes) in jobs {
    id = before.add_job([])
    before.type_cell(id, 1, a.text)
    before.type_cell(id, 4, b.text)
    before.set_timed_minutes(id, minutes)
  }

  // The columns are in another order than the plan's.
  rows = ([first] + others).filter(row => row != (Name.empty, Name.empty, none))
  var writer = csv.Writer.for_people(',')
  writer.write_row(["B", "A", "Minutes"])
  for (a, b, minutes) in rows {
    writer.write_row([b.text, a.text, minutes.map(it => "{it}") else ""])
  }

  if rows.is_empty() { return }
  retimed = with_times(before, writer.take_text())

  for i, job in jobs {
    times = rows.filter(row => is_same_job(row, job)).filter_map(row => row.2.map(it => Int(it)))
    mean = if times.is_empty() {
      job.2
    } else {
      Minutes((times.sum() + times.size - 1) / times.size)
    }

    expect retimed.plan.jobs[i] == Job { ..before.jobs[i], timed_minutes: mean }
    expect retimed.changes.count(it => it.position == i) == if mean == job.2 { 0 } else { 1 }
  }

  expect retimed.unmatched.map(it => it.number - 1) == List
    .filled_by(rows.size, i => i)
    .filter(i => rows[i].2 is not none and not jobs.any(job => is_same_job(rows[i], job)))
}

fn is_same_job(row: (Name, Name, Minutes?), job: (Name, Name, Minutes?)) -> Bool {
  [(row.0, job.0), (row.1, job.1)].all(
    names => names is (:version, :version) | (:linux | :shouted, :linux | :shouted)
  )
}
