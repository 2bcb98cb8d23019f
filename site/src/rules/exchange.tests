import ./coverage { Job }
import ./space { Ban, Cell, Pair, Setting, Space, Value }
import ./worlds { pair, plan_of }

const sample = "OS,Python,Minutes\nLinux,3.10,12\nmacOS,3.9,\nLinux,,\n"

fn sample_plan() -> Plan { with_rows(Plan(), sample).plan }

test "rows make the settings, the values and the jobs, and are written back as they were" {
  plan = sample_plan()
  expect plan.space.settings.map(it => it.values.map(value => value.name))
    == [["Linux", "macOS"], ["3.10", "3.9"]]
  expect plan.jobs.map(job => job.timed_minutes) == [some(12), none, none]
  expect to_csv(plan) == sample
}

test "rows pasted from a spreadsheet join a plan, whatever their order and case" {
  plan = with_rows(sample_plan(), "\u{feff}python\t os\r\n\r\n3.9\t LINUX\r\n3.12\r\n").plan
  expect to_csv(plan) == sample + "Linux,3.9,\n,3.12,\n"
}

test "names that a spreadsheet would split or run survive the trip" {
  plan = with_rows(Plan(), "Flags,Minutes,Minutes\n\"-O2, \"\"fast\"\"\",=1+1,3\n").plan
  expect to_csv(plan).contains("'=1+1")
  expect with_rows(Plan(), to_csv(plan)).plan == plan
}

test "rows that can't be used are refused with the reason" {
  many = "Name,OS\n" + List.filled_by(130, n => "job {n},Linux\n").join("")
  for (text, words) in [
    ("", "row of headings"),
    ("OS,Python\n", "row of headings"),
    ("OS,os\na,b", "Two columns are headed “os”"),
    ("OS,,Python\na,b,c", "needs a heading"),
    ("Minutes\n3", "No heading"),
    ("OS,Python\na,b\na,b,c", "Job 2 has more cells"),
    ("OS,Minutes\na,soon\na,1,1", "“soon” isn't"),  // Of two faults, the earlier is named.
    ("OS,,os\na", "needs a heading"),
    ("OS,os,\na", "Two columns"),
    ("OS,Minutes\na,-1", "“-1” isn't a whole number"),
    ("OS,Minutes\na,100001", "minutes from 0 to 100,000"),
    ("OS,Python\n\"a,b", "can't be read"),
    (many, "120 values"),
    ("OS\n" + "Linux\n".repeat(1001), "1000 jobs"),
  ] {
    _ = with_rows(Plan(), text) catch problem {
      expect problem.message.contains(words)
      continue
    }

    panic("it wasn't refused")
  }
}

test "a matrix has only the valid jobs, with every name in quotes" {
  expect to_matrix(sample_plan()).lines() == [
    "strategy:",
    "  matrix:",
    "    include:",
    `      - { "OS": "Linux", "Python": "3.10" }`,
    `      - { "OS": "macOS", "Python": "3.9" }`,
  ]
}

test "a plan's file reads back, and other files are refused" {
  plan = sample_plan()
  expect from_file(to_file(plan)) == plan
  expect from_file(`{"name": "astropy"}`) fails ImportProblem { .. }

  // Two values would share an id.
  expect to_file(plan).contains(`"id": 7`)
  expect from_file(to_file(plan).replace(`"id": 7`, `"id": 4`)) fails ImportProblem { .. }
}

// A plan file with one job. Linux and macOS are 2 and 3, and FITS is 5.
fn file_with(cells: [Int], bans: [(Int, Int)]) -> Text {
  settings = `{"id":1,"name":"OS","values":[{"id":2,"name":"Linux"},{"id":3,"name":"macOS"}]},`
    + `{"id":4,"name":"Format","values":[{"id":5,"name":"FITS"}]}`
  banned = bans.map(((low, high)) => `{"pair":{"low":` + "{low}" + `,"high":` + "{high}}}")
  row = json.encode(cells.map(id => Cell.chosen(id)))
  `{"next_id":9,"space":{"settings":[`
    + settings
    + `],"bans":[`
    + banned.join(",")
    + `]},"jobs":[{"id":6,"cells":`
    + row
    + "}]}"
}

test "a plan file is refused if a cell or a forbidden pair names the wrong values" {
  expect from_file(file_with([2, 5], [(3, 5)])) succeeds
  expect from_file(file_with([5, 2], [])) fails ImportProblem { .. }
  expect from_file(file_with([2, 8], [])) fails ImportProblem { .. }
  expect from_file(file_with([2, 5], [(2, 3)])) fails ImportProblem { .. }
  expect from_file(file_with([2, 5], [(3, 8)])) fails ImportProblem { .. }
  expect from_file(file_with([2, 5], [(3, 5), (3, 5)])) fails ImportProblem { .. }
}

test "a plan file is refused if a name is blank or used twice, but two settings can share a value's" {
  file = file_with([2, 5], [])
  expect from_file(file.replace("FITS", "Linux")) succeeds
  for (name, changed, reason) in [
    ("macOS", "linux", "There's already one called “Linux”."),
    ("Format", "os", "There's already one called “OS”."),
    ("FITS", " ", "A name can't be blank."),
  ] {
    expect from_file(file.replace(name, changed)) fails ImportProblem {
      message: "A name in that file can't be used. {reason}",
    }
  }
}

test "any text is either read or refused" (text: Text) {
  imported = with_rows(Plan(), text) catch _ { return }
  expect not imported.plan.jobs.is_empty()
}

table Name | text: Str {
  empty    | ""
  linux    | "Linux"
  shouted  | "LINUX"
  version  | "3.10"
  quoted   | "-O2, \"fast\""
}

test "imported names land under their own headings, and what the plan had is kept" (
  first: (Name, Name),
  others: List<(Name, Name)>,
) {
  var before = sample_plan()
  before.forbid(space.Pair { low: 4, high: 8 }, "No wheels")
  expect before.space.bans.size == 1

  // The columns are in another order than the plan's, and Format is new.
  rows = [first] + others
  var writer = csv.Writer.for_people(',')
  writer.write_row(["Format", "Python", "OS"])
  for (python, os) in rows { writer.write_row(["FITS", python.text, os.text]) }
  after = with_rows(before, writer.take_text()).plan

  shown = after.jobs.map(job => job.cells.map(cell => after.space.text_of(cell).lower_ascii()))
  expect shown[..3] == [["linux", "3.10", ""], ["macos", "3.9", ""], ["linux", "", ""]]
  expect shown[3..]
    == rows.map(((python, os)) => [os.text, python.text, "FITS"].map(it => it.lower_ascii()))
  expect after.jobs.all(job => not job.cells.any(cell => cell is :unknown(_)))
  expect after.space.bans == before.space.bans
}

test "only digits, a point and digits that end in 0 are shortened" {
  for (name, short) in [
    ("3.10", "3.1"), ("2.00", "2"), ("10.0", "10"), ("0.0", "0"), ("1.050", "1.05"),
  ] {
    expect shortening(name) == short
  }

  for name in ["", "10", "10.", ".10", "3.1", "1.2.0", "v3.10", "-1.0", "3.10a0", "3,10", "٣.10"] {
    expect shortening(name) is none
  }
}

test "a name is taken as written if it's a value's, and refused if it's short for two" {
  before = plan_of(["Matplotlib 3.1 3.10", "Build 10 20", "Schema 2.0 2.00"])
  imported = with_rows(before, "Matplotlib,Build,Schema\n3.1,1,2.0")
  expect to_csv(imported.plan).lines()[1] == "3.1,1,2.0," and imported.readings.is_empty()
  expect imported.plan.space.settings.map(setting => setting.values.size) == [2, 3, 2]
  expect with_rows(before, "Matplotlib,Build,Schema\n3.10,10,2") fails ImportProblem {
    message: "“2” could be Schema “2.0” or “2.00”. Write out the one that you mean.",
  }
}

test "a shortening is reported once, and isn't looked for among new values or in the minutes" {
  imported = with_rows(plan_of(["NumPy 2.0"]), "Python,numpy,Minutes\n3.10,2,2\n3.1,2,")
  expect to_csv(imported.plan) == "NumPy,Python,Minutes\n2.0,3.10,2\n2.0,3.1,\n"
  expect imported.readings.keys() == [Reading { written: "2", setting: "NumPy", value: "2.0" }]
}

// Each name, and what's left of it once its final zeros have been dropped, if it has any to drop.
table Version | text: Str | shortened: Str {
  two         | "2"       | "2"
  two_0       | "2.0"     | "2"
  two_00      | "2.00"    | "2"
  twenty      | "20"      | "20"
  twenty_0    | "20.0"    | "20"
  three_1     | "3.1"     | "3.1"
  three_10    | "3.10"    | "3.1"
  three_100   | "3.100"   | "3.1"
  three_01    | "3.01"    | "3.01"
  patch       | "3.1.0"   | "3.1.0"
  tag         | "v3.1"    | "v3.1"
  tag_0       | "v3.10"   | "v3.10"
}

test "a row's version is the value that it names, or else the one that it was shortened from" (
  known: [Version; 3],
  first: Version,
  others: List<Version>,
) {
  (had, pasted) = (Set.of(known).keys(), [first] + others)

  // Another setting's values have no say.
  before = plan_of(["NumPy 2.0 3.10", "Python {had.map(it => it.text).join(" ")}"])
  rows = "Python\n{pasted.map(it => it.text).join("\n")}"

  var expected = List<Text>()
  for version in pasted {
    longer = had.filter(it => not had.has(version) and it.shortened == version.text)
    if longer.size > 1 {
      _ = with_rows(before, rows) catch problem {
        expect longer.all(it => problem.message.contains("“{it.text}”"))
        return
      }

      panic("it wasn't refused")
    }

    expected.push((longer.first() else version).text)
  }

  after = with_rows(before, rows).plan
  expect after.jobs.map(job => after.space.text_of(job.cells[1])) == expected
  expect Set.of(after.space.settings[1].values.map(value => value.name))
    == Set.of(had.map(it => Text(it.text)) + expected)
}

type Id = Int where 1 <= it <= 12

type Edit =
  | add_setting(Name)
  | rename_setting(Id, Name)
  | remove_setting(Id)
  | add_value(Id, Name)
  | rename_value(Id, Name)
  | merge_value(Id, Id)
  | remove_value(Id)
  | move_value(Id, Int)
  | forbid(Id, Id)
  | type_cell(Id, Id, Name)
  | add_job(Id, Id)
  | fill_blanks

fn apply(edit plan: Plan, change: Edit) {
  match change {
    :add_setting(name) => plan.add_setting(name.text)
    :rename_setting(id, name) => plan.rename_setting(id, name.text)
    :remove_setting(id) => plan.remove_setting(id)
    :add_value(id, name) => plan.add_value(id, name.text)
    :rename_value(id, name) => plan.rename_value(id, name.text)
    :merge_value(id, into) => plan.merge_value(id, into)
    :remove_value(id) => plan.remove_value(id)
    :move_value(id, place) => plan.move_value(id, place)
    :forbid(a, b) => if space.Pair.between(a, b) is some(pair) { plan.forbid(pair) }
    :type_cell(job, setting, name) => plan.type_cell(job, setting, name.text)
    :add_job(a, b) => plan.add_job([:chosen(a), :chosen(b)])
    :fill_blanks => plan.fill_blanks()
  }
}

test "after any edits, no cell is called mistyped wrongly, and the plan's file reads back" (
  edits: List<Edit>,
) {
  var edited = sample_plan()
  for change in edits {
    apply(edit edited, change) catch _ { continue }
    for job in edited.jobs {
      for i, setting in edited.space.settings {
        expect plan.cell_for(setting, edited.space.text_of(job.cells[i])) == job.cells[i]
      }
    }
  }

  expect from_file(to_file(edited)) == edited
}

// A small plan's file, whose ids count up from `first`. The job shares its id with a value.
fn file_numbered(first: Int, next_id: Int) -> Text {
  ids = List.filled_by(5, n => first + n)
  linux = Value { id: ids[1], name: "Linux", extra_minutes: 3 }
  space = Space {
    settings: [
      Setting { id: ids[0], name: "OS", values: [linux, Value { id: ids[4], name: "macOS" }] },
      Setting { id: ids[2], name: "Python", values: [Value { id: ids[3], name: "3.10" }] },
    ],
    bans: [Ban { pair: Pair { low: ids[3], high: ids[4] }, reason: "No runners" }],
  }

  job = Job { id: ids[4], cells: [:chosen(ids[1]), :chosen(ids[3])], is_pinned: true }
  "\{\"next_id\":{next_id},\"budget\":60,\"space\":{json.encode(space)},\"jobs\":[{json.encode(job)}]}"
}

type Slack = Int where 0 <= it <= 9

test "however a file or a save is numbered, it's the same plan, and takes any edits" (
  unused: Slack,
  edits: List<Edit>,
) {
  last = Int.max_value() - unused
  first = each(Int.min_value(), -2, 1, 1 << 53, last - 5)
  text = file_numbered(first, each(first + 5, last))
  var read = if each(true, false) {
    from_file(text)
  } else {
    plan.from_saved(text) else panic("it wasn't read")
  }

  expect to_csv(read) == "OS,Python,Minutes\nLinux,3.10,\n" and read.jobs[0].is_pinned
  expect read.minutes_left() == 52 and read.space.bans.size == 1
  ban = read.space.bans[0]
  expect [read.space.name_of(ban.pair.low), read.space.name_of(ban.pair.high), ban.reason]
    == ["3.10", "macOS", "No runners"]

  for change in edits {
    apply(edit read, change) catch _ { continue }
  }

  read = with_rows(read, "Compiler\ngcc\nclang\nicc\nmsvc\nnvcc").plan
  expect from_file(to_file(read)) == read
}

fn entered_times(plan: Plan) -> Text {
  plan.jobs.map(job => job.timed_minutes.map(minutes => "{minutes}") else "_").join(" ")
}

test "an update gives every job that has a row's values the mean of its rows, forbidden or not" {
  var before = with_rows(
    plan_of(["OS Linux macOS", "Python 3.10 3.9"]),
    "OS,Python,Minutes\nLinux,3.10,12\nLinux,3.10,\nmacOS,3.9,7\nmacOS,3.10,4\nLinux,3.9,30",
  ).plan
  before.forbid(pair(3, 6))
  rows =
    "python\t os\tMINUTES\n3.1\tlinux\t1\n3.10\tLinux\t2\n3.9\tmacOS\t0\n3.10\tmacOS\t4\n3.9\tLinux"
  retimed = with_times(before, rows)
  expect before.space.bans.size == 1 and entered_times(retimed.plan) == "2 2 0 4 30"
  expect retimed.changes == [
    TimeChange { position: 0, from: 12, to: 2 },
    TimeChange { position: 1, from: none, to: 2 },
    TimeChange { position: 2, from: 7, to: 0 },
  ]
  expect (retimed.minutes_before, retimed.minutes_after) == (65, 38)
    and retimed.unmatched.is_empty()
  expect retimed.readings.keys() == [Reading { written: "3.1", setting: "Python", value: "3.10" }]
}

test "a row with a blank or unknown value doesn't match even a job that has the same" {
  var before = sample_plan()
  before.type_cell(before.jobs[1].id, before.space.settings[0].id, "Linx")
  retimed = with_times(before, "OS,Python,Minutes\nLinux,,5\nVMS,3.9,\nLinx,3.9,5")
  expect retimed.plan == before and retimed.unmatched.map(it => it.number) == [1, 3]
}

test "a setting that's called Minutes doesn't get in the way of an update" {
  before = with_rows(Plan(), "Minutes,OS,Minutes\n1,Linux,3").plan
  expect entered_times(with_times(before, "OS,Minutes,Minutes\nLinux,1,8").plan) == "8"
  expect with_times(before, "OS,Minutes\nLinux,1") fails ImportProblem { .. }
}

test "an update is refused for the wrong headings, and for all that other rows are refused for" {
  before = plan_of(["OS Linux", "Schema 2.0 2.00"])
  for (text, words) in [
    ("OS,Schema\nLinux,2.0", "“Minutes” is missing. The"),
    ("OS,Minutes\nLinux,1", "“Schema” is missing. The"),
    ("OS,Schema,Runner,Minutes\nLinux,2.0,a,1", "“Runner” is unknown. The"),
    ("OS,Minutes,Schema\nLinux,1,2.0", "“Minutes” isn't last. The"),
    ("OS,Time\nLinux,1", "“Schema” is missing. “Time” is unknown. “Minutes” is missing."),
    ("OS,Schema,os,Minutes\nLinux,2.0,Linux,1", "Two columns are headed “os”"),
    ("OS,,Schema,Minutes\nLinux,,2.0,1", "needs a heading"),
    ("OS,Schema,Minutes\n", "row of headings"),
    ("OS,Schema,Minutes\nLinux,2.0,1,1", "Row 1 has more cells"),
    ("OS,Schema,Minutes\nLinux,2.0,soon\nLinux,2.0,1,1", "“soon” isn't"),
    ("Minutes\n3", "No heading"),
    ("OS,Schema,Minutes\nVMS,2.0,12.5", "“12.5” isn't a whole number"),
    ("OS,Schema,Minutes\nLinux,2.0,100001", "minutes from 0 to 100,000"),
    ("OS,Schema,Minutes\nLinux,2,", "“2” could be Schema"),
    ("OS,Schema,Minutes\n\"a,b", "can't be read"),
    ("OS,Schema,Minutes\n" + "Linux,2.0,1\n".repeat(1001), "1000 jobs"),
    (to_file(before), "plan file"),
  ] {
    _ = with_times(before, text) catch problem {
      expect problem.message.contains(words)
      continue
    }

    panic("it wasn't refused")
  }
}

test "by a plain model, an update gives the right times, and lists the rows that it can't place" (
  jobs: List<(Name, Name, Minutes?)>,
  first: (Name, Name, Minutes?),
  others: List<(Name, Name, Minutes?)>,
) {
  var before = plan_of(["A Linux 3.10", "B 3.10 Linux"])
  for (a, b, minutes) in jobs {
    id = before.add_job([])
    before.type_cell(id, 1, a.text)
    before.type_cell(id, 4, b.text)
    before.set_timed_minutes(id, minutes)
  }

  // The columns are in another order than the plan's.
  rows = ([first] + others).filter(row => row != (Name.empty, Name.empty, none))
  var writer = csv.Writer.for_people(',')
  writer.write_row(["B", "A", "Minutes"])
  for (a, b, minutes) in rows {
    writer.write_row([b.text, a.text, minutes.map(it => "{it}") else ""])
  }

  if rows.is_empty() { return }
  retimed = with_times(before, writer.take_text())

  for i, job in jobs {
    times = rows.filter(row => is_same_job(row, job)).filter_map(row => row.2.map(it => Int(it)))
    mean = if times.is_empty() {
      job.2
    } else {
      Minutes((times.sum() + times.size - 1) / times.size)
    }

    expect retimed.plan.jobs[i] == Job { ..before.jobs[i], timed_minutes: mean }
    expect retimed.changes.count(it => it.position == i) == if mean == job.2 { 0 } else { 1 }
  }

  expect retimed.unmatched.map(it => it.number - 1) == List
    .filled_by(rows.size, i => i)
    .filter(i => rows[i].2 is not none and not jobs.any(job => is_same_job(rows[i], job)))
}

fn is_same_job(row: (Name, Name, Minutes?), job: (Name, Name, Minutes?)) -> Bool {
  [(row.0, job.0), (row.1, job.1)].all(
    names => names is (:version, :version) | (:linux | :shouted, :linux | :shouted)
  )
}
