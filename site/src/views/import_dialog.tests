import json
import test_tabs { BrowserTab, css, open_tab, wait }
import ../helpers {
  contributions, covered, enter, figures, forbidden_count, job_minutes, job_rows, open_file,
  open_jobs, open_measured_plan, open_rows, running_time, show_tab, wait_for_notices_to_go,
}
import ../rules/plan { from_saved }
import ../rules/plan_files { to_file }
import ../rules/worlds { pair, plan_of }

with test_tabs

fn paste_rows(tab: BrowserTab, rows: Str) {
  tab.click("Import")
  tab.paste("Text to import", rows)
}

fn listed(tab: BrowserTab, title: Str) -> List<Text> { tab.texts(css("[aria-label='{title}'] li")) }

fn preview(tab: BrowserTab) -> Text { tab.texts(css(".preview p")).join("") }

test "pasted rows are previewed, and then added as one step" {
  tab = open_tab("/")
  tab.click("Import")
  expect tab.is_disabled("Add to my plan")
  tab.type("Text to import", "Format,Format\nFITS,FITS")
  expect preview(tab) == "Two columns are headed “Format”." and tab.is_disabled("Add to my plan")
  tab.type("Text to import", "Format,System,Minutes\nZarr,linux,6")
  expect preview(tab) == "This adds 1 job, 0 settings and 1 value to your plan."
  tab.click("Add to my plan")
  expect job_rows(tab)[10..] == ["Linux _ _ _ Zarr"] and running_time(tab) == "2 h 30 min"
  tab.click("Undo")
  expect covered(tab) == "64 of 94" and running_time(tab) == "2 h 24 min"
}

test "rows can start a new plan" {
  tab = open_tab("/")
  tab.click("Import")
  tab.paste("Text to import", "OS\tCPU\nLinux\tx86\nmacOS\tarm")
  tab.click("Start a new plan from these rows")
  expect preview(tab) == "This replaces your plan with one of 2 jobs, 2 settings and 4 values."
  tab.click("Replace my plan")
  expect job_rows(tab) == ["Linux x86", "macOS arm"] and covered(tab) == "2 of 4"
}

test "a new plan from the exported rows has no forbidden pair, extra minutes, pin or budget" {
  first = open_tab("/")
  for step in ["Pin job 9", "Export", "CSV", "Download"] { first.click(step) }
  tab = open_rows(first.downloads()[0].text())
  expect job_rows(tab).size == 10 and figures(tab) == "67 of 102, 50 min"
  expect tab.value("Budget in minutes") == "" and forbidden_count(tab) == "0"
  expect contributions(tab)[8..] == ["Spare", "3 pairs"]
  expect tab.attribute("Pin job 9", "aria-pressed") == "false"
}

test "one new heading in added rows leaves the old jobs unfinished" {
  tab = open_tab("/")
  paste_rows(tab, "OS,Processor,Python,NumPy,Format\nLinux,x86-64,3.12,2.2,ASDF")
  expect listed(tab, "New settings") == ["OS"]
  tab.click("Add to my plan")
  expect contributions(tab) == List<Text>.filled(9, "Unfinished") + ["Invalid", "Unfinished"]
  expect figures(tab) == "0 of 110, 2 h 32 min"
}

test "versions that a spreadsheet has shortened don't get round a forbidden pair" {
  // Python's values are 2 and 3, and NumPy's are 5, 6 and 7.
  var versions = plan_of(["Python 3.10 3.12", "NumPy 1.26 2.0 2.3"])
  versions.forbid(pair(2, 7))
  versions.add_job([:chosen(2), :chosen(5)])
  versions.add_job([:chosen(3), :chosen(6)])
  tab = open_file(to_file(versions))
  expect covered(tab) == "2 of 5"

  paste_rows(tab, "Python,NumPy\n3.1,2\n3.1,2.3")
  expect tab.texts(css(".preview p")) == ["This adds 2 jobs, 0 settings and 0 values to your plan."]
  expect listed(tab, "Shortened versions")
    == ["3.1 is read as Python 3.10", "2 is read as NumPy 2.0"]
  tab.click("Add to my plan")
  expect covered(tab) == "3 of 5"
  expect job_rows(tab)[2..] == ["3.10 2.0", "3.10 2.3"] and contributions(tab)[3] == "Invalid"
}

test "rows with a version that's short for two values are refused" {
  tab = open_file(to_file(plan_of(["Matplotlib 3.1 3.10", "Build 10 20", "Schema 2.0 2.00"])))
  paste_rows(tab, "Matplotlib,Build,Schema\n3.10,10,2")
  expect tab.has_text(css(".preview"), "Schema “2.0” or “2.00”")
    and tab.is_disabled("Add to my plan")
  tab.click("Cancel")
  expect job_rows(tab).is_empty() and covered(tab) == "0 of 12"
}

test "the preview names the values that would be added, so that a typo can be seen" {
  tab = open_tab("/")
  paste_rows(tab, "System,Processor,Python,NumPy,Format\nLinx,x86-64,3.12,2.20,FITS")
  expect listed(tab, "New values") == ["System Linx", "NumPy 2.20"]
  expect listed(tab, "New settings").is_empty() and listed(tab, "Shortened versions").is_empty()
  tab.click("Add to my plan")
  expect covered(tab) == "71 of 121"
}

// The settings of the plan that the tab has saved, and its values, each after its setting's name.
fn saved_names(tab: BrowserTab) -> (Set<Text>, Set<Text>) {
  saved = from_saved(tab.stored(:local, "plan") else "") else panic("the tab has saved its plan")
  settings = saved.space.settings
  values = settings.flat_map(setting => setting.values.map(value => "{setting.name} {value.name}"))
  (Set.of(settings.map(setting => setting.name)), Set.of(values))
}

test "whatever rows are imported, the plan gains just the settings and values that were named" {
  set_time_limit(240s)
  tab = open_file(to_file(plan_of(["OS Linux", "Python 3.10"])))
  starts_afresh = each(false, true)
  had = if starts_afresh { (Set<Text>(), Set<Text>()) } else { saved_names(tab) }
  for headings in ["OS,Python", "python,Format", "Format,CPU,Minutes"] {
    for rows in ["linux,3.1", "3.10,3.10\n3.1,Linux", "FITS,\nfits,\n\"a, b\""] {
      paste_rows(tab, "{headings}\n{rows}")
      if starts_afresh { tab.click("Start a new plan from these rows") }
      (settings, values) = (listed(tab, "New settings"), listed(tab, "New values"))
      tab.click(if starts_afresh { "Replace my plan" } else { "Add to my plan" })
      has = saved_names(tab)
      expect settings == has.0.difference(had.0).keys() and values == has.1.difference(had.1).keys()
      tab.click("Undo")
    }
  }
}

test "the most rows can be imported into the largest plan, with every version shortened" {
  set_time_limit(180s)
  names = List.filled_by(12, i => "s{i}")
  versions = List.filled_by(10, n => "{n}.10").join(" ")
  settings = names.map(name => "{name} {versions}")
  tab = open_file(to_file(plan_of(settings.map(it => it[..]))))
  wait_for_notices_to_go(tab)  // One would cover the button of so tall a dialog.
  rows = List.filled_by(1000, n => List.filled(12, "{n % 10}.1").join(","))
  paste_rows(tab, "{names.join(",")}\n{rows.join("\n")}")
  expect listed(tab, "Shortened versions").size == 120 and listed(tab, "New values").is_empty()
  tab.click("Add to my plan")
  expect covered(tab) == "660 of 6,600"
}

// The file of a plan with one job, (a1, b1), after a change by hand.
fn edited_file(from: Str, to: Str) -> Text {
  var small = plan_of(["A a1 a2", "B b1 b2"])
  small.add_job([:chosen(2), :chosen(5)])
  file = json.encode(small)
  expect file.contains(from)
  file.replace(from, to)
}

test "a job, a value and a setting can be added to a plan file, whatever its next id" {
  set_time_limit(120s)
  next_id = each(Int.max_value(), Int.max_value() - 1, 1 << 62, 1 << 53)
  tab = open_file(edited_file(`"next_id":8`, `"next_id":` + "{next_id}"))
  tab.click("Add a job")
  expect job_rows(tab) == ["a1 b1", "_ _"]
  show_tab(tab, "Settings")
  enter(tab, "New values of A", "a3")
  expect covered(tab) == "1 of 6"
  enter(tab, "New setting", "C")
  show_tab(tab, "Jobs")
  expect job_rows(tab) == ["a1 b1 _", "_ _ _"]
}

test "a cell that a file calls mistyped is read as the value that it names" {
  tab = open_file(edited_file(`{"chosen":2}`, `{"unknown": "a1"}`))
  expect covered(tab) == "1 of 4" and contributions(tab) == ["1 pair"]
}

// Each id that's written with a # is counted from `first`, and the names and cells are all odd.
fn odd_file(first: Int) -> Text {
  var file: Text = `{"next_id":#7,"budget":0,"space":{"settings":[`
    + `{"id":#1,"name":" Minutes ","values":[{"id":#1,"name":" 3.10"},{"id":#0,"name":"a\nb"}]},`
    + `{"id":#2,"name":"<b>","values":[{"id":#3,"name":"?","extra_minutes":100000},{"id":#4,"name":"x"}]}`
    + `],"bans":[{"pair":{"low":#0,"high":#3}}]},"jobs":[`
    + `{"id":#1,"cells":[{"chosen":#1},{"chosen":#3}]},`
    + `{"id":#6,"cells":[{"unknown":""},{"unknown":" y "}]}]}`
  for n in 0..8 { file = file.replace("#{n}", "{first + n}") }
  file
}

test "whatever is clicked or typed in an oddly written plan file, the page doesn't panic" {
  set_time_limit(240s)
  tab = open_file(odd_file(each(Int.min_value(), -2, (1 << 62) - 8, Int.max_value() - 7)))
  expect covered(tab) == "1 of 3"
  tab.click("Add all 2")
  expect covered(tab) == "3 of 3"
  for part in ["Forbidden pairs", "Settings"] { show_tab(tab, part) }
  tab.run_random_steps(25)
}

fn paste_times(tab: BrowserTab, rows: Str) {
  for step in ["Import", "Update my jobs' times"] { tab.click(step) }
  tab.paste("Text to import", rows)
}

test "an update of the times lists what it would change, changes just that, and is one step" {
  set_time_limit(120s)
  rows = """
    Python,System,Format,Minutes
    3.1,linux,FITS,24
    3.10,Linux,FITS,27
    3.12,Windows,FITS,50
    3.12,Windows,HDF5,
    3.12,Linx,FITS,9
    3.10,Windows,FITS,44
    """
  tab = open_measured_plan()
  (jobs, names) = (job_rows(tab), saved_names(tab))
  paste_times(tab, rows)
  expect tab.texts(css(".preview p"))
    == ["This changes 2 jobs' times. The running time goes from 3 h 20 min to 3 h 40 min."]
  expect listed(tab, "Changed times")
    == ["Job 1 from 20 to 26 min", "Job 4 from no entered time to 50 min"]
  expect listed(tab, "Rows that match no job")
    == ["Row 5: 3.12, Linx, FITS, 9", "Row 6: 3.10, Windows, FITS, 44"]
  expect listed(tab, "Shortened versions") == ["3.1 is read as Python 3.10"]
  tab.click("Update the times")
  expect job_minutes(tab) == "26 61 ~38 50 ~45" and running_time(tab) == "3 h 40 min"
  expect job_rows(tab) == jobs and saved_names(tab) == names

  paste_times(tab, rows)
  expect tab.texts(css(".preview p"))
    == ["Nothing would change. The running time stays at 3 h 40 min."]
  expect tab.is_disabled("Update the times") and listed(tab, "Rows that match no job").size == 2
  tab.click("Cancel")
  tab.click("Undo")
  expect job_minutes(tab) == "20 61 ~20 ~59 ~40" and running_time(tab) == "3 h 20 min"
}

test "an update with the wrong headings or minutes, or from a plan file, is refused" {
  set_time_limit(120s)
  tab = open_measured_plan()
  for (rows, reason) in [
    ("System,Python,Format\nLinux,3.10,FITS", "“Minutes” is missing."),
    ("System,Python,Minutes\nLinux,3.10,24", "“Format” is missing."),
    ("System,Python,Format,Runner,Minutes\nLinux,3.10,FITS,a,24", "“Runner” is unknown."),
    ("System,Python,Format,Minutes\nLinux,3.10,FITS,24\nLinux,3.12,FITS,12.5", "“12.5” isn't"),
    (to_file(plan_of(["A a1"])), "That's a plan file"),
  ] {
    paste_times(tab, rows)
    expect tab.texts(css(".preview p.danger"))[0].starts_with(reason)
    expect tab.is_disabled("Update the times")
    tab.click("Cancel")
    expect job_minutes(tab) == "20 61 ~20 ~59 ~40"
  }
}

test "an update skips a row that's a cell short, and doesn't list it" {
  tab = open_tab("/")
  paste_times(
    tab,
    "System,Processor,Python,NumPy,Format,Minutes\nLinux,s390x,3.11,2.2,240\nLinux,x86-64,3.12,2.2,FITS,9",
  )
  expect listed(tab, "Changed times") == ["Job 1 from no entered time to 9 min"]
  expect listed(tab, "Rows that match no job").is_empty()
  expect preview(tab)
    == "This changes 1 job's time. The running time goes from 2 h 24 min to 2 h 34 min."
}

test "an update can change a job's time and leave the running time as it was" {
  tab = open_jobs(["A a1"], "A\na1")
  paste_times(tab, "A,Minutes\na1,5")
  expect tab.texts(css(".preview p"))
    == ["This changes 1 job's time. The running time stays at 5 min."]
  tab.click("Update the times")
  expect job_minutes(tab) == "5"
}

test "the most rows can update half of 1,000 jobs, and the other half learn from them" {
  set_time_limit(180s)
  rows = List.filled_by(1000, n => "{n / 100},{n / 10 % 10},{n % 10}")
  settings = ["A", "B", "C"].map(name => "{name} 0 1 2 3 4 5 6 7 8 9")
  tab = open_jobs(settings.map(it => it[..]), "A,B,C\n{rows.join("\n")}")
  wait_for_notices_to_go(tab)
  times = List.filled_by(1000, n => "{rows[n / 2 * 2]},{10 + n % 2}")
  paste_times(tab, "A,B,C,Minutes\n{times.join("\n")}")
  expect listed(tab, "Changed times").size == 500
  expect tab.has_text(css(".preview p"), "from 83 h 20 min to 183 h 20 min")
  tab.click("Update the times")
  expect running_time(tab) == "183 h 20 min"
}
