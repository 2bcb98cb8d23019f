import test_tabs { BrowserTab, css, open_tab }
import ../helpers {
  contributions, covered, enter, figures, forbidden_count, job_minutes, job_rows, notices,
  open_jobs, open_rows, pairs_tried, running_time, show_tab,
}

with test_tabs

fn notes(tab: BrowserTab, kind: Str) -> List<Text> { tab.texts(css(".note.{kind} p")) }

test "a forbidden pair is explained, until the job is mended" {
  tab = open_tab("/")
  expect notes(tab, "mistake") == [
    "Job 10 has Python 3.13 with NumPy 1.26, which is forbidden. NumPy 1.26 has no wheels for 3.13",
  ]
  enter(tab, "NumPy of job 10", "2.2")
  expect notes(tab, "mistake").is_empty()
  expect covered(tab) == "{pairs_tried(job_rows(tab)).size} of 94"
}

test "a name that's new can be made a value, for every job that has it" {
  tab = open_tab("/")
  enter(tab, "Format of job 2", "Zarr")
  enter(tab, "Format of job 9", "zarr")
  expect notes(tab, "mistake")[1..] == ["Jobs 2 and 9 have “Zarr”, which isn't a value of Format."]
  tab.click("Add Zarr to Format")
  expect notes(tab, "mistake").size == 1 and tab.value("Format of job 9") == "Zarr"
  expect covered(tab) == "{pairs_tried(job_rows(tab)).size} of 106"
}

test "a deleted value that's made again has neither its forbidden pairs nor its extra minutes" {
  tab = open_tab("/")
  show_tab(tab, "Settings")
  tab.click("Delete Processor s390x")
  show_tab(tab, "Jobs")
  tab.click("Add s390x to Processor")
  expect forbidden_count(tab) == "3" and tab.attribute("Minutes of job 4", "placeholder") == "~8"
  expect figures(tab) == "64 of 99, 2 h 2 min"
}

test "blanks are filled with allowed values, and a dead end is pointed out" {
  tab = open_tab("/")
  for number in [11, 12] {
    tab.click("Add a job")
    enter(tab, "Processor of job {number}", "s390x")
  }

  enter(tab, "NumPy of job 12", "nightly")
  tab.press("escape")
  expect tab.is_visible("Job 11 is unfinished, and earns no coverage yet.")
  expect notes(tab, "mistake")[1..] == ["Job 12 has blanks that no allowed values were found for."]
  tab.click("Fill in the blanks")
  expect job_rows(tab)[10..] == ["Linux s390x 3.11 1.26 VOTable", "_ s390x _ nightly _"]
}

test "a job that's filled in loses its time, with a notice, and one Undo restores both" {
  tab = open_tab("/")
  enter(tab, "Budget in minutes", "120")
  tab.click("Add a job")
  for (column, typed) in [
    ("System", "Linux"), ("Python", "3.11"), ("NumPy", "1.26"), ("Format", "ASDF"),
    ("Minutes", "9"),
  ] {
    enter(tab, "{column} of job 11", typed)
  }

  expect running_time(tab) == "2 h 33 min"
  tab.click("Fill in the blanks")
  expect job_rows(tab)[10] == "Linux s390x 3.11 1.26 ASDF"
  expect job_minutes(tab) == "~8 ~8 ~13 ~30 ~12 ~12 ~16 ~17 ~14 ~14 ~30"
  expect notices(tab) == [
    "1 time was dropped, since the page chose its job's values. Undo restores the blanks and the time.",
  ]
  expect covered(tab) == "68 of 94" and running_time(tab) == "2 h 54 min"
  expect tab.texts(css(".time .verdict")) == ["54 min over budget"]

  tab.click("Undo")
  expect job_rows(tab)[10] == "Linux _ 3.11 1.26 ASDF" and tab.value("Minutes of job 11") == "9"
  enter(tab, "Processor of job 11", "x86-64")
  expect tab.value("Minutes of job 11") == "9"
  expect covered(tab) == "67 of 94" and running_time(tab) == "2 h 43 min"
}

test "jobs that are filled in keep their times only if the setting has just one value" {
  tab = open_rows("OS,Py,Minutes\nLinux,3.11,20\nLinux,3.11,30\nmacOS,3.12,10")
  show_tab(tab, "Settings")
  enter(tab, "New setting", "Deps")
  enter(tab, "New values of Deps", "all")
  show_tab(tab, "Jobs")
  tab.click("Fill in the blanks")
  expect job_minutes(tab) == "20 30 10" and covered(tab) == "6 of 8" and notices(tab).is_empty()

  tab.click("Undo")
  show_tab(tab, "Settings")
  enter(tab, "New values of Deps", "minimal")
  show_tab(tab, "Jobs")
  enter(tab, "Deps of job 1", "all")
  tab.click("Fill in the blanks")
  expect job_minutes(tab) == "20 ~20 ~20"
  expect notices(tab) == [
    "2 times were dropped, since the page chose their jobs' values. Undo restores the blanks and the times.",
  ]
}

test "a spare job is removed with no loss, unless it's pinned" {
  tab = open_tab("/")
  expect notes(tab, "saving") == [
    "Job 9 is spare. Removing it saves 14 min and loses no pair. "
      + "The running time goes from 2 h 24 min to 2 h 10 min.",
  ]
  tab.click("Pin job 9")
  expect notes(tab, "saving").is_empty() and contributions(tab)[8] == "0 pairs"
  tab.click("Pin job 9")
  enter(tab, "Minutes of job 9", "90")

  // The other nine jobs are each estimated at 76 minutes more for as long as this one is there.
  expect notes(tab, "saving") == [
    "Job 9 is spare. Removing it saves 12 h 54 min and loses no pair. "
      + "The running time goes from 15 h 4 min to 2 h 10 min.",
  ]
  tab.click("Remove it")
  expect covered(tab) == "64 of 94" and running_time(tab) == "2 h 10 min"
}

test "of two jobs that each add nothing, only one is removed if the other is then needed" {
  tab = open_tab("/")
  before = job_rows(tab)
  tab.click("Add a job")
  for (setting, name) in [
    ("System", "Linux"), ("Processor", "s390x"), ("Python", "3.11"), ("NumPy", "2.2"),
    ("Format", "FITS"),
  ] {
    enter(tab, "{setting} of job 11", name)
  }

  expect contributions(tab)[3] == "0 pairs" and contributions(tab)[10] == "Spare"
  expect notes(tab, "saving") == [
    "Jobs 9 and 11 are spare. Removing them together saves 44 min and loses no pair. "
      + "The running time goes from 2 h 54 min to 2 h 10 min.",
  ]
  tab.click("Remove all 2")
  expect job_rows(tab) == before[..8] + before[9..] and covered(tab) == "64 of 94"
}

test "the note on spare jobs gives the real change in the running time, whichever way it goes" {
  set_time_limit(120s)
  tab = open_jobs(["A a1 a2", "B b1 b2"], "A,B,Minutes\na1,b1,30\na1,b1,10\na2,b2,")
  expect job_minutes(tab) == "30 10 ~20"
  expect notes(tab, "saving") == [
    "Job 1 is spare. Removing it saves 40 min and loses no pair. "
      + "The running time goes from 1 h to 20 min.",
  ]
  tab.click("Remove it")
  expect running_time(tab) == "20 min"
  tab.click("Undo")

  tab.click("Pin job 1")
  enter(tab, "Minutes of job 1", "50")
  expect notes(tab, "saving") == [
    "Job 2 is spare. Removing it loses no pair, but adds 10 min, since other jobs' estimates rise. "
      + "The running time goes from 1 h 30 min to 1 h 40 min.",
  ]
  tab.click("Remove it")
  expect running_time(tab) == "1 h 40 min"
  tab.click("Undo")

  enter(tab, "Minutes of job 1", "30")
  expect notes(tab, "saving") == [
    "Job 2 is spare. Removing it saves no time and loses no pair. The running time stays at 1 h.",
  ]
  tab.click("Remove it")
  expect running_time(tab) == "1 h"
}
