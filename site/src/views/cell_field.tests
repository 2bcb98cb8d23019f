import test_tabs { BrowserTab, css, open_tab }
import ../helpers {
  contributions, covered, enter, figures, job_minutes, job_rows, notices, open_measured_plan,
  running_time, show_tab,
}

with test_tabs

fn suggestions(tab: BrowserTab) -> List<(Text, Text)> {
  (names, notes) = (tab.texts(css(".suggestions .name")), tab.texts(css(".suggestions small")))
  List.filled_by(names.size, i => (names[i], notes[i]))
}

test "suggestions are ranked by the coverage they add, and picking one adds just that" {
  tab = open_tab("/")
  tab.click("Format of job 9")
  expect suggestions(tab)
    == [("ASDF", "+3 pairs"), ("VOTable", "+2 pairs"), ("HDF5", "+1 pair"), ("FITS", "current")]
  tab.click(css(".suggestions .name", text: "ASDF"))
  expect covered(tab) == "67 of 94" and contributions(tab)[8] == "3 pairs"
  tab.click("Format of job 9")
  expect suggestions(tab)
    == [("ASDF", "current"), ("VOTable", "−1 pair"), ("HDF5", "−2 pairs"), ("FITS", "−3 pairs")]
}

test "suggestions warn of forbidden values and dead ends" {
  tab = open_tab("/")
  tab.click("Add a job")
  enter(tab, "Processor of job 11", "s390x")
  tab.click("NumPy of job 11")
  expect suggestions(tab)[2] == ("nightly", "can't be finished")
  tab.click("Python of job 11")
  expect suggestions(tab)[1..] == [("3.12", "not with s390x"), ("3.13", "not with s390x")]
}

test "a job is typed from the keyboard, and earns nothing until it's finished" {
  tab = open_tab("/")
  tab.click("Add a job")
  for (setting, start) in [
    ("System", "win"), ("Processor", "x"), ("Python", "13"), ("NumPy", "ni"),
  ] {
    expect tab.is_focused("{setting} of job 11")
    enter(tab, "{setting} of job 11", start)
  }

  expect covered(tab) == "64 of 94" and contributions(tab)[10] == "Unfinished"
  tab.type("Format of job 11", "as")
  tab.press("tab")
  expect job_rows(tab)[10] == "Windows x86-64 3.13 nightly ASDF"

  // The new pairs are Windows with 3.13, and ASDF with each of the other four.
  expect covered(tab) == "69 of 94" and running_time(tab) == "2 h 41 min"
}

test "a row can be typed with Tab between its cells, as in a spreadsheet" {
  tab = open_tab("/")
  tab.click("Add a job")
  for key in "lin\tarm\t12\t2.2\thdf\t".chars {
    tab.press(if key == '\t' { "tab" } else { "{key}" })
  }

  expect job_rows(tab)[10] == "Linux arm64 3.12 2.2 HDF5"
}

test "whatever was typed, one press of Enter or Tab keeps it and leaves the cell" {
  set_time_limit(240s)
  tab = open_tab("/")

  // In a sorted table, the row moves as its cell changes.
  if each(false, true) { tab.click("Only here") }
  for (key, next) in [("enter", "Python"), ("tab", "Python"), ("shift+tab", "System")] {
    for (typed, kept) in [
      ("x86-64", "x86-64"), ("arm", "arm64"), ("ARM64", "arm64"), ("vax", "vax"), ("", ""),
    ] {
      tab.type("Processor of job 3", typed)
      tab.press(key)
      expect tab.value("Processor of job 3") == kept
      expect tab.is_focused("{next} of job 3")
    }
  }
}

test "a typo is kept and marked, and takes away the job's coverage until it's mended" {
  tab = open_tab("/")
  enter(tab, "System of job 3", "Linxu")
  expect tab.value("System of job 3") == "Linxu" and contributions(tab)[2] == "Invalid"
  expect tab.attribute("System of job 3", "aria-invalid") == "true"
  expect covered(tab) == "54 of 94"
  enter(tab, "System of job 3", "linux")
  expect covered(tab) == "64 of 94"
}

test "both halves of a forbidden pair are marked" {
  tab = open_tab("/")
  expect tab.count(css("input[aria-invalid=true]")) == 2
  expect ["Python", "NumPy"].all(
    name => tab.attribute("{name} of job 10", "aria-invalid") == "true"
  )
}

test "Escape drops what was typed, leaving keeps it, and an emptied cell is blank" {
  tab = open_tab("/")
  tab.type("Format of job 1", "hd")
  tab.press("escape")
  expect tab.value("Format of job 1") == "FITS"
  tab.type("Format of job 1", "asdf")
  tab.focus("Budget in minutes")
  enter(tab, "System of job 1", "")
  expect job_rows(tab)[0] == "_ x86-64 3.12 2.2 ASDF"
}

test "a changed job loses its time, with a notice, and one Undo restores both" {
  set_time_limit(120s)
  tab = open_measured_plan()
  if each(true, false) {
    enter(tab, "Python of job 2", "3.10")
  } else {
    tab.click("Python of job 2")
    tab.click(css(".suggestions .name", text: "3.10"))
  }

  expect notices(tab) == ["Job 2 changed, so its time of 61 min was dropped. Undo restores both."]
  expect job_minutes(tab) == "20 ~22 ~20 ~20 ~20" and running_time(tab) == "1 h 42 min"
  tab.click("Undo")
  expect tab.value("Python of job 2") == "3.12" and job_minutes(tab) == "20 61 ~20 ~59 ~40"
}

test "a job keeps its time through the same value, a renaming, a new setting and its only value" {
  set_time_limit(120s)
  tab = open_measured_plan()
  enter(tab, "System of job 2", "windows")
  tab.type("System of job 2", "win")
  tab.click(css(".suggestions .name", text: "Windows"))
  enter(tab, "System of job 3", "Windows")  // This job has no time to lose.
  show_tab(tab, "Settings")
  enter(tab, "Name of Format HDF5", "H5")
  enter(tab, "New setting", "Compiler")
  enter(tab, "New values of Compiler", "gcc")
  show_tab(tab, "Jobs")
  enter(tab, "Compiler of job 1", "gcc")
  tab.click("Fill in the blanks")
  expect job_rows(tab)[..2] == ["Linux 3.10 FITS gcc", "Windows 3.12 H5 gcc"]
  expect job_minutes(tab).starts_with("20 61 ~") and notices(tab).is_empty()
}

test "the arrow keys pick a suggestion, and Tab alone changes nothing" {
  tab = open_tab("/")
  tab.focus("NumPy of job 9")
  tab.press("tab")
  expect tab.is_focused("Format of job 9") and tab.is_disabled("Undo")
  for key in ["down", "down", "enter"] { tab.press(key) }
  expect job_rows(tab)[8] == "Windows x86-64 3.12 2.2 VOTable"
}

test "a whole name is taken before a longer one that would add more" {
  tab = open_tab("/")
  show_tab(tab, "Settings")
  enter(tab, "New values of Format", "FITS.gz")
  show_tab(tab, "Jobs")
  tab.type("Format of job 9", "fit")
  expect suggestions(tab) == [("FITS.gz", "+4 pairs"), ("FITS", "current")]
  enter(tab, "Format of job 9", "fits")
  expect tab.value("Format of job 9") == "FITS"
}

test "a name that begins with what's typed is taken before one that only contains it" {
  tab = open_tab("/")
  tab.click("NumPy of job 1")
  tab.press("2")
  expect tab.texts(css(".suggestions .name")) == ["2.2", "1.26"]
  key = each("enter", "tab")
  tab.press(key)
  expect tab.value("NumPy of job 1") == "2.2"
  for (cell, typed, kept) in [("NumPy of job 1", "26", "1.26"), ("Python of job 2", "12", "3.12")] {
    tab.type(cell, typed)
    tab.press(key)
    expect tab.value(cell) == kept
  }
}

test "a new job and the value that's typed in it are one step of Undo each" {
  tab = open_tab("/")
  tab.click("Add a job")
  enter(tab, "System of job 11", "win")
  tab.press("ctrl+z")
  expect job_rows(tab)[10..] == ["_ _ _ _ _"]
  tab.press("ctrl+z")
  expect job_rows(tab).size == 10
  for _ in 0..2 { tab.press("ctrl+shift+z") }
  expect job_rows(tab)[10..] == ["Windows _ _ _ _"] and figures(tab) == "64 of 94, 2 h 38 min"
}
