import test_tabs { BrowserTab, css, open_blank_tab, open_tab }
import ../helpers { covered, enter, job_rows, running_time, show_tab }

with test_tabs

fn preview(tab: BrowserTab) -> Text { tab.texts(css(".preview p")).join("") }

test "a plan is built from nothing" {
  tab = open_tab("/")
  tab.click("New")
  tab.click("A blank plan")
  expect covered(tab) == "0 of 0" and running_time(tab) == "0 min"
  expect tab.is_visible("The map appears once two settings have values.")
  show_tab(tab, "Jobs")
  tab.click("Add settings")
  for (name, values) in [("OS", "Linux, macOS"), ("CPU", "x86, arm"), ("Format", "FITS, HDF5")] {
    enter(tab, "New setting", name)
    enter(tab, "New values of {name}", values)
  }

  show_tab(tab, "Jobs")
  expect covered(tab) == "0 of 12" and tab.has_text(css(".typed"), "There are no jobs yet.")
  tab.click("Add all 4")
  expect covered(tab) == "12 of 12" and running_time(tab) == "20 min"
}

test "it asks before replacing someone's own work" {
  tab = open_tab("/")
  expect tab.is_visible("Example plan")
  tab.click("Delete job 3")
  expect not tab.is_visible("Example plan")
  for (answer, coverage) in [("Cancel", "54 of 94"), ("Replace", "64 of 94")] {
    tab.click("New")
    tab.click("The astronomy example")
    tab.click(answer)
    expect covered(tab) == coverage
  }
}

test "pasted rows are previewed, and then added as one step" {
  tab = open_tab("/")
  tab.click("Import")
  expect tab.is_disabled("Add to my plan")
  tab.type("Text to import", "Format,Format\nFITS,FITS")
  expect preview(tab) == "Two columns are headed “Format”." and tab.is_disabled("Add to my plan")
  tab.type("Text to import", "Format,System,Minutes\nZarr,linux,6")
  expect preview(tab) == "This adds 1 job, 0 settings and 1 value to your plan."
  tab.click("Add to my plan")
  expect job_rows(tab)[10..] == ["Linux _ _ _ Zarr"] and running_time(tab) == "2 h 30 min"
  tab.click("Undo")
  expect covered(tab) == "64 of 94" and running_time(tab) == "2 h 24 min"
}

test "rows can start a new plan" {
  tab = open_tab("/")
  tab.click("Import")
  tab.paste("Text to import", "OS\tCPU\nLinux\tx86\nmacOS\tarm")
  tab.click("Start a new plan from these rows")
  expect preview(tab) == "This replaces your plan with one of 2 jobs, 2 settings and 4 values."
  tab.click("Replace my plan")
  expect job_rows(tab) == ["Linux x86", "macOS arm"] and covered(tab) == "2 of 4"
}

test "the matrix leaves out the invalid job, and says so" {
  tab = open_tab("/")
  tab.click("Export")
  expect tab.is_visible("Job 10 isn't valid, so it's left out.")
  tab.click("Download")
  lines = tab.downloads()[0].text().lines()
  expect lines.size == 3 + 9
  expect lines[6]
    == `      - { "System": "Linux", "Processor": "s390x", "Python": "3.11", "NumPy": "2.2", "Format": "FITS" }`
}

test "a plan file takes the whole plan to another browser" {
  tab = open_tab("/")
  tab.click("Delete job 3")
  tab.click("Export")
  tab.click("Plan file")
  tab.click("Download")
  other = open_tab("/", browser: "laptop")
  other.add_file("plan.json", "application/json", tab.downloads()[0].text().bytes)
  other.click("Import")
  other.type(css("input[type=file]"), "plan.json")
  other.click("Replace my plan")
  expect covered(other) == "54 of 94" and other.value("Budget in minutes") == "300"
}

test "a saved plan that can't be read is reported" {
  tab = open_tab("/")
  warning = "The plan that was saved in this browser can't be read, so this is the example."
  expect not tab.is_visible(warning)
  tab.store(:local, "plan", "\{oops")
  tab.reload()
  expect tab.is_visible(warning) and covered(tab) == "64 of 94"
}

test "a plan that was saved with a job's cells swapped still opens, and says what's wrong" {
  tab = open_tab("/")
  settings = `{"id":1,"name":"OS","values":[{"id":2,"name":"Linux"}]},`
    + `{"id":3,"name":"Format","values":[{"id":4,"name":"FITS"}]}`
  job = `{"id":5,"cells":[{"chosen":4},{"chosen":2}]}`
  tab.store(
    :local,
    "plan",
    `{"next_id":6,"space":{"settings":[` + settings + `]},"jobs":[` + job + "]}",
  )
  tab.reload()
  expect covered(tab) == "0 of 1" and tab.texts(css("td.alone")) == ["Invalid"]
  expect tab.texts(css(".note.mistake p")) == [
    "Job 1 has “FITS”, which isn't a value of OS.",
    "Job 1 has “Linux”, which isn't a value of Format.",
  ]
}

test "the title stays clear of the buttons, and on a phone a tap on Undo takes back a change" {
  set_time_limit(120s)

  // The buttons are larger on a touch screen.
  tab = open_blank_tab()
  if each(true, false) { tab.add_touch_screen() }
  tab.visit("/")
  for width in [320, 360, 390, 412, 432, 433, 640, 641, 768, 1280] {
    tab.resize(width, 740)
    (title, buttons) = (tab.bounding_box(css("h1")), tab.bounding_boxes(css(".top > button")))
    expect buttons.size == 5 and not buttons.any(button => button.overlaps(title))
    expect not tab.overflows_horizontally(css("h1")) and not tab.overflows_horizontally(css(".top"))
  }

  tab.resize(360, 740)
  tab.tap("Delete job 3")
  expect covered(tab) == "54 of 94"
  tab.tap("Undo")
  expect covered(tab) == "64 of 94"
}
