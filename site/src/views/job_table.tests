import test_tabs { css, open_tab, wait }
import ../helpers {
  contributions, covered, enter, job_minutes, job_rows, open_measured_plan, running_time,
}

with test_tabs

test "each job shows what it alone covers, and the column sorts" {
  tab = open_tab("/")
  expect job_rows(tab)[3] == "Linux s390x 3.11 2.2 FITS"
  expect contributions(tab) == [
    "1 pair", "4 pairs", "10 pairs", "4 pairs", "10 pairs", "9 pairs", "5 pairs", "4 pairs",
    "Spare", "Invalid",
  ]
  tab.click("Only here")
  expect tab.texts(css("td.job-number"))[..3] == ["9", "10", "1"]
  tab.click(css(".typed th button", text: "Minutes"))
  expect tab.texts(css(".typed td.job-number"))
    == ["1", "2", "5", "6", "3", "9", "10", "7", "8", "4"]
}

test "a time that's entered replaces the estimate, and deleting a job takes off its time" {
  tab = open_tab("/")
  expect tab.attribute("Minutes of job 4", "placeholder") == "~30"
  enter(tab, "Minutes of job 4", "45")

  // It took 15 minutes more than its formula time, and so all ten jobs are taken to.
  expect running_time(tab) == "4 h 54 min"
  enter(tab, "Minutes of job 4", "-5")
  expect running_time(tab) == "4 h 54 min"
  tab.click("Delete job 4")
  expect running_time(tab) == "1 h 54 min" and covered(tab) == "60 of 94"
  expect job_rows(tab)[3] == "macOS arm64 3.12 1.26 ASDF"
}

test "untimed jobs learn from their nearest measured jobs, and a forbidden one teaches nothing" {
  tab = open_measured_plan()
  expect job_minutes(tab) == "20 61 ~20 ~59 ~40" and running_time(tab) == "3 h 20 min"
  tab.click(css(".typed th button", text: "Minutes"))
  expect tab.texts(css(".typed td.job-number")) == ["1", "3", "5", "4", "2"]
  tab.click(css(".typed th button", text: "Job"))

  tab.click("System Windows with Format HDF5: 1 job")
  tab.click("Forbid this pair")
  expect job_minutes(tab) == "20 61 ~20 ~20 ~20" and running_time(tab) == "2 h 21 min"
}

test "a job that's far quicker than its formula time takes no estimate below both" {
  tab = open_tab("/")
  enter(tab, "Minutes of job 4", "12")
  expect job_minutes(tab) == "~8 ~8 ~12 12 ~12 ~12 ~12 ~12 ~12 ~12"
  expect running_time(tab) == "1 h 52 min"
}

test "in a long table, sorted or not, a new job comes last and has the focus" {
  set_time_limit(180s)
  tab = open_tab("/")
  tab.click("Import")
  rows = "Linux,x86-64,3.12,2.2,FITS\n".repeat(200)
  tab.paste("Text to import", "System,Processor,Python,NumPy,Format\n{rows}")
  tab.click("Add to my plan")
  heading = each("", "Job", "Minutes", "Only here")
  if heading != "" { tab.click(css(".typed th button", text: heading)) }

  // A long table measures its rows as they come into view, so scroll down first, as a person would.
  tab.hover("Add a job")
  wait(1s)
  tab.click("Add a job")
  wait(1s)
  expect tab.is_focused("System of job 211")
  expect tab.texts(css(".typed td.job-number")).last() == "211"
}
