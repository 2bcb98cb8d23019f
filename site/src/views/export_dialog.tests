import test_tabs { css, open_tab }
import ../helpers { covered }

with test_tabs

test "the matrix leaves out the invalid job, and says so" {
  tab = open_tab("/")
  tab.click("Export")
  expect tab.is_visible("Job 10 isn't valid, so it's left out.")
  tab.click("Download")
  lines = tab.downloads()[0].text().lines()
  expect lines.size == 3 + 9
  expect lines[6]
    == `      - { "System": "Linux", "Processor": "s390x", "Python": "3.11", "NumPy": "2.2", "Format": "FITS" }`
}

test "a plan file takes the whole plan to another browser" {
  tab = open_tab("/")
  tab.click("Delete job 3")
  tab.click("Export")
  tab.click("Plan file")
  tab.click("Download")
  other = open_tab("/", browser: "laptop")
  other.add_file("plan.json", "application/json", tab.downloads()[0].text().bytes)
  other.click("Import")
  other.type(css("input[type=file]"), "plan.json")
  other.click("Replace my plan")
  expect covered(other) == "54 of 94" and other.value("Budget in minutes") == "300"
}
