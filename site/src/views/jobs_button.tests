import test_tabs { BrowserTab, css }
import ../helpers { covered, job_minutes, job_rows, notices, open_rows, running_time }

with test_tabs

const plan_a = "OS,Py,Minutes\nLinux,3.11,20\nLinux,3.11,30\nmacOS,3.12,10"
const plan_b = "OS,Py,Minutes\nLinux,3.11,10\nmacOS,3.12,20\nWindows,3.13,30"
const look_again = "Those jobs have just changed, so none was added or removed. Look again."

fn first_proposal(tab: BrowserTab) -> Text {
  tab.texts(css(".proposed tr[aria-rowindex='2'] :is(td.setting, td.minutes)")).join(" ")
}

test "if typing makes another job the spare one, the click removes nothing" {
  tab = open_rows(plan_a)
  expect tab.has_text(css(".saving"), "Job 2 is spare")
  tab.type("Minutes of job 1", "45")
  tab.click("Remove it")
  expect job_minutes(tab) == "45 30 10" and notices(tab) == [look_again]
  expect tab.has_text(css(".saving"), "Job 1 is spare")
  tab.click("Remove it")
  expect job_minutes(tab) == "30 10" and running_time(tab) == "40 min"
}

test "if typing leaves the same job spare, the click removes it" {
  tab = open_rows(plan_a)
  tab.type("Minutes of job 1", "25")
  tab.click("Remove it")
  expect job_minutes(tab) == "25 10" and running_time(tab) == "35 min"
  expect notices(tab) == ["Removed 1 job, and lost no coverage."]
}

test "if typing puts another proposal in the row, the click adds nothing" {
  tab = open_rows(plan_b)
  expect first_proposal(tab) == "Linux 3.12 ~15"
  tab.type("Minutes of job 1", "90")
  tab.click("Add proposal 1")
  expect job_rows(tab).size == 3 and covered(tab) == "3 of 9" and running_time(tab) == "2 h 20 min"
  expect notices(tab) == [look_again] and first_proposal(tab) == "macOS 3.13 ~25"
}
