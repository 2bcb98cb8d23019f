// job_import.tests and time_import.tests each try all that a sheet refuses.
import json
import ./job_import { with_rows }
import ./plan { from_saved }
import ./time_import { with_times }
import ./worlds { plan_of }

const settings: List<Str> = ["OS Linux", "Python 3.10", "Format FITS"]

test "headings are matched with the settings, whatever their order and case" {
  sheet = Sheet.read("python,CPU,os,minutes\n3.1,3.1", plan_of(settings).space.settings, :jobs)
  expect sheet.headings == ["python", "CPU", "os"] and sheet.has_minutes
  expect sheet.places == [some(2), some(0), none]
  var readings = Set<Reading>()
  expect sheet.restored_row(0, edit readings) == ["3.10", "3.1"]
}

test "a saved setting with a blank name takes jobs under a blank heading, but not times" {
  saved = json.encode(plan_of(settings)).replace(`"OS"`, `""`)
  old_plan = from_saved(saved) else panic("it wasn't read")
  rows = ",Python,Format,Minutes\nLinux,3.10,FITS,9"
  expect old_plan.space.is_valid(with_rows(old_plan, rows).plan.jobs[0].cells)
  expect with_times(old_plan, rows) fails ImportProblem { message: "Every column needs a heading." }
}
