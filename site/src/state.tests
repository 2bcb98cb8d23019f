import test_tabs { BrowserTab, becomes_true, css, open_tab }
import ./helpers { change_behind_its_back, covered, enter, job_rows, show_tab }

with test_tabs

test "changes are undone and redone one at a time, by button or by key" {
  tab = open_tab("/")
  before = job_rows(tab)
  expect tab.is_disabled("Undo")
  enter(tab, "Format of job 9", "ASDF")
  tab.click("Delete job 3")
  expect covered(tab) == "57 of 94"
  tab.click("Undo")
  expect covered(tab) == "67 of 94"
  tab.press("ctrl+z")
  expect job_rows(tab) == before and tab.is_disabled("Undo")
  tab.press("ctrl+shift+z")
  tab.click("Redo")
  expect covered(tab) == "57 of 94" and tab.is_disabled("Redo")
}

test "retyping the same value isn't a step to undo" {
  tab = open_tab("/")
  enter(tab, "Format of job 9", "fits")
  expect tab.value("Format of job 9") == "FITS" and tab.is_disabled("Undo")
}

test "two tabs share the plan, and neither can undo the other's work" {
  (first, second) = (open_tab("/"), open_tab("/"))
  first.type("Format of job 9", "ASDF")
  first.press("enter")
  first.type("System of job 3", "mac")
  second.click("Delete job 3")
  expect becomes_true(5s, () => covered(first) == "57 of 94")
  expect first.is_disabled("Undo") and job_rows(first) == job_rows(second)
}

test "a tab that has missed another's work doesn't erase it by an Undo or an import" {
  tab = open_tab("/")
  tab.click("Delete job 1")
  change_behind_its_back(tab, 777)
  if each(true, false) {
    tab.click("Undo")
  } else {
    tab.click("Import")
    tab.paste("Text to import", "System\nLinux")
    tab.click("Add to my plan")
  }

  tab.reload()
  expect tab.value("Budget in minutes") == "777"
}

type Deed =
  | undo
  | redo
  | start_over
  | import_rows
  | update_times
  | add_proposal
  | add_what_fits
  | add_job_for_pair
  | remove_spare
  | add_job
  | delete_job
  | type_cell
  | add_value
  | merge_values

// Takes all of a deed's steps but the last, and returns what's still to be clicked.
fn prepare(tab: BrowserTab, deed: Deed) -> Text {
  match deed {
    :undo => tab.click("Pin job 1")
    :redo => for step in ["Pin job 1", "Undo"] { tab.click(step) }
    :start_over => for step in ["New", "A blank plan"] { tab.click(step) }
    :import_rows => {
      tab.click("Import")
      tab.paste("Text to import", "System\nLinux")
    }
    :update_times => {
      for step in ["Import", "Update my jobs' times"] { tab.click(step) }
      tab.paste(
        "Text to import",
        "System,Processor,Python,NumPy,Format,Minutes\nLinux,s390x,3.11,2.2,FITS,9",
      )
    }
    :add_job_for_pair => tab.click("Processor s390x with Format ASDF")
    :type_cell => tab.click("Format of job 9")
    :add_value => {
      show_tab(tab, "Settings")
      tab.type("New values of Format", "Zarr")
    }
    :merge_values => {
      show_tab(tab, "Settings")
      enter(tab, "Name of Format HDF5", "FITS")
    }
    else => {}
  }

  match deed {
    :undo => "Undo"
    :redo => "Redo"
    :start_over => "Replace"
    :import_rows => "Add to my plan"
    :update_times => "Update the times"
    :add_proposal => "Add proposal 1"
    :add_what_fits => "Add what fits"
    :add_job_for_pair => "Add a job that does"
    :remove_spare => "Remove it"
    :add_job => "Add a job"
    :delete_job => "Delete job 2"
    :type_cell => css(".suggestions .name", text: "ASDF")
    :add_value => "Add: New values of Format"
    :merge_values => "Merge"
  }
}

test "nothing is done to a plan that the tab wasn't showing: it catches up, and says so" {
  set_time_limit(120s)
  deed = each(Deed.all)
  tab = open_tab("/")
  enter(tab, "Budget in minutes", "200")
  last_step = prepare(tab, deed)
  change_behind_its_back(tab, 150)
  theirs = tab.stored(:local, "plan")
  tab.click(last_step)
  expect tab.stored(:local, "plan") == theirs
  expect tab.texts(css(".time .headline")) == ["2 h 24 min of 2 h 30 min"]
  expect tab.count(css(".toast")) == 1 and tab.has_text(css(".toast"), "Another tab")
  expect tab.count(css(".top button:disabled")) == 2  // Undo and Redo

  // What was entered in a form is still there to send again.
  if deed == :import_rows { expect tab.value("Text to import") == "System\nLinux" }
  if deed == :add_value { expect tab.value("New values of Format") == "Zarr" }
}

test "a save that fails, or one that can't be read, isn't taken for another tab's work" {
  tab = open_tab("/")
  tab.click("Pin job 1")
  if each(true, false) {
    tab.set_storage_full(true)
  } else {
    tab.store(:local, "plan", "\{oops")
    tab.reload()
  }

  for step in ["Delete job 10", "Delete job 9", "Delete job 3", "Undo"] { tab.click(step) }
  expect job_rows(tab).size == 8 and covered(tab) == "64 of 94"
}

test "a saved plan that can't be read is reported" {
  tab = open_tab("/")
  warning = "The plan that was saved in this browser can't be read, so this is the example."
  expect not tab.is_visible(warning)
  tab.store(:local, "plan", "\{oops")
  tab.reload()
  expect tab.is_visible(warning) and covered(tab) == "64 of 94"
}

test "a plan that was saved with a job's cells swapped still opens, and says what's wrong" {
  tab = open_tab("/")
  settings = `{"id":1,"name":"OS","values":[{"id":2,"name":"Linux"}]},`
    + `{"id":3,"name":"Format","values":[{"id":4,"name":"FITS"}]}`
  job = `{"id":5,"cells":[{"chosen":4},{"chosen":2}]}`
  tab.store(
    :local,
    "plan",
    `{"next_id":6,"space":{"settings":[` + settings + `]},"jobs":[` + job + "]}",
  )
  tab.reload()
  expect covered(tab) == "0 of 1" and tab.texts(css("td.alone")) == ["Invalid"]
  expect tab.texts(css(".note.mistake p")) == [
    "Job 1 has “FITS”, which isn't a value of OS.",
    "Job 1 has “Linux”, which isn't a value of Format.",
  ]
}
