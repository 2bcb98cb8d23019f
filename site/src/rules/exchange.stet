// Reads a spreadsheet's rows into a plan.
import csv
import unicode
import ./import_problem { ImportProblem }
import ./plan { Plan, TimeChange, Timing, cell_for, is_same_name, keeps_cells }
import ./plan_files { is_plan_file }
import ./space { Minutes, Setting }
import ./versions { Reading, full_name }

part exchange_times

pub const minutes_heading = "Minutes"

// More than this is surely the wrong file, and would stall the page.
const max_imported_jobs = 1000

// `plan` has all that `earlier` had, in the same places, and forbids just the same pairs.
spec fn only_adds_to(plan: Plan, earlier: Plan) -> Bool {
  plan.space.bans == earlier.space.bans
    and plan.space.base_minutes == earlier.space.base_minutes
    and plan.budget == earlier.budget
    and keeps_cells(plan.space, plan.jobs, earlier.jobs)
    and plan.space.settings.size >= earlier.space.settings.size
    and every i, setting in earlier.space.settings {
      grown = plan.space.settings[i]
      grown.id == setting.id
        and grown.name == setting.name
        and grown.values.size >= setting.values.size
        and every place, value in setting.values { grown.values[place] == value }
    }
}

pub data NewValue { setting: Text, name: Text }

// The plan that an import would give, and what a person should be shown before taking it.
pub data Imported {
  plan: Plan,
  readings: Set<Reading> = Set(),
  new_settings: List<Text> = [],
  new_values: List<NewValue> = [],
}

// Returns the plan with these rows added as jobs. The first row names the settings, in any order.
// A setting or a value that the plan doesn't have yet is added to it.
pub fn with_rows(earlier: Plan, text: Str) -> Imported fails ImportProblem {
  claim if succeeds { only_adds_to(result.plan, earlier) }
  claim if succeeds {
    result.plan.jobs.size == earlier.jobs.size + read_rows(text).size - 1
  }

  // Each setting and value is one that the plan had, or else is named as new.
  claim if succeeds {
    every i, setting in result.plan.space.settings {
      (i < earlier.space.settings.size or result.new_settings.has(setting.name))
        and lists_new_values(
          result.new_values,
          setting,
          earlier.space.settings.get(i)?.values.size else 0,
        )
    }
  }

  rows = read_rows(text)
  check_row_count(rows)
  var plan = copy earlier, readings = Set<Reading>()
  setting_ids = setting_ids_for(edit plan, setting_headings(rows[0]))

  for index, cells in rows[1..] {
    // Each row so far has added one job, and taken nothing away.
    invariant only_adds_to(plan, earlier) and plan.jobs.size == earlier.jobs.size + index

    if cells.size > rows[0].size {
      fail ImportProblem { message: "Job {index + 1} has more cells than there are headings." }
    }

    add_row(edit plan, setting_ids, restored(earlier, setting_ids, cells, edit readings))
  }

  new_settings = plan.space.settings[earlier.space.settings.size..].map(setting => setting.name)
  new_values = values_added(plan, earlier)
  Imported { plan, readings, new_settings, new_values }
}

// Each of the setting's values is listed, apart from the first few, which it had already.
spec fn lists_new_values(listed: [NewValue], setting: Setting, had: Int) -> Bool {
  every place, value in setting.values {
    place < had or listed.has(NewValue { setting: setting.name, name: value.name })
  }
}

fn values_added(plan: Plan, earlier: Plan) -> List<NewValue> {
  claim every i, setting in plan.space.settings {
    lists_new_values(result, setting, earlier.space.settings.get(i)?.values.size else 0)
  }

  var added = List<NewValue>()
  for i, setting in plan.space.settings {
    had = earlier.space.settings.get(i)?.values.size else 0
    added.append(setting.values[had..].map(value => NewValue {
      setting: setting.name,
      name: value.name,
    }))
  }

  added
}

// The row with each of the plan's values that a spreadsheet has shortened written out again.
fn restored(
  plan: Plan,
  setting_ids: [Int],
  cells: [Text],
  edit readings: Set<Reading>,
) -> List<Text> {
  var names = cells.list()
  for i, written in cells.first_items(setting_ids.size) {
    setting = plan.space.settings.first_where(it => it.id == setting_ids[i]) else continue
    names[i] = full_name(setting, written) else continue
    readings.add(Reading { written, setting: setting.name, value: names[i] })
  }

  names
}

// The row has a cell for each of these settings, or fewer, and may then have its minutes.
fn add_row(edit plan: Plan, setting_ids: [Int], cells: [Text]) {
  claim only_adds_to(plan, old plan) and plan.jobs.size == old plan.jobs.size + 1

  id = plan.add_job([])
  for i, name in cells.first_items(setting_ids.size) {
    invariant only_adds_to(plan, old plan) and plan.jobs.size == old plan.jobs.size + 1
    invariant plan.jobs[old plan.jobs.size].id == id

    learn_value(edit plan, setting_ids[i], name)
    plan.type_cell(id, setting_ids[i], name)
  }

  if cells.get(setting_ids.size) is some(typed) { plan.set_timed_minutes(id, read_minutes(typed)) }
}

// Rows may differ in length, and the empty ones are left out.
fn read_rows(text: Str) -> List<List<Text>> {
  rows = csv.rows(text, csv.guess_separator(text)) catch problem {
    fail ImportProblem { message: "That can't be read as rows: {problem}." }
  }

  rows
    .map(cells => cells.map(cell => Text(unicode.trim(csv.unescape_formula(cell)))))
    .filter(cells => cells.any(cell => not cell.is_empty()))
}

fn check_row_count(rows: [List<Text>]) {
  if rows.size < 2 {
    fail ImportProblem {
      message: "There has to be a row of headings, and then a row for each job.",
    }
  }

  if rows.size - 1 > max_imported_jobs {
    fail ImportProblem { message: "Up to {max_imported_jobs} jobs can be imported at once." }
  }
}

// All of the first row, apart from a last heading that's for the minutes.
fn setting_headings(row: [Text]) -> [Text] {
  has_minutes = row.last() is some(last) and is_same_name(last, minutes_heading)
  row.first_items(if has_minutes { row.size - 1 } else { row.size })
}

fn setting_ids_for(edit plan: Plan, headings: [Text]) -> List<Int> {
  claim only_adds_to(plan, old plan) and plan.jobs.size == old plan.jobs.size

  if headings.is_empty() {
    fail ImportProblem { message: "No heading names a setting." }
  }

  var ids = List<Int>()
  for heading in headings {
    invariant only_adds_to(plan, old plan) and plan.jobs.size == old plan.jobs.size

    known = plan.space.settings.first_where(setting => is_same_name(setting.name, heading))?.id
    id = known else (plan.add_setting(heading) catch _ {
      fail ImportProblem { message: "Every column needs a heading." }
    })

    if ids.has(id) {
      fail ImportProblem { message: "Two columns are headed “{heading}”." }
    }

    ids.push(id)
  }

  ids
}

fn learn_value(edit plan: Plan, setting_id: Int, name: Str) {
  claim only_adds_to(plan, old plan) and plan.jobs.size == old plan.jobs.size

  plan.add_value(setting_id, name) catch problem {
    if problem is :blank | :taken(_) { return }
    fail ImportProblem {
      message: "{problem.message()} Is there a column that isn't a setting, such as the job's name?",
    }
  }
}

fn read_minutes(typed: Str) -> Minutes? {
  if typed.is_empty() { return none }
  if typed.to_int() is some(number) and Minutes.of(number) is some(minutes) { return minutes }
  fail ImportProblem { message: "“{typed}” isn't a whole number of minutes from 0 to 100,000." }
}
