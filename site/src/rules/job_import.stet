// Adds a spreadsheet's rows to a plan as jobs.
import ./import_problem { ImportProblem }
import ./plan { Plan, keeps_cells }
import ./sheet { Sheet, read_minutes, read_rows }
import ./space { Setting }
import ./versions { Reading }

// `plan` has all that `earlier` had, in the same places, and forbids just the same pairs.
spec fn only_adds_to(plan: Plan, earlier: Plan) -> Bool {
  plan.space.bans == earlier.space.bans
    and plan.space.base_minutes == earlier.space.base_minutes
    and plan.budget == earlier.budget
    and keeps_cells(plan.space, plan.jobs, earlier.jobs)
    and plan.space.settings.size >= earlier.space.settings.size
    and every i, setting in earlier.space.settings {
      grown = plan.space.settings[i]
      grown.id == setting.id
        and grown.name == setting.name
        and grown.values.size >= setting.values.size
        and every place, value in setting.values { grown.values[place] == value }
    }
}

pub data NewValue { setting: Text, name: Text }

// The plan that an import would give, and what a person should be shown before taking it.
pub data Imported {
  plan: Plan,
  readings: Set<Reading> = Set(),
  new_settings: List<Text> = [],
  new_values: List<NewValue> = [],
}

// Returns the plan with these rows added as jobs. The first row names the settings, in any order.
// A setting or a value that the plan doesn't have yet is added to it.
pub fn with_rows(earlier: Plan, text: Str) -> Imported fails ImportProblem {
  claim if succeeds { only_adds_to(result.plan, earlier) }
  claim if succeeds {
    result.plan.jobs.size == earlier.jobs.size + read_rows(text).size - 1
  }

  // Each setting and value is one that the plan had, or else is named as new.
  claim if succeeds {
    every i, setting in result.plan.space.settings {
      (i < earlier.space.settings.size or result.new_settings.has(setting.name))
        and lists_new_values(
          result.new_values,
          setting,
          earlier.space.settings.get(i)?.values.size else 0,
        )
    }
  }

  sheet = Sheet.read(text, earlier.space.settings, :jobs)
  var plan = copy earlier, readings = Set<Reading>()
  setting_ids = setting_ids_for(edit plan, sheet)

  for index in 0..sheet.rows.size {
    // Each row so far has added one job, and taken nothing away.
    invariant only_adds_to(plan, earlier) and plan.jobs.size == earlier.jobs.size + index

    add_row(edit plan, setting_ids, sheet.restored_row(index, edit readings))
  }

  new_settings = plan.space.settings[earlier.space.settings.size..].map(setting => setting.name)
  new_values = values_added(plan, earlier)
  Imported { plan, readings, new_settings, new_values }
}

// Each of the setting's values is listed, apart from the first few, which it had already.
spec fn lists_new_values(listed: [NewValue], setting: Setting, had: Int) -> Bool {
  every place, value in setting.values {
    place < had or listed.has(NewValue { setting: setting.name, name: value.name })
  }
}

fn values_added(plan: Plan, earlier: Plan) -> List<NewValue> {
  claim every i, setting in plan.space.settings {
    lists_new_values(result, setting, earlier.space.settings.get(i)?.values.size else 0)
  }

  var added = List<NewValue>()
  for i, setting in plan.space.settings {
    had = earlier.space.settings.get(i)?.values.size else 0
    added.append(setting.values[had..].map(value => NewValue {
      setting: setting.name,
      name: value.name,
    }))
  }

  added
}

// The row has a cell for each of these settings, or fewer, and may then have its minutes.
fn add_row(edit plan: Plan, setting_ids: [Int], cells: [Text]) {
  claim only_adds_to(plan, old plan) and plan.jobs.size == old plan.jobs.size + 1

  id = plan.add_job([])
  for i, name in cells.first_items(setting_ids.size) {
    invariant only_adds_to(plan, old plan) and plan.jobs.size == old plan.jobs.size + 1
    invariant plan.jobs[old plan.jobs.size].id == id

    learn_value(edit plan, setting_ids[i], name)
    plan.type_cell(id, setting_ids[i], name)
  }

  if cells.get(setting_ids.size) is some(typed) { plan.set_timed_minutes(id, read_minutes(typed)) }
}

// The id of each heading's setting, which is added if the plan doesn't have it yet.
fn setting_ids_for(edit plan: Plan, sheet: Sheet) -> List<Int> {
  claim only_adds_to(plan, old plan) and plan.jobs.size == old plan.jobs.size

  var ids = List<Int>()
  for place, heading in sheet.headings {
    invariant only_adds_to(plan, old plan) and plan.jobs.size == old plan.jobs.size

    id = sheet.setting_at(place)?.id else (plan.add_setting(heading) catch _ {
      panic("a sheet's new headings are neither blank nor repeated")
    })

    ids.push(id)
  }

  ids
}

fn learn_value(edit plan: Plan, setting_id: Int, name: Str) {
  claim only_adds_to(plan, old plan) and plan.jobs.size == old plan.jobs.size

  plan.add_value(setting_id, name) catch problem {
    if problem is :blank | :taken(_) { return }
    fail ImportProblem {
      message: "{problem.message()} Is there a column that isn't a setting, such as the job's name?",
    }
  }
}
