// Reads rows that give a run's times, for the jobs that a plan already has.
import ./import_problem { ImportProblem }
import ./naming { cell_for, is_same_name }
import ./plan { Plan, TimeChange, Timing }
import ./plan_files { is_plan_file }
import ./sheet { Sheet, minutes_heading, read_minutes }
import ./space { Setting }
import ./versions { Reading }

// A row that matches no job, as it was written. Rows are numbered from 1, after the headings.
pub data Unmatched { number: Int, cells: List<Text> }

// The plan that an update would give, and what a person should be shown before taking it.
pub data Retimed {
  plan: Plan,
  changes: List<TimeChange>,
  unmatched: List<Unmatched>,
  readings: Set<Reading>,
  minutes_before: Int,
  minutes_after: Int,
}

// The first row names each of the plan's settings, in any order, and then the minutes.
pub fn with_times(earlier: Plan, text: Str) -> Retimed fails ImportProblem {
  claim if succeeds { result.plan.differs_just_by(earlier, result.changes) }
  claim if succeeds {
    result.minutes_before == earlier.total_minutes()
      and result.minutes_after == result.plan.total_minutes()
  }

  if is_plan_file(text) {
    fail ImportProblem { message: "That's a plan file, and times are updated from rows." }
  }

  settings = earlier.space.settings
  sheet = Sheet.read(text, settings, :times)
  places = required_places(sheet, settings)

  var timings = List<Timing>(), unmatched = List<Unmatched>(), readings = Set<Reading>()
  for index, written in sheet.rows {
    names = sheet.restored_row(index, edit readings)
    minutes = read_minutes(names.get(settings.size) else continue) else continue
    cells =
      List.filled_by(settings.size, column => cell_for(settings[column], names[places[column]]))
    timing = Timing { cells, minutes }
    if earlier.jobs.any(job => timing.matches(job)) {
      timings.push(timing)
    } else {
      unmatched.push(Unmatched { number: index + 1, cells: written })
    }
  }

  var plan = copy earlier
  changes = plan.update_times(timings)
  (minutes_before, minutes_after) = (earlier.total_minutes(), plan.total_minutes())
  Retimed { plan, changes, unmatched, readings, minutes_before, minutes_after }
}

// Where each setting is among the headings, which have to be just the settings and then the
// minutes.
fn required_places(sheet: Sheet, settings: [Setting]) -> List<Int> {
  var places = List<Int>(), problems = List<Text>()
  for column, setting in settings {
    if sheet.places[column] is some(place) {
      places.push(place)
    } else {
      problems.push("“{setting.name}” is missing.")
    }
  }

  var lacks_minutes = not sheet.has_minutes
  for place, heading in sheet.headings {
    if places.has(place) { continue }
    if lacks_minutes and is_same_name(heading, minutes_heading) {
      problems.push("“{minutes_heading}” isn't last.")
      lacks_minutes = false
    } else {
      problems.push("“{heading}” is unknown.")
    }
  }

  if lacks_minutes { problems.push("“{minutes_heading}” is missing.") }
  if problems.is_empty() { return places }
  fail ImportProblem {
    message: "{problems.join(" ")} The headings have to be just your settings, and then “{minutes_heading}”.",
  }
}
