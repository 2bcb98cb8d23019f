// Reads rows that give a run's times, for the jobs that a plan already has.
part of exchange

// A row that matches no job, as it was written. Rows are numbered from 1, after the headings.
pub data Unmatched { number: Int, cells: List<Text> }

// The plan that an update would give, and what a person should be shown before taking it.
pub data Retimed {
  plan: Plan,
  changes: List<TimeChange>,
  unmatched: List<Unmatched>,
  readings: Set<Reading>,
  minutes_before: Int,
  minutes_after: Int,
}

// The first row names each of the plan's settings, in any order, and then the minutes.
pub fn with_times(earlier: Plan, text: Str) -> Retimed fails ImportProblem {
  claim if succeeds { result.plan.differs_just_by(earlier, result.changes) }
  claim if succeeds {
    result.minutes_before == earlier.total_minutes()
      and result.minutes_after == result.plan.total_minutes()
  }

  if is_plan_file(text) {
    fail ImportProblem { message: "That's a plan file, and times are updated from rows." }
  }

  rows = read_rows(text)
  check_row_count(rows)
  settings = earlier.space.settings
  places = places_of(settings, rows[0])
  setting_ids = rows[0].first_items(settings.size).filter_map(heading => id_of(settings, heading))

  var timings = List<Timing>(), unmatched = List<Unmatched>(), readings = Set<Reading>()
  for index, written in rows[1..] {
    if written.size > rows[0].size {
      fail ImportProblem { message: "Row {index + 1} has more cells than there are headings." }
    }

    names = restored(earlier, setting_ids, written, edit readings)
    minutes = read_minutes(names.get(settings.size) else continue) else continue
    cells =
      List.filled_by(settings.size, column => cell_for(settings[column], names[places[column]]))
    timing = Timing { cells, minutes }
    if earlier.jobs.any(job => timing.matches(job)) {
      timings.push(timing)
    } else {
      unmatched.push(Unmatched { number: index + 1, cells: written })
    }
  }

  var plan = copy earlier
  changes = plan.update_times(timings)
  (minutes_before, minutes_after) = (earlier.total_minutes(), plan.total_minutes())
  Retimed { plan, changes, unmatched, readings, minutes_before, minutes_after }
}

fn id_of(settings: [Setting], heading: Str) -> Int? {
  settings.first_where(setting => is_same_name(setting.name, heading))?.id
}

// Where each setting is among the headings, which have to be just the settings and then the
// minutes.
fn places_of(settings: [Setting], row: [Text]) -> List<Int> {
  headings = setting_headings(row)

  // Headings that would be refused in any import are refused in the same words.
  var scratch = Plan()
  _ = setting_ids_for(edit scratch, headings)

  var places = List<Int>(), problems = List<Text>()
  for setting in settings {
    if headings.find_where(heading => is_same_name(heading, setting.name)) is some(place) {
      places.push(place)
    } else {
      problems.push("“{setting.name}” is missing.")
    }
  }

  var lacks_minutes = headings.size == row.size
  for heading in headings {
    if id_of(settings, heading) is not none { continue }
    if lacks_minutes and is_same_name(heading, minutes_heading) {
      problems.push("“{minutes_heading}” isn't last.")
      lacks_minutes = false
    } else {
      problems.push("“{heading}” is unknown.")
    }
  }

  if lacks_minutes { problems.push("“{minutes_heading}” is missing.") }
  if problems.is_empty() { return places }
  fail ImportProblem {
    message: "{problems.join(" ")} The headings have to be just your settings, and then “{minutes_heading}”.",
  }
}
