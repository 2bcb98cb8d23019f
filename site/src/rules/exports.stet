// Writes a plan's jobs for other tools: a CI matrix, and rows for a spreadsheet or a script.
import csv
import json
import ./plan { Plan }
import ./sheet { minutes_heading }

// The valid jobs, as a GitHub Actions matrix. All is quoted, or YAML would read 3.10 as 3.1.
pub fn to_matrix(plan: Plan) -> Text {
  space = plan.space
  var lines: List<Text> = ["strategy:", "  matrix:", "    include:"]
  for job in plan.jobs {
    if job.cells.is_empty() or not space.is_valid(job.cells) { continue }
    entries = List.filled_by(
      job.cells.size,
      i => "{json.quote(space.settings[i].name)}: {json.quote(space.text_of(job.cells[i]))}",
    )
    lines.push("      - \{ {entries.join(", ")} }")
  }

  lines.join("\n") + "\n"
}

// Every job, as it was typed. The last column has the times that were entered, and no estimates.
pub fn to_csv(plan: Plan) -> Text {
  var writer = csv.Writer.for_people(',', line_ending: :lf)
  writer.write_row(plan.space.settings.map(setting => setting.name) + [minutes_heading])
  for job in plan.jobs {
    minutes = job.timed_minutes.map(timed => "{timed}") else ""
    writer.write_row(job.cells.map(cell => plan.space.text_of(cell)) + [minutes])
  }

  writer.take_text()
}
