// Takes jobs or their times, pasted or in a file, and says what they'd change before it changes
// anything.
import uploads
import widgets/dialog
import widgets/toasts
import ../rules/job_import { Imported, with_rows }
import ../rules/plan { Plan, TimeChange }
import ../rules/plan_files { from_file, is_plan_file }
import ../rules/time_import { Retimed, with_times }
import ../rules/versions { Reading }
import ../state
import ../words { duration }

const sample = "System,Python,Minutes\nLinux,3.12,9\nmacOS,3.13,14"

table Purpose  | label: Str                         | button: Str {
  add_jobs     | "Add these rows as jobs"           | "Add to my plan"
  start_afresh | "Start a new plan from these rows" | "Replace my plan"
  update_times | "Update my jobs' times"            | "Update the times"
}

type Preview = nothing | refused(Text) | ready(Imported) | retimed(Retimed)

fn preview_of(text: Str, base: Plan, purpose: Purpose) -> Preview {
  if text.is_blank() { return :nothing }
  (if purpose == :update_times {
    Preview.retimed(with_times(base, text))
  } else if is_plan_file(text) {
    Preview.ready(Imported { plan: from_file(text) })
  } else {
    Preview.ready(with_rows(base, text))
  }) catch problem {
    :refused(problem.message)
  }
}

fn Preview.can_be_taken(self) -> Bool {
  self is :ready(_) or (self is :retimed(retimed) and not retimed.changes.is_empty())
}

// As in "3 jobs, 1 setting and 4 values".
fn growth(before: Plan, after: Plan) -> Text {
  jobs = (after.jobs.size - before.jobs.size).with_noun("job", "jobs")
  settings =
    (after.space.settings.size - before.space.settings.size).with_noun("setting", "settings")
  values = (after.space.value_count() - before.space.value_count()).with_noun("value", "values")
  "{jobs}, {settings} and {values}"
}

pub view ImportDialog(on.close) {
  var text = ""
  var choice = Purpose.add_jobs

  // A plan file replaces the plan, but never for someone who asked only to update its times.
  live purpose: Purpose = if @choice == :add_jobs and is_plan_file(@text) {
    :start_afresh
  } else {
    @choice
  }

  live base = if @purpose == :start_afresh { Plan() } else { state.current }
  live preview = preview_of(@text, @base, @purpose)

  action read(files: List<File>) {
    restart if running

    file = files.first() else return
    @text = await Files.read_text(file) else {
      toasts.show("That file isn't UTF-8 text.", kind: :error)
      return
    }
  }

  fn submit() {
    (next, notice) = match copy @preview {
      :ready(imported) => (imported.plan, "Imported {growth(@base, imported.plan)}.")
      :retimed(retimed) if @preview.can_be_taken() => (retimed.plan, "Updated {times_of(retimed)}.")
      else => return
    }

    if not state.replace_plan(next) { return }
    toasts.show(notice, kind: :success)
    on.close()
  }

  <dialog.Dialog aria-label="Import" class="exchange" on.close={on.close()}>
    <form class="stack" on.submit={submit()}>
      <h2>"Import"</h2>
      <label>
        "Paste rows from a spreadsheet or a CSV file, or a plan file"
        <textarea
          aria-label="Text to import"
          autofocus
          spellcheck="false"
          placeholder={sample}
          value={edit @text}
        ></textarea>
        <small>
          "The first row names the settings. A last column headed “Minutes” gives the times."
        </small>
      </label>
      <div class="row">
        <uploads.FileButton accept=".csv,.tsv,.txt,.json" multiple={false} on.files={read(value)}>
          "Choose a file"
        </uploads.FileButton>
        if @purpose == :update_times or not is_plan_file(@text) {
          <div class="row" role="radiogroup" aria-label="What to do with the rows">
            for option in Purpose.all {
              <label>
                <input
                  type="radio"
                  name="purpose"
                  checked={@choice == option}
                  on.change={@choice = option}
                />
                {option.label}
              </label>
            }
          </div>
        }
      </div>
      <div class="preview" role="status">
        match @preview {
          :nothing => {}
          :refused(message) => <p class="danger">{message}</p>
          :ready(imported) => {
            <p>
              if @purpose == :start_afresh {
                "This replaces your plan with one of {growth(@base, imported.plan)}."
              } else {
                "This adds {growth(@base, imported.plan)} to your plan."
              }
            </p>
            <Readings readings={imported.readings}/>
            <Named title="New settings" items={imported.new_settings}/>
            <Named
              title="New values"
              items={imported.new_values.map(it => "{it.setting} {it.name}")}
            />
          }
          :retimed(retimed) => <TimesPreview retimed={retimed}/>
        }
      </div>
      <footer class="row">
        <button type="button" class="end" on.click={on.close()}>"Cancel"</button>
        <button class="primary" disabled={not @preview.can_be_taken()}>{@purpose.button}</button>
      </footer>
    </form>
  </dialog.Dialog>
}

fn times_of(retimed: Retimed) -> Text {
  retimed.changes.size.with_noun("job's time", "jobs' times")
}

fn describe(change: TimeChange) -> Text {
  from = change.from.map(minutes => minutes.with_commas()) else "no entered time"
  "Job {change.position + 1} from {from} to {change.to.with_commas()} min"
}

view TimesPreview(retimed: Retimed) {
  (before, after) = (duration(retimed.minutes_before), duration(retimed.minutes_after))

  <p>
    if retimed.changes.is_empty() {
      "Nothing would change. The running time stays at {before}."
    } else if before == after {
      "This changes {times_of(retimed)}. The running time stays at {before}."
    } else {
      "This changes {times_of(retimed)}. The running time goes from {before} to {after}."
    }
  </p>
  <Named title="Changed times" items={retimed.changes.map(describe)}/>
  <Named
    title="Rows that match no job"
    items={retimed.unmatched.map(row => "Row {row.number}: {row.cells.join(", ")}")}
  />
  <Readings readings={retimed.readings}/>
}

view Readings(readings: Set<Reading>) {
  <Named
    title="Shortened versions"
    items={readings.keys().map(it => "{it.written} is read as {it.setting} {it.value}")}
  />
}

view Named(title: Str, items: List<Text>) {
  if items.is_empty() { return }
  <div class="named">
    <span class="muted">"{title}:"</span>
    <ul aria-label={title}>
      for i, item in items key i { <li>{item}</li> }
    </ul>
  </div>
}
