// Takes jobs that are pasted or in a file, and says what they'd change before it changes anything.
import uploads
import widgets/dialog
import widgets/toasts
import ../rules/exchange { Imported }
import ../rules/plan { Plan }
import ../state

const sample = "System,Python,Minutes\nLinux,3.12,9\nmacOS,3.13,14"

type Preview = nothing | refused(Text) | ready(Imported)

fn preview_of(text: Str, base: Plan) -> Preview {
  if text.is_blank() { return :nothing }
  imported = (if exchange.is_plan_file(text) {
    Imported { plan: exchange.from_file(text) }
  } else {
    exchange.with_rows(base, text)
  }) catch problem {
    return :refused(problem.message)
  }

  :ready(imported)
}

// As in "3 jobs, 1 setting and 4 values".
fn growth(before: Plan, after: Plan) -> Text {
  jobs = (after.jobs.size - before.jobs.size).with_noun("job", "jobs")
  settings =
    (after.space.settings.size - before.space.settings.size).with_noun("setting", "settings")
  values = (after.space.value_count() - before.space.value_count()).with_noun("value", "values")
  "{jobs}, {settings} and {values}"
}

pub view ImportDialog(on.close) {
  var text = ""
  var starts_afresh = false

  live replaces = @starts_afresh or exchange.is_plan_file(@text)
  live base = if @replaces { Plan() } else { state.current }
  live preview = preview_of(@text, @base)

  action read(files: List<File>) {
    restart if running

    file = files.first() else return
    @text = await Files.read_text(file) else {
      toasts.show("That file isn't UTF-8 text.", kind: :error)
      return
    }
  }

  fn submit() {
    :ready(imported) = copy @preview else return
    added = growth(@base, imported.plan)
    if not state.replace_plan(imported.plan) { return }
    toasts.show("Imported {added}.", kind: :success)
    on.close()
  }

  <dialog.Dialog aria-label="Import" class="exchange" on.close={on.close()}>
    <form class="stack" on.submit={submit()}>
      <h2>"Import"</h2>
      <label>
        "Paste rows from a spreadsheet or a CSV file, or a plan file"
        <textarea
          aria-label="Text to import"
          autofocus
          spellcheck="false"
          placeholder={sample}
          value={edit @text}
        ></textarea>
        <small>
          "The first row names the settings. A last column headed “Minutes” gives the times."
        </small>
      </label>
      <div class="row">
        <uploads.FileButton accept=".csv,.tsv,.txt,.json" multiple={false} on.files={read(value)}>
          "Choose a file"
        </uploads.FileButton>
        if not exchange.is_plan_file(@text) {
          <label>
            <input type="checkbox" checked={edit @starts_afresh}/>"Start a new plan from these rows"
          </label>
        }
      </div>
      <div class="preview" role="status">
        match @preview {
          :nothing => {}
          :refused(message) => <p class="danger">{message}</p>
          :ready(imported) => {
            <p>
              if @replaces {
                "This replaces your plan with one of {growth(@base, imported.plan)}."
              } else {
                "This adds {growth(@base, imported.plan)} to your plan."
              }
            </p>
            <Named
              title="Shortened versions"
              items={imported.readings.keys()
                .map(it => "{it.written} is read as {it.setting} {it.value}")}
            />
            <Named title="New settings" items={imported.new_settings}/>
            <Named
              title="New values"
              items={imported.new_values.map(it => "{it.setting} {it.name}")}
            />
          }
        }
      </div>
      <footer class="row">
        <button type="button" class="end" on.click={on.close()}>"Cancel"</button>
        <button class="primary" disabled={@preview is not :ready(_)}>
          if @replaces { "Replace my plan" } else { "Add to my plan" }
        </button>
      </footer>
    </form>
  </dialog.Dialog>
}

view Named(title: Str, items: List<Text>) {
  if items.is_empty() { return }
  <div class="named">
    <span class="muted">"{title}:"</span>
    <ul aria-label={title}>
      for i, item in items key i { <li>{item}</li> }
    </ul>
  </div>
}
