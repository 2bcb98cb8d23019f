// Shows the plan in a form that another tool can take, to copy or to download.
import browser
import extra/code_view
import widgets/dialog
import widgets/tabs
import ../rules/exports
import ../rules/plan_files
import ../state
import ../words { jobs_that }

table Format | title: Str       | file_name: Str | language: Str | hint: Str {
  matrix     | "GitHub Actions" | "matrix.yml"   | "yaml"        | "Paste this into a job of your workflow."
  rows       | "CSV"            | "jobs.csv"     | ""            | "Every job, for a spreadsheet or a script."
  file       | "Plan file"      | "plan.json"    | "json"        | "The whole plan, to keep with your code and import again."
}

pub view ExportDialog(on.close) {
  var format = Format.matrix
  live text = match @format {
    :matrix => exports.to_matrix(state.current)
    :rows => exports.to_csv(state.current)
    :file => plan_files.to_file(state.current)
  }

  live left_out = state.numbers_where(job => not state.space.is_valid(job.cells))

  <dialog.Dialog aria-label="Export" class="exchange" on.close={on.close()}>
    <div class="stack">
      <h2>"Export"</h2>
      <tabs.Tabs
        id="formats"
        aria-label="Formats"
        items={Format.all}
        selected={@format}
        on.select={@format = value}
      >
        view label(item) { {item.title} }
      </tabs.Tabs>
      <tabs.Panel id="formats" class="stack">
        <p class="muted">
          "{@format.hint} "
          if @format == :matrix and not @left_out.is_empty() {
            <span class="warning">
              "{jobs_that(@left_out, "isn't valid, so it's", "aren't valid, so they're")} left out."
            </span>
          }
        </p>
        <code_view.Code
          text={@text}
          language={@format.language}
          title={@format.file_name}
          line_numbers={false}
        />
      </tabs.Panel>
      <footer class="row">
        <button class="end" on.click={on.close()}>"Close"</button>
        <button class="primary" on.click={Files.download(File([@text], @format.file_name))}>
          "Download"
        </button>
      </footer>
    </div>
  </dialog.Dialog>
}
