// The jobs, a row each, with what each one alone contributes.
import browser
import fields
import icons { Icon }
import extra/data_table
import ../attention
import ../rules/coverage { Job, sole_pairs }
import ../rules/space { Minutes, Setting, Status }
import ../state
import ./cell_field { CellField, focus_cell }
import ./minutes_input { MinutesInput }
import ./overflow { overflow }
import ./presses { JobsButton }
import ./time_source { TimeSource }

// A job as the table has it. The settings' columns differ from plan to plan, so they aren't fields.
data Line { id: Int, number: Int, status: Status, alone: Int, minutes: Int }
Line is fields.Fields

// A column for each setting, for any table whose rows are jobs.
pub fn setting_columns(settings: [Setting]) -> List<data_table.Column> {
  settings.map(
    setting => data_table.column(
      "{setting.id}",
      setting.name,
      width: width_for(setting),
      cell_class: "setting",
      has_data: false,
    )
  )
}

// Roughly enough pixels for the longest of a setting's names.
fn width_for(setting: Setting) -> data_table.Width {
  longest = setting.values.map(value => value.name.char_count()).max() else 0
  max(longest * 8 + 32, setting.name.char_count() * 8 + 22).clamp(76, 260)
}

// The style sheet keeps these three in view, by their widths, while the settings scroll.
pub fn last_columns(field: Str, label: Str, class: HtmlName) -> List<data_table.Column> {
  [
    data_table.column(field, label, width: 112, cell_class: class),
    data_table.column("minutes", "Minutes", width: 100, cell_class: "minutes"),
    data_table.actions_column("Actions", width: 68),
  ]
}

// Only a phone shows this, where a row wraps and its cells aren't under their headings.
pub view CellLabel(setting: Setting) {
  <small class="cell-label">{setting.name}</small>
}

pub view SidewaysHint() {
  <small class="scroll-hint muted">
    <Icon name={icons.move_horizontal}/>"Scroll the table sideways for the other settings."
  </small>
}

// The position of the setting that one of those columns shows.
pub fn column_named(settings: [Setting], field: Str) -> Int? {
  settings.find_where(setting => "{setting.id}" == field)
}

pub view JobTable() {
  live lines = List.filled_by(state.jobs.size, i => Line {
    id: state.jobs[i].id,
    number: i + 1,
    status: state.space.status(state.jobs[i].cells),
    alone: sole_pairs(state.space, state.surveyed.counts, state.jobs[i]).size,
    minutes: state.times[i],
  })

  live columns = [data_table.column("number", "Job", width: 64, cell_class: "job-number")].list()
    + setting_columns(state.space.settings)
    + last_columns("alone", "Only here", "alone")

  live table = data_table.table(@lines, line => "{line.id}", @columns, is_paged: false)
  live size = overflow()

  action add_job() {
    queue if running

    id = state.change(plan => plan.add_job([])) else return

    // In their own order, the new job is next to the button that made it. Dropping a sort scrolls
    // to the top, though, and a long table draws only the rows in view, so this scrolls back and
    // waits.
    if @table.sort is not none {
      @table.sort_by(none)
      await next_draw()
      Window.scroll_into_view("add-job")
      for _ in 0..3 { _ = await Window.next_frame() }
    }

    focus_cell(id, 0)
  }

  if @size.is_wider { <SidewaysHint/> }
  <data_table.Table
    table={@table}
    label="Jobs"
    class="jobs typed pin-first"
    cards={false}
    on.mount={@size.watch(element)}
    empty={
      if state.proposals.is_empty() {
        "There are no jobs yet. Type the first one."
      } else {
        "There are no jobs yet. Type the first one, or take the proposals below."
      }
    }
  >
    view row(index, row) {
      <data_table.TableRow
        table={@table}
        index={index}
        row={row}
        cell={JobCell}
        class.has-pair={has_selected_pair(row.record.id)}
        on.pointerenter={attention.point_at(:job(row.record.id))}
        on.pointerleave={attention.point_at(none)}
        on.focusin={attention.focus_on(:job(row.record.id))}
        on.focusout={attention.focus_on(none)}
      />
    }
  </data_table.Table>
  <div class="row under-table">
    <button id="add-job" on.click={add_job()}><Icon name={icons.plus}/>"Add a job"</button>
    <small class="muted">"“Only here” counts the pairs that no other job tries."</small>
  </div>
}

fn has_selected_pair(job_id: Int) -> Bool {
  pair = attention.pair else return false
  state.jobs.any(job => job.id == job_id and job.covers(state.space, pair))
}

view JobCell(line: Line, field: Str) {
  job = state.jobs.first_where(it => it.id == line.id) else return

  match field {
    "number" => "{line.number}"
    "alone" => <Contribution line={line}/>
    "minutes" => <MinutesField job={job} number={line.number} minutes={line.minutes}/>
    "actions" => <JobButtons job={job} number={line.number}/>
    else => if column_named(state.space.settings, field) is some(column) {
      <CellLabel setting={state.space.settings[column]}/>
      <CellField
        job={job}
        number={line.number}
        column={column}
        setting={state.space.settings[column]}
      />
    }
  }
}

view Contribution(line: Line) {
  match line.status {
    :invalid => <span class="badge danger">"Invalid"</span>
    :unfinished => <span class="badge">"Unfinished"</span>
    :valid if state.spare.any(job => job.id == line.id) => <span class="badge primary">
      "Spare"
    </span>
    :valid => <span class.muted={line.alone == 0}>{line.alone.with_noun("pair", "pairs")}</span>
  }
}

view MinutesField(job: Job, number: Int, minutes: Int) {
  fn set_minutes(entered: Minutes?) {
    id = job.id
    state.change(plan => plan.set_timed_minutes(id, entered))
  }

  <div class="row-time">
    <MinutesInput
      class="quiet"
      label="Minutes of job {number}"
      placeholder={if job.timed_minutes is none { "~{minutes}" } else { "" }}
      data-tip="Enter the real time, or leave it blank for the estimate"
      minutes={job.timed_minutes}
      on.set={set_minutes(value)}
    />
    <TimeSource title="job {number}" cells={job.cells} entered={job.timed_minutes}/>
  </div>
}

view JobButtons(job: Job, number: Int) {
  <button
    class="ghost icon small pin"
    aria-label="Pin job {number}"
    aria-pressed={job.is_pinned}
    data-tip="A pinned job is never offered for removal"
    on.click={state.change(plan => plan.set_pinned(job.id, not job.is_pinned))}
  >
    <Icon name={icons.pin}/>
  </button>

  // Delete shows no figure, so it can wait for its click. Keeping what's typed any sooner could
  // move its row in a sorted table.
  <JobsButton
    class="ghost icon small"
    aria-label="Delete job {number}"
    data-tip="Delete"
    jobs={() => Set.of([job.id])}
    promises_time={false}
    on.act={state.change(plan => plan.remove_job(job.id))}
  >
    <Icon name={icons.trash_2}/>
  </JobsButton>
}
