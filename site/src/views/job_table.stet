// The jobs, a row each, with what each one alone contributes.
import browser
import fields
import icons { Icon }
import extra/data_table
import ../rules/coverage { Job, sole_pairs }
import ../rules/space { Minutes, Status }
import ../state
import ./cell_field { CellField, focus_cell }
import ./minutes_input { MinutesInput }
import ./presses { JobsButton }
import ./row_table { RowTable, columns_for }
import ./time_source { TimeSource }

// A job as the table has it. `pairs` counts those that it alone covers.
data Line { id: Int, number: Int, status: Status, pairs: Int, minutes: Int }
Line is fields.Fields

pub view JobTable() {
  live lines = List.filled_by(state.jobs.size, i => Line {
    id: state.jobs[i].id,
    number: i + 1,
    status: state.space.status(state.jobs[i].cells),
    pairs: sole_pairs(state.space, state.surveyed.counts, state.jobs[i]).size,
    minutes: state.times[i],
  })

  live columns = columns_for(state.space.settings, "Job", "Only here", pairs_class: "alone")
  live table = data_table.table(@lines, line => "{line.id}", @columns, is_paged: false)

  action add_job() {
    queue if running

    id = state.change(plan => plan.add_job([])) else return

    // In their own order, the new job is next to the button that made it. Dropping a sort scrolls
    // to the top, though, and a long table draws only the rows in view, so this scrolls back and
    // waits.
    if @table.sort is not none {
      @table.sort_by(none)
      await next_draw()
      Window.scroll_into_view("add-job")
      for _ in 0..3 { _ = await Window.next_frame() }
    }

    focus_cell(id, 0)
  }

  <RowTable
    table={@table}
    label="Jobs"
    class="typed"
    subject={line => :job(line.id)}
    setting_cell={JobValue}
    other_cell={JobCell}
    empty={
      if state.proposals.is_empty() {
        "There are no jobs yet. Type the first one."
      } else {
        "There are no jobs yet. Type the first one, or take the proposals below."
      }
    }
  />
  <div class="row under-table">
    <button id="add-job" on.click={add_job()}><Icon name={icons.plus}/>"Add a job"</button>
    <small class="muted">"“Only here” counts the pairs that no other job tries."</small>
  </div>
}

view JobValue(line: Line, column: Int) {
  job = state.jobs.first_where(it => it.id == line.id) else return
  setting = state.space.settings.get(column) else return

  <CellField job={job} number={line.number} column={column} setting={setting}/>
}

view JobCell(line: Line, field: Str) {
  job = state.jobs.first_where(it => it.id == line.id) else return

  match field {
    "number" => "{line.number}"
    "pairs" => <Contribution line={line}/>
    "minutes" => <MinutesField job={job} number={line.number} minutes={line.minutes}/>
    "actions" => <JobButtons job={job} number={line.number}/>
    else => {}
  }
}

view Contribution(line: Line) {
  match line.status {
    :invalid => <span class="badge danger">"Invalid"</span>
    :unfinished => <span class="badge">"Unfinished"</span>
    :valid if state.spare.any(job => job.id == line.id) => <span class="badge primary">
      "Spare"
    </span>
    :valid => <span class.muted={line.pairs == 0}>{line.pairs.with_noun("pair", "pairs")}</span>
  }
}

view MinutesField(job: Job, number: Int, minutes: Int) {
  fn set_minutes(entered: Minutes?) {
    id = job.id
    state.change(plan => plan.set_timed_minutes(id, entered))
  }

  <div class="row-time">
    <MinutesInput
      class="quiet"
      label="Minutes of job {number}"
      placeholder={if job.timed_minutes is none { "~{minutes}" } else { "" }}
      data-tip="Enter the real time, or leave it blank for the estimate"
      minutes={job.timed_minutes}
      on.set={set_minutes(value)}
    />
    <TimeSource title="job {number}" cells={job.cells} entered={job.timed_minutes}/>
  </div>
}

view JobButtons(job: Job, number: Int) {
  <button
    class="ghost icon small pin"
    aria-label="Pin job {number}"
    aria-pressed={job.is_pinned}
    data-tip="A pinned job is never offered for removal"
    on.click={state.change(plan => plan.set_pinned(job.id, not job.is_pinned))}
  >
    <Icon name={icons.pin}/>
  </button>

  // Delete shows no figure, so it can wait for its click. Keeping what's typed any sooner could
  // move its row in a sorted table.
  <JobsButton
    class="ghost icon small"
    aria-label="Delete job {number}"
    data-tip="Delete"
    jobs={() => Set.of([job.id])}
    promises_time={false}
    on.act={state.change(plan => plan.remove_job(job.id))}
  >
    <Icon name={icons.trash_2}/>
  </JobsButton>
}
