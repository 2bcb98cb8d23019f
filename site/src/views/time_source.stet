// A button beside a row's minutes, which says where they come from.
import icons { Icon }
import widgets/floating
import widgets/menus
import ../rules/space { Minutes, Row }
import ../state
import ../words { job_list }

// `title` names the row, as in "job 3".
pub view TimeSource(title: Str, cells: Row, entered: Minutes? = none) {
  <menus.Popover
    class="ghost icon small source"
    aria-label="Where the time of {title} comes from"
    data-tip="Where this time comes from"
    popup_label="The time of {title}"
    popup_class="time-source"
    placement={floating.Placement { align: :end }}
  >
    view label() { <Icon name={icons.info}/> }
    <Explanation cells={cells} entered={entered}/>
  </menus.Popover>
}

view Explanation(cells: Row, entered: Minutes?) {
  <p>
    if entered is none {
      {origin_of_estimate(cells)}
    } else if state.space.is_valid(cells) {
      "This time was entered, and the rows that are nearest to this job learn from it."
    } else {
      "This time was entered. It counts in the total, but teaches nothing until the job is valid."
    }
  </p>
}

fn origin_of_estimate(cells: Row) -> Text {
  (minutes, formula) = (state.estimator.estimate(cells), state.space.formula_time(cells))
  sources = Set.of(state.estimator.sources(cells).map(job => job.id))
  if sources.is_empty() {
    return "~{minutes} is this row's formula time, since no valid job has an entered time."
  }

  jobs = job_list(state.numbers_where(job => sources.has(job.id))).lower_ascii()
  noun = if sources.size == 1 { "job" } else { "jobs" }
  "~{minutes} comes from {jobs}, the nearest measured {noun}. This row's formula time is {formula} min."
}
