// The two figures that the rest of the page is there to move: the coverage and the running time.
import ../rules/space { Minutes }
import ../state
import ../words { duration }
import ./minutes_input { MinutesInput }

pub view Summary() {
  <div class="summary">
    <Coverage/>
    <RunningTime/>
  </div>
}

view Coverage() {
  live covered = state.surveyed.covered_count()
  live possible = state.surveyed.possible_count()
  live untried = state.surveyed.untried.size

  <section class="figure coverage" aria-label="Coverage">
    <h2>"Pairs covered"</h2>
    <p class="headline">
      <strong>{@covered.with_commas()}</strong>
      " of {@possible.with_commas()}"
    </p>
    <span class="aside percent">"{state.surveyed.percent()}%"</span>
    <div class="bar" aria-hidden="true" class.has-holes={@untried > 0}>
      <div class="fill" style.width="{share(@covered, @possible)}%"></div>
    </div>
    <p
      class="verdict"
      role="status"
      class.warning={@untried > 0}
      class.success={@untried == 0 and @covered > 0}
    >
      if @possible == 0 {
        "There are no pairs to try yet"
      } else if @untried == 0 {
        "Every possible pair is tried"
      } else {
        "{@untried.with_noun("pair is", "pairs are")} never tried together"
      }
    </p>
  </section>
}

view RunningTime() {
  live budget = state.current.budget
  live total = state.total_minutes
  live scale = max(@total, @budget else 0)
  live is_over = @budget is some(limit) and @total > limit

  fn set_budget(minutes: Minutes?) { state.change(plan => plan.budget = minutes) }

  <section class="figure time" aria-label="Running time">
    <h2>"Running time"</h2>
    <p class="headline">
      <strong>{duration(@total)}</strong>
      if @budget is some(limit) { " of {duration(limit)}" }
    </p>
    <label class="aside">
      "Budget"
      <span class="input">
        <MinutesInput
          label="Budget in minutes"
          placeholder="–"
          minutes={@budget}
          on.set={set_budget(value)}
        />
        "min"
      </span>
    </label>
    <div class="bar" aria-hidden="true">
      for i, job in state.jobs {
        <div
          class="fill"
          class.idle={not state.space.is_valid(job.cells)}
          style.width="{share(state.times[i], @scale)}%"
        ></div>
      }
      if @is_over {
        <div class="overrun" style.width="{share(@total - (@budget else 0), @scale)}%"></div>
      }
    </div>
    <p class="verdict" role="status" class.danger={@is_over}>{verdict(@total, @budget)}</p>
  </section>
}

fn verdict(total: Int, budget: Minutes?) -> Text {
  limit = budget else return "No budget is set"
  if total > limit { return "{duration(total - limit)} over budget" }
  if total == limit { "Exactly on budget" } else { "{duration(limit - total)} to spare" }
}

// As a percentage.
fn share(part: Int, whole: Int) -> F64 {
  if whole == 0 { 0.0 } else { 100.0 * F64(part) / F64(whole) }
}
