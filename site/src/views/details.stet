// The words under the map: about a row, about the selected pair, or else about all that's untried.
import icons { Icon }
import widgets/toasts
import ../attention { Spotlight }
import ../rules/search
import ../rules/space { Pair, Setting, Value }
import ../rules/wanted { Wanted }
import ../state
import ../words { jobs_that }
import ./map { focus_mark }
import ./names { PairName, pair_label }

pub view Details() {
  <div class="details">
    if attention.spotlight is some(spotlight) {
      <RowDetails spotlight={spotlight}/>
    } else if attention.pair is some(pair) {
      <PairDetails pair={pair}/>
    } else {
      <Untried/>
    }
  </div>
}

view RowDetails(spotlight: Spotlight) {
  live count = spotlight.own.size.with_noun("pair", "pairs")

  <h3>
    if not spotlight.is_valid {
      "{spotlight.title} earns no coverage as it stands"
    } else if spotlight.is_proposal {
      "{spotlight.title} would add {@count}"
    } else if spotlight.own.is_empty() {
      "{spotlight.title} has no pair that another job doesn't try"
    } else {
      "{spotlight.title} alone covers {@count}"
    }
  </h3>
  <ul class="own">
    for i, pair in spotlight.own.keys() key i { <li><PairName pair={pair}/></li> }
  </ul>
}

fn add_job_with(pair: Pair) {
  :found(cells) = search.row_with(state.space, pair, Wanted(state.surveyed.untried)) else {
    toasts.show("The search gave up before it found an allowed job with this pair.", kind: :warning)
    return
  }

  if state.change(plan => plan.add_job(cells)) is none { return }
  toasts.show("Added job {state.jobs.size}.", kind: :success)
}

view PairDetails(pair: Pair) {
  live standing = state.surveyed.standing(state.space, pair)

  // The button that was pressed goes away with the change, so the focus goes back to the map.
  fn change_ban(is_forbidden: Bool) {
    subject = pair
    state.change(plan => if is_forbidden { plan.forbid(subject) } else { plan.allow(subject) })
    focus_mark(subject)
  }

  <header>
    <h3><PairName pair={pair}/></h3>
    <button
      class="ghost icon small"
      aria-label="Back to the untried pairs"
      on.click={attention.select(none)}
    >
      <Icon name={icons.x}/>
    </button>
  </header>
  <p class="standing">
    match @standing {
      :covered(
        _
      ) => "{jobs_that(state.numbers_where(job => job.covers(state.space, pair)), "tries", "try")} these together."
      :untried => "No valid job tries these together."
      :forbidden => "These can't coexist. {state.space.ban_on(pair)?.reason else ""}"
      :impossible => "This pair isn't forbidden, but there's no valid job that could have it, so it isn't counted."
    }
  </p>
  <div class="row">
    if @standing == :untried {
      <button
        class="primary"
        on.click={
          add_job_with(pair)
          focus_mark(pair)
        }
      >
        "Add a job that does"
      </button>
    }
    if @standing == :forbidden {
      <button on.click={change_ban(false)}>"Allow this pair"</button>
    } else {
      <button on.click={change_ban(true)}>"Forbid this pair"</button>
    }
  </div>
}

view Untried() {
  if state.surveyed.untried.is_empty() {
    <h3>
      if state.surveyed.covered_count() > 0 {
        "Clear skies: no pair is left untried"
      } else {
        "No valid job is possible yet"
      }
    </h3>
    <p>"Point at a job to see what it alone covers, or pick a pair on the map."</p>
    return
  }

  <h3>"Never tried together"</h3>
  <dl>
    for column, setting in state.space.settings {
      for value in setting.values {
        <UntriedWith column={column} setting={setting} value={value}/>
      }
    }
  </dl>
}

// Each pair is listed once, under the value whose setting comes later, as it is on the map.
view UntriedWith(column: Int, setting: Setting, value: Value) {
  live partners = state.space.settings.first_items(column)
    .flat_map(earlier => earlier.values)
    .filter(other => {
      Pair.between(value.id, other.id) is some(pair) and state.surveyed.untried.has(pair)
    })

  if @partners.is_empty() { return }
  <dt><small>"{setting.name} "</small>{value.name}</dt>
  <dd>
    for other in @partners {
      pair = Pair.between(value.id, other.id) else continue
      <button
        class="plain partner"
        aria-label={pair_label(pair)}
        on.click={
          attention.select(pair)
          focus_mark(pair)
        }
      >
        {other.name}
      </button>
    }
  </dd>
}
