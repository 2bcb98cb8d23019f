// The extra jobs that would try the untried pairs.
import fields
import icons { Icon }
import extra/data_table
import widgets/toasts
import ../rules/proposals { Offer, Proposal, covered_by, max_rows }
import ../rules/space { Row }
import ../state
import ../words { duration }
import ./presses { JobsButton }
import ./row_table { RowTable, columns_for }
import ./time_source { TimeSource }

// A proposal as the table has it. `pairs` counts those that it would add.
data Line { number: Int, pairs: Int, minutes: Int }
Line is fields.Fields

fn accept(proposals: List<Proposal>) {
  added = state.change(plan => plan.accept(proposals)) else return
  toasts.show("Added {added.with_noun("job", "jobs")}.", kind: :success)
}

// A time that's typed may change only their order or their estimates, and they're still the same
// jobs.
fn rows_of(proposals: [Proposal]) -> Set<Row> { Set.of(proposals.map(proposal => proposal.cells)) }

fn minutes_of(proposals: [Proposal]) -> Int { proposals.sum(proposal => proposal.minutes) }

// As in "3 more jobs would try 12 of the 30 untried pairs, in 45 min."
fn effect_of(proposals: [Proposal], gained: Int) -> Text {
  untried = state.surveyed.untried.size
  pairs = if gained < untried {
    "{gained} of the {untried} untried pairs"
  } else {
    "every untried pair"
  }

  "{proposals.size.with_noun("more job", "more jobs")} would cover {pairs}, in about {duration(minutes_of(proposals))}."
}

fn left_over_notice(offer: Offer) -> Text {
  var reasons = List<Text>()
  if offer.reached_limit { reasons.push("the limit of {max_rows} jobs was reached") }
  if offer.gave_up {
    reasons.push("the search gave up, so some may be impossible")
  }

  pairs = offer.left_over.with_noun("untried pair is", "untried pairs are")
  "{pairs} left without a proposal, because {reasons.join(" and ")}."
}

pub view Proposed() {
  live all = state.proposals
  live affordable = state.current.affordable(@all)

  // `Plan.minutes_left` would work out every job's time again, which is slow in a long plan.
  live minutes_left = state.current.budget.map(budget => budget - state.total_minutes)

  if state.surveyed.untried.is_empty() { return }
  <section class="panel stack proposed" aria-label="Proposed jobs">
    <header>
      <hgroup>
        <h2><Icon name={icons.sparkles}/>"Proposed jobs"</h2>
        if not @all.is_empty() {
          <p class="effect">
            {effect_of(@all, state.surveyed.untried.size - state.offer.left_over)}
          </p>
        }
      </hgroup>
      if not @all.is_empty() {
        <JobsButton class="primary" jobs={() => rows_of(@all)} on.act={accept(@all)}>
          if @all.size == 1 { "Add it" } else { "Add all {@all.size}" }
        </JobsButton>
      }
    </header>
    if state.offer.left_over > 0 {
      <div class="note left-over">
        <Icon name={icons.circle_alert}/>
        <p>{left_over_notice(state.offer)}</p>
      </div>
    }
    if @minutes_left is some(left) and @affordable.size < @all.size {
      <div class="note caution">
        <Icon name={icons.timer}/>
        <p>
          "That would be {duration(minutes_of(@all) - left)} over budget. "
          if not @affordable.is_empty() {
            "Within it, {effect_of(@affordable, covered_by(@affordable, state.surveyed.untried))}"
          }
        </p>
        if not @affordable.is_empty() {
          <JobsButton class="small" jobs={() => rows_of(@affordable)} on.act={accept(@affordable)}>
            "Add what fits"
          </JobsButton>
        }
      </div>
    }
    if not @all.is_empty() { <ProposalTable proposals={@all}/> }
  </section>
}

view ProposalTable(proposals: List<Proposal>) {
  live lines = List.filled_by(proposals.size, i => Line {
    number: i + 1,
    pairs: proposals[i].gain,
    minutes: proposals[i].minutes,
  })

  live columns = columns_for(state.space.settings, "No.", "Would add", pairs_class: "gain")
  live table = data_table.table(@lines, line => "{line.number}", @columns, is_paged: false)

  <RowTable
    table={@table}
    label="Proposals"
    subject={line => :proposal(line.number)}
    setting_cell={ProposalValue}
    other_cell={ProposalCell}
  />
}

// It's empty if there's no longer one with that number.
fn proposal_numbered(number: Int) -> List<Proposal> {
  if state.proposals.get(number - 1) is some(proposal) { [proposal] } else { [] }
}

view ProposalValue(line: Line, column: Int) {
  proposal = state.proposals.get(line.number - 1) else return

  {state.space.text_of(proposal.cells.get(column) else :blank)}
}

view ProposalCell(line: Line, field: Str) {
  proposal = state.proposals.get(line.number - 1) else return

  match field {
    "number" => "{line.number}"
    "pairs" => "{proposal.gain.with_noun("pair", "pairs")}"
    "minutes" => <div class="row-time">
      <span>"~{proposal.minutes}"</span>
      <TimeSource title="proposal {line.number}" cells={proposal.cells}/>
    </div>
    "actions" => <JobsButton
      class="small"
      aria-label="Add proposal {line.number}"
      jobs={() => rows_of(proposal_numbered(line.number))}
      on.act={accept(proposal_numbered(line.number))}
    >
      "Add"
    </JobsButton>
    else => {}
  }
}
