// What the person is looking at, which the map, the details and the tables all follow.
import ./rules/coverage { pairs_in, sole_pairs }
import ./rules/space { Pair }
import ./state

// A row of one of the tables. A proposal has no id, and is known by its number.
pub type Subject = job(id: Int) | proposal(number: Int)

// A row's pairs. `own` has those that a job alone covers, or that a proposal would add.
pub data Spotlight {
  title: Text,
  is_proposal: Bool,
  is_valid: Bool,
  pairs: Set<Pair>,
  own: Set<Pair>,
}

var chosen: Pair? = none
var pointed: Subject? = none
var focused: Subject? = none

// The pair that's selected on the map, for as long as both its values exist.
pub live pair: Pair? = if @chosen is some(it) and state.space.has_pair(it) { it } else { none }

// The row under the pointer, or else the one that's being edited.
pub live spotlight: Spotlight? = spotlight_on(@pointed) else spotlight_on(@focused)

pub fn select(next: Pair?) { (@chosen, @pointed, @focused) = (next, none, none) }

pub fn point_at(subject: Subject?) { @pointed = subject }

pub fn focus_on(subject: Subject?) { @focused = subject }

// A row that's removed is never told that it has been left, and another might take its number.
task forget_rows_that_have_gone {
  restart on state.current

  if spotlight_on(@pointed) is none { @pointed = none }
  if spotlight_on(@focused) is none { @focused = none }
}

fn spotlight_on(subject: Subject?) -> Spotlight? {
  match try subject {
    :job(id) => {
      position = try state.jobs.find_where(job => job.id == id)
      job = state.jobs[position]
      Spotlight {
        title: "Job {position + 1}",
        is_proposal: false,
        is_valid: state.space.is_valid(job.cells),
        pairs: pairs_in(job.cells),
        own: sole_pairs(state.space, state.surveyed.counts, job),
      }
    }
    :proposal(number) => {
      pairs = pairs_in((try state.proposals.get(number - 1)).cells)
      own = pairs.intersection(state.surveyed.untried)
      Spotlight { title: "Proposal {number}", is_proposal: true, is_valid: true, pairs, own }
    }
  }
}
