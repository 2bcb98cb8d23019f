// All that a person edits and saves: the settings, the forbidden pairs, the jobs and the budget.
// A change that names something which has gone, as it may have in another tab, does nothing.
import json { Json }
import unicode
import ./coverage { Job, pairs_in, tally }
import ./search
import ./space { Ban, Cell, Minutes, Pair, Row, Setting, Space, Value, ValueId }
import ./trimming { may_go, trimmed }
import ./wanted { Wanted }

part plan_settings

pub type Plan {
  pub readonly space: Space = Space {},
  pub readonly jobs: List<Job> = [],
  pub budget: Minutes? = none,
  // Settings, values and jobs all take their ids from here.
  next_id: Int = 1,
}
  claim @space.has_unique_ids()
  claim every setting in @space.settings {
    setting.id < @next_id and every value in setting.values { value.id < @next_id }
  }
  // allow(slow-guard): A plan has a handful of settings.
  claim every i, setting in @space.settings {
    every j in 0..i { @space.settings[j].id != setting.id }
  }
  claim every job in @jobs { job.id < @next_id and job.cells.size == @space.settings.size }
  // allow(slow-guard): A plan has some hundreds of jobs at most, and is the person's own.
  claim every i, job in @jobs {
    every j in 0..i { @jobs[j].id != job.id }
  }
  // A chosen cell holds one of its own setting's values.
  claim every job in @jobs { @space.can_hold(job.cells) }
  // A forbidden pair names values of two different settings, and is listed once.
  claim every ban in @space.bans { @space.has_pair(ban.pair) }
  // allow(slow-guard): Each search for a valid row reads all the bans, so this is no slower.
  claim every i, ban in @space.bans {
    every j in 0..i { @space.bans[j].pair != ban.pair }
  }

pub Plan is Json

pub fn Plan.new() -> Plan { Plan {} }

// A plan's fields, without its claims.
data UncheckedPlan {
  space: Space = Space {},
  jobs: List<Job> = [],
  budget: Minutes? = none,
  next_id: Int = 1,
}

UncheckedPlan is Json

// Reads the plan that a browser saved. An earlier version of the page could save a cell with a
// value from elsewhere, or a ban that's repeated or rules out no valid job. Such a cell is read as
// if its text had been typed, and such a ban is dropped, so that nobody loses their plan over it.
pub fn from_saved(text: Str) -> Plan? {
  if json.try_decode<Plan>(text) is some(plan) { return plan }
  var saved = try json.try_decode<UncheckedPlan>(text)
  var seen = Set<Pair>()
  saved.space.bans =
    saved.space.bans.filter(ban => saved.space.has_pair(ban.pair) and seen.add(ban.pair))
  for edit job in saved.jobs {
    for i, setting in saved.space.settings {
      cell = try job.cells.get(i)
      if not setting.can_hold(cell) { job.cells[i] = cell_for(setting, saved.space.text_of(cell)) }
    }
  }

  json.try_decode<Plan>(json.encode(saved))
}

// Every job counts, valid or not, so that a typo can't make the plan seem to fit its budget.
pub fn Plan.total_minutes(self) -> Int { @jobs.sum(job => job.minutes(@space)) }

// Returns the new job's id. A row that was made for other settings is left blank.
pub fn Plan.add_job(edit self, cells: [Cell]) -> ignorable Int {
  row = if @space.can_hold(cells) { cells.list() } else { @space.blank_row() }
  @jobs.push(Job { id: @next_id, cells: row })
  @next_id += 1
  @next_id - 1
}

pub fn Plan.remove_job(edit self, id: Int) { _ = @jobs.remove(@position_of(id) else return) }

// Reads what was typed in a cell.
pub fn Plan.type_cell(edit self, job_id: Int, setting_id: Int, typed: Str) {
  position = @position_of(job_id) else return
  column = @column_for(setting_id) else return
  @jobs[position].cells[column] = cell_for(@space.settings[column], typed)
}

pub fn Plan.set_timed_minutes(edit self, id: Int, minutes: Minutes?) {
  @jobs[@position_of(id) else return].timed_minutes = minutes
}

pub fn Plan.set_pinned(edit self, id: Int, is_pinned: Bool) {
  @jobs[@position_of(id) else return].is_pinned = is_pinned
}

// Finishes each job that can be finished, with the values that add the most coverage.
pub fn Plan.fill_blanks(edit self) {
  claim @space == old @space and @jobs.size == old @jobs.size
  claim every i, job in old @jobs {
    @jobs[i] == job or search.finishes(@space, @jobs[i].cells, job.cells)
  }

  counts = tally(@space, @jobs)
  var untried = Set.of(@space.all_pairs().filter(pair => not counts.has(pair)))
  for edit job in @jobs {
    if not job.cells.has(:blank) { continue }
    :found(cells) = search.finish(@space, job.cells, Wanted(copy untried)) else continue
    untried.remove_all(pairs_in(cells))
    job.cells = cells
  }
}

// The jobs that `remove_spare_jobs` would remove.
pub fn Plan.spare_jobs(self) -> List<Job> {
  claim every job in result {
    @jobs.has(job) and not job.is_pinned and @space.is_valid(job.cells)
  }

  // Whatever pair one of them covers, some job that isn't among them covers too.
  claim every job in result {
    every pair: Pair {
      if job.covers(@space, pair) {
        any other in @jobs { not result.has(other) and other.covers(@space, pair) }
      }
    }
  }

  // No more could go: each job that's left, unless it's pinned or not valid, has a pair of its own.
  claim every job in @jobs {
    if may_go(@space, job) and not result.has(job) {
      any pair: Pair {
        pair.is_in(job.cells) and every other in @jobs {
          other == job or result.has(other) or not other.covers(@space, pair)
        }
      }
    }
  }

  kept = trimmed(@space, @jobs)
  @jobs.filter(job => not kept.has(job))
}

pub fn Plan.remove_spare_jobs(edit self) {
  claim @space == old @space
  claim every pair: Pair {
    (any job in @jobs { job.covers(@space, pair) })
      == (any job in old @jobs { job.covers(@space, pair) })
  }

  // Just the jobs that were listed go.
  claim every job in old @jobs { @jobs.has(job) != (old self).spare_jobs().has(job) }

  spare = @spare_jobs()
  @jobs.retain(job => not spare.has(job))
}

// Case and the space round a name don't matter.
pub fn is_same_name(a: Str, b: Str) -> Bool { unicode.name_key(a) == unicode.name_key(b) }

pub fn cell_for(setting: Setting, typed: Str) -> Cell {
  name = unicode.trim(typed)
  if name.is_empty() { return :blank }
  value =
    setting.values.first_where(value => is_same_name(value.name, name)) else return :unknown(name)
  :chosen(value.id)
}

fn Plan.position_of(self, job_id: Int) -> Int? { @jobs.find_where(job => job.id == job_id) }

fn Plan.column_for(self, setting_id: Int) -> Int? {
  @space.settings.find_where(setting => setting.id == setting_id)
}
