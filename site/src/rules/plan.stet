// All that a person edits and saves: the settings, the forbidden pairs, the jobs and the budget.
// This file has the edits of jobs, and its parts have the rest.
//
// A change that names something which has gone, as it may have in another tab, does nothing.
import json { Json }
import unicode
import ./coverage { Job, pairs_in, tally }
import ./estimates { estimate_for, job_times, measured_jobs, time_of }
import ./naming { cell_for, is_same_name }
import ./proposals { Proposal, fitting, propose }
import ./search
import ./space { Ban, Cell, Minutes, Pair, Row, Setting, Space, Value, ValueId }
import ./survey { Survey, possible_pairs }
import ./trimming { trimmed }
import ./wanted { Wanted }

part plan_merging
part plan_proposals
part plan_saved
part plan_settings
part plan_spare
part plan_times

pub type Plan {
  pub readonly space: Space = Space {},
  pub readonly jobs: List<Job> = [],
  pub budget: Minutes? = none,
  // Settings, values and jobs all take their ids from here.
  next_id: Int = 1,
}
  claim @space.has_unique_ids()
  claim every setting in @space.settings {
    setting.id < @next_id and every value in setting.values { value.id < @next_id }
  }
  // allow(slow-guard): A plan has a handful of settings.
  claim every i, setting in @space.settings {
    every j in 0..i { @space.settings[j].id != setting.id }
  }
  claim every job in @jobs { job.id < @next_id and job.cells.size == @space.settings.size }
  // allow(slow-guard): A plan is the person's own, and even an import's 1,000 jobs check quickly.
  claim every i, job in @jobs {
    every j in 0..i { @jobs[j].id != job.id }
  }
  // A chosen cell holds one of its own setting's values.
  claim every job in @jobs { @space.can_hold(job.cells) }
  // A forbidden pair names values of two different settings, and is listed once.
  claim every ban in @space.bans { @space.has_pair(ban.pair) }
  // allow(slow-guard): Each search for a valid row reads all the bans, so this is no slower.
  claim every i, ban in @space.bans {
    every j in 0..i { @space.bans[j].pair != ban.pair }
  }

  // These cover any method that's added later, too. Each one that's excepted has its own claims.
  claim every method except [allow, merge_value, remove_value, remove_setting] {
    every ban in old @space.bans { @space.bans.any(kept => kept.pair == ban.pair) }
  }
  claim every method except [remove_job, remove_spare_jobs] {
    @jobs.size >= old @jobs.size and every i, job in old @jobs { @jobs[i].id == job.id }
  }
  // No entered time is kept for a value that the page chose among several. In `type_cell` the
  // person chooses, and `remove_setting` moves the cells to other columns.
  claim every method except [type_cell, remove_setting] {
    every job in @jobs {
      every earlier in old @jobs {
        if job.id == earlier.id and job.timed_minutes is not none {
          not has_guess(old @space, job.cells, earlier.cells)
        }
      }
    }
  }

// Some cell that was blank isn't now, and its setting had several values to choose from.
spec fn has_guess(space: Space, row: [Cell], earlier: [Cell]) -> Bool {
  any column, setting in space.settings {
    setting.values.size > 1 and earlier.get(column) == :blank and row.get(column) != :blank
  }
}

pub Plan is Json

pub fn Plan.new() -> Plan { Plan {} }

// Every job counts, valid or not, so that a typo can't make the plan seem to fit its budget.
pub fn Plan.total_minutes(self) -> Int {
  spec measured = measured_jobs(@space, @jobs)
  claim result == @jobs.sum(job => time_of(@space, measured, job))
  claim every job in @jobs { time_of(@space, measured, job) <= result }

  job_times(@space, @jobs).sum()
}

// Returns the new job's id. A row that was made for other settings is left blank.
pub fn Plan.add_job(edit self, cells: [Cell]) -> ignorable Int {
  claim @space == old @space and @jobs.size == old @jobs.size + 1
  claim @jobs == old @jobs + [Job { id: result, cells: @jobs[old @jobs.size].cells }]
  claim if @space.can_hold(cells) {
    @jobs[old @jobs.size].cells == cells
  } else {
    every cell in @jobs[old @jobs.size].cells { cell == :blank }
  }

  row = if @space.can_hold(cells) { cells.list() } else { @space.blank_row() }
  @jobs.push(Job { id: @next_id, cells: row })
  @next_id += 1
  @next_id - 1
}

pub fn Plan.remove_job(edit self, id: Int) {
  claim @space == old @space and @jobs == (old @jobs).filter(job => job.id != id)

  _ = @jobs.remove(@position_of(id) else return)
}

// Reads what was typed in a cell. A job's entered time was measured with the values that it had, so
// it's dropped if one of them changes. Returns the time that was dropped, if any was.
pub fn Plan.type_cell(edit self, job_id: Int, setting_id: Int, typed: Str) -> ignorable Minutes? {
  claim @space == old @space and @jobs.size == old @jobs.size
  claim every i, job in old @jobs {
    @jobs[i].is_pinned == job.is_pinned and (job.id == job_id or @jobs[i] == job)
  }

  claim every i, job in old @jobs {
    every column, setting in @space.settings {
      if job.id == job_id and setting.id == setting_id {
        if is_replaced(job.cells[column], @jobs[i].cells[column]) {
          @jobs[i].timed_minutes is none and result == job.timed_minutes
        } else {
          @jobs[i].timed_minutes == job.timed_minutes and result is none
        }
      }
    }
  }

  claim if every setting in @space.settings { setting.id != setting_id } { @jobs == old @jobs }
  claim every i, job in old @jobs {
    every column, setting in @space.settings {
      is_target = job.id == job_id and setting.id == setting_id
      @jobs[i].cells[column] == if is_target { cell_for(setting, typed) } else { job.cells[column] }
    }
  }

  (position, column) = (try @position_of(job_id), try @column_for(setting_id))
  edit job = @jobs[position]
  earlier = replace(edit job.cells[column], cell_for(@space.settings[column], typed))
  if is_replaced(earlier, job.cells[column]) { job.timed_minutes.take() } else { none }
}

// Whether a cell that wasn't blank now says something else.
fn is_replaced(earlier: Cell, cell: Cell) -> Bool {
  claim if earlier == :blank or earlier == cell { not result }
  claim if earlier != :blank and earlier != cell and not result {
    earlier is :unknown(was) and cell is :unknown(now) and is_same_name(was, now)
  }

  if earlier is :unknown(was) and cell is :unknown(now) { return not is_same_name(was, now) }
  earlier != :blank and earlier != cell
}

pub fn Plan.set_timed_minutes(edit self, id: Int, minutes: Minutes?) {
  claim @space == old @space
  claim @jobs == (old @jobs).map(job => if job.id == id {
    Job { ..job, timed_minutes: minutes }
  } else {
    job
  })

  @jobs[@position_of(id) else return].timed_minutes = minutes
}

pub fn Plan.set_pinned(edit self, id: Int, is_pinned: Bool) {
  claim @space == old @space
  claim @jobs == (old @jobs).map(job => if job.id == id { Job { ..job, is_pinned } } else { job })

  @jobs[@position_of(id) else return].is_pinned = is_pinned
}

// Finishes each job that can be finished, with the values that add the most coverage. Its entered
// time may have been measured with other values, so that's dropped, unless there was nothing to
// choose from. Returns how many times were dropped.
pub fn Plan.fill_blanks(edit self) -> ignorable Int {
  claim @space == old @space and @jobs.size == old @jobs.size
  claim every i, job in old @jobs {
    keeps_time = @jobs[i].cells == job.cells or every column, setting in @space.settings {
      job.cells[column] != :blank or setting.values.size == 1
    }

    timed_minutes = if keeps_time { job.timed_minutes } else { none }
    @jobs[i] == Job { ..job, cells: @jobs[i].cells, timed_minutes }
  }

  claim result
    == (old @jobs).count(job => job.timed_minutes is not none)
      - @jobs.count(job => job.timed_minutes is not none)
  claim every i, job in old @jobs {
    @jobs[i] == job or search.finishes(@space, @jobs[i].cells, job.cells)
  }

  // A job that could be finished is, unless the search may give up on it.
  claim every i, job in old @jobs {
    can_finish = any full: Row { search.finishes(@space, full, job.cells) }
    if can_finish and (search.is_easy(@space) or search.settles(@space, job.cells)) {
      @space.is_valid(@jobs[i].cells)
    }
  }

  timed_before = @jobs.count(job => job.timed_minutes is not none)
  counts = tally(@space, @jobs)
  var untried = Set.of(@space.all_pairs().filter(pair => not counts.has(pair)))
  for edit job in @jobs {
    if not job.cells.has(:blank) { continue }
    :found(cells) = search.finish(@space, job.cells, Wanted(copy untried)) else continue
    untried.remove_all(pairs_in(cells))
    if leaves_a_choice(@space, job.cells) { job.timed_minutes = none }
    job.cells = cells
  }

  timed_before - @jobs.count(job => job.timed_minutes is not none)
}

// A value counts even if a forbidden pair rules it out, since the job may have run with it anyway.
fn leaves_a_choice(space: Space, row: [Cell]) -> Bool {
  any column, setting in space.settings { row[column] == :blank and setting.values.size > 1 }
}

// The same jobs in the same order, with the same times and pins.
pub spec fn differ_only_in_cells(jobs: [Job], earlier: [Job]) -> Bool {
  jobs.size == earlier.size
    and every i, job in earlier { jobs[i] == Job { ..job, cells: jobs[i].cells } }
}

fn Plan.position_of(self, job_id: Int) -> Int? { @jobs.find_where(job => job.id == job_id) }

fn Plan.column_for(self, setting_id: Int) -> Int? {
  @space.settings.find_where(setting => setting.id == setting_id)
}
