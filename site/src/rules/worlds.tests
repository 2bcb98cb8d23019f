// Small spaces for the rules' tests. A value's id has two digits, its setting's and then its own,
// so 23 is the third value of the second setting.
import ./coverage { Job }
import ./job_import { with_rows }
import ./plan { Plan }
import ./space { Ban, Cell, Minutes, Pair, Row, Setting, Space, Value }

pub fn pair(a: Int, b: Int) -> Pair { Pair.between(a, b) else panic("a pair has two values") }

// `sizes` says how many values each setting has. Each value adds its own digit in minutes.
pub fn space_of(sizes: [Int], banned: [(Int, Int)] = []) -> Space {
  var space = Space { bans: banned.map(((a, b)) => Ban { pair: pair(a, b) }) }
  for i, size in sizes {
    first = (i + 1) * 10 + 1
    values =
      List.filled_by(size, n => Value { id: first + n, name: "v{first + n}", extra_minutes: n + 1 })
    space.settings.push(Setting { id: i + 1, name: "s{i + 1}", values })
  }

  space
}

// 0 stands for a blank cell, and -1 for a typo.
pub fn row(ids: [Int]) -> Row {
  ids.map(id => match id {
    0 => Cell.blank
    -1 => Cell.unknown("typo")
    else => Cell.chosen(id)
  })
}

// Jobs are numbered from 1.
pub fn jobs_of(rows: [List<Int>]) -> List<Job> {
  List.filled_by(rows.size, i => Job { id: i + 1, cells: row(rows[i]) })
}

type Digit = Int where 1 <= it <= 3
type Column = Int where 1 <= it <= 4
type Entry = Int where -1 <= it <= 9

// A generated space of four settings, which is small enough to try every row of. Its jobs are
// mostly complete, and now and then have a blank or a typo.
pub data World {
  sizes: [Digit; 4],
  bans: List<(Column, Digit, Column, Digit)>,
  rows: List<[Entry; 4]>,
}

fn World.id_at(self, column: Int, digit: Int) -> Int {
  column * 10 + 1 + (digit - 1) % @sizes[column - 1]
}

fn World.banned(self) -> List<(Int, Int)> {
  @bans.filter(ban => ban.0 != ban.2).map(ban => (@id_at(ban.0, ban.1), @id_at(ban.2, ban.3)))
}

pub fn World.space(self) -> Space { space_of(@sizes.map(size => Int(size)), @banned()) }

pub fn World.typed_rows(self) -> List<List<Int>> {
  @rows.map(entries => List.filled_by(4, i => match entries[i] {
    9 => 0
    -1 => -1
    else => @id_at(i + 1, entries[i] + 1)
  }))
}

pub fn World.jobs(self) -> List<Job> { jobs_of(@typed_rows()) }

// What follows is a slow, plain model. It works on bare ids, and calls none of the rules.
pub fn World.allows(self, ids: [Int]) -> Bool {
  ids.all(id => id > 0) and not @banned().any(((a, b)) => ids.has(a) and ids.has(b))
}

pub fn World.pairs_tried_by(self, rows: [List<Int>]) -> Set<Pair> {
  var pairs = Set<Pair>()
  for ids in rows {
    if not @allows(ids) { continue }
    for i in 0..4 {
      for j in i + 1..4 { pairs.add(Pair { low: ids[i], high: ids[j] }) }
    }
  }

  pairs
}

pub fn World.valid_rows(self) -> List<List<Int>> {
  var rows = List<List<Int>>()
  for a in 11..11 + @sizes[0] {
    for b in 21..21 + @sizes[1] {
      for c in 31..31 + @sizes[2] {
        for d in 41..41 + @sizes[3] { rows.push([a, b, c, d]) }
      }
    }
  }

  rows.filter(ids => @allows(ids))
}

type Time = Int where 0 <= it <= 60

// A world whose jobs take these entered times in turn. Its formula times are from 5 to 17.
pub data TimedWorld { world: World, times: [Time?; 7] }

pub fn TimedWorld.jobs(self) -> List<Job> {
  var jobs = @world.jobs()
  for i in 0..jobs.size { jobs[i].timed_minutes = @times[i % 7].map(it => Minutes(it)) }
  jobs
}

// The plain model of estimates, which gives the positions of a row's nearest jobs.
pub fn TimedWorld.nearest(self, ids: [Int]) -> List<Int> {
  rows = @world.typed_rows()
  for shared in reverse 0..=4 {
    found = List
      .filled_by(rows.size, at => at)
      .filter(
        at => @times[at % 7] is not none
          and @world.allows(rows[at])
          and rows[at].count(id => ids.has(id)) == shared
      )
    if not found.is_empty() { return found }
  }

  []
}

fn formula(ids: [Int]) -> Int { 5 + ids.filter(id => id > 0).sum(id => id % 10) }

pub fn TimedWorld.estimate(self, ids: [Int]) -> Int {
  (rows, nearest) = (@world.typed_rows(), @nearest(ids))
  var minutes = formula(ids), differences = 0
  for at in nearest {
    entered = @times[at % 7] else panic("it's measured")
    minutes = min(minutes, Int(entered))
    differences += entered - formula(rows[at])
  }

  // It counts up from the least that's allowed, until it has reached the mean.
  while (minutes - formula(ids)) * nearest.size < differences { minutes += 1 }
  minutes
}

// Forbids each value of one setting with each of another's, unless either is exempt. Version limits
// come in blocks like this, and lead to dead ends far more often than single forbidden pairs do.
data Limit { first: Column, first_exempt: [Bool; 3], second: Column, second_exempt: [Bool; 3] }

// Four settings of three values with such limits, behind a dozen on/off flags. A flag's "on" may be
// forbidden with one of those values, as when an optional library lacks one Python.
pub data FlaggedWorld { limits: [Limit; 5], flags: [(Column, Digit)?; 12] }

fn off(flag: Int) -> Int { 101 + flag * 10 }

fn on(flag: Int) -> Int { 102 + flag * 10 }

fn FlaggedWorld.without_flags(self) -> World {
  var world = World { sizes: [3, 3, 3, 3], bans: [], rows: [] }
  for limit in @limits {
    for a in 1..=3 {
      for b in 1..=3 {
        if limit.first_exempt[a - 1] or limit.second_exempt[b - 1] { continue }
        world.bans.push((limit.first, a, limit.second, b))
      }
    }
  }

  world
}

fn FlaggedWorld.rival_of(self, flag: Int) -> Int? {
  @flags[flag].map(((column, digit)) => column * 10 + digit)
}

pub fn FlaggedWorld.space(self) -> Space {
  var space = @without_flags().space()
  for flag in 0..@flags.size {
    values = [off(flag), on(flag)].map(id => Value { id, name: "v{id}" })
    space.settings.insert(flag, Setting { id: off(flag) - 1, name: "flag {flag}", values })
    if @rival_of(flag) is some(rival) { space.bans.push(Ban { pair: pair(on(flag), rival) }) }
  }

  space
}

// By the plain model. A valid row of the four can have any flag off, and any on that it allows.
pub fn FlaggedWorld.possible_pairs(self) -> Set<Pair> {
  var pairs = Set<Pair>()
  for valid in @without_flags().valid_rows() {
    var ids = copy valid
    for flag in 0..@flags.size {
      ids.push(off(flag))
      if not valid.any(id => @rival_of(flag) == id) { ids.push(on(flag)) }
    }

    for low in ids {
      for high in ids {
        if low / 10 < high / 10 { pairs.add(Pair { low, high }) }
      }
    }
  }

  pairs
}

// A plan with no jobs. Each setting is its name and then its values, as in "Python 3.10 3.12".
pub fn plan_of(settings: [Str]) -> Plan {
  var plan = Plan()
  for setting in settings {
    names = setting.words().list()
    id = plan.add_setting(names[0])
    for name in names[1..] { plan.add_value(id, name) }
  }

  plan
}

// Settings whose values are all numbered from 1, with nothing forbidden.
pub fn grid_plan(settings: Int, values: Int) -> Plan {
  var plan = Plan()
  for i in 1..=settings {
    id = plan.add_setting("s{i}")
    for n in 1..=values { plan.add_value(id, "v{n}") }
  }

  plan
}

// Nine settings that all have to differ, with eight values each. The search gives up on it.
pub fn puzzle_plan() -> Plan {
  var plan = grid_plan(9, 8)
  settings = copy plan.space.settings
  for i, setting in settings {
    for other in settings[..i] {
      for n in 0..8 { plan.forbid(pair(setting.values[n].id, other.values[n].id)) }
    }
  }

  plan
}

// Three jobs in two settings. The last is unfinished.
pub const sample = "OS,Python,Minutes\nLinux,3.10,12\nmacOS,3.9,\nLinux,,\n"

pub fn sample_plan() -> Plan { with_rows(Plan(), sample).plan }

// Text for generated cells and names.
pub table Name | text: Str {
  empty        | ""
  linux        | "Linux"
  shouted      | "LINUX"
  version      | "3.10"
  quoted       | "-O2, \"fast\""
}
