// Reading a plan that was saved, and mending what an earlier version or a hand edit left wrong.
part of plan

// A plan's fields, without its claims.
data UncheckedPlan {
  space: Space = Space {},
  jobs: List<Job> = [],
  budget: Minutes? = none,
  next_id: Int = 1,
}

UncheckedPlan is Json

// Reads the plan that a browser saved, which may have come from a file that was edited by hand.
pub fn from_saved(text: Str) -> Plan? {
  claim if result is some(plan) { plan.has_only_true_typos() }

  mended(try decode_saved(text))
}

// An earlier version of the page could save a cell with a value from elsewhere, or a ban that's
// repeated or rules out no valid job. Such a cell is read as if its text had been typed, and such a
// ban is dropped, so that nobody loses their plan over it.
fn decode_saved(text: Str) -> Plan? {
  if json.try_decode<Plan>(text) is some(plan) { return plan }
  var saved = try json.try_decode<UncheckedPlan>(text)
  var seen = Set<Pair>()
  saved.space.bans =
    saved.space.bans.filter(ban => saved.space.has_pair(ban.pair) and seen.add(ban.pair))
  for edit job in saved.jobs {
    for i, setting in saved.space.settings {
      cell = try job.cells.get(i)
      if not setting.can_hold(cell) { job.cells[i] = cell_for(setting, saved.space.text_of(cell)) }
    }
  }

  json.try_decode<Plan>(json.encode(saved))
}

// No cell that's called mistyped names one of its setting's values.
pub spec fn Plan.has_only_true_typos(self) -> Bool {
  every job in @jobs {
    every column, setting in @space.settings { not is_false_typo(setting, job.cells[column]) }
  }
}

spec fn is_false_typo(setting: Setting, cell: Cell) -> Bool {
  cell is :unknown(typed) and cell_for(setting, typed) is :chosen(_)
}

// Up to here, more ids are left than anyone could use.
const highest_next_id = 1 << 62

// Puts right what a hand edit can leave wrong in a plan without breaking its claims.
pub fn mended(take plan: Plan) -> Plan {
  claim result.has_only_true_typos()

  if plan.next_id > highest_next_id { plan = renumbered(plan) }
  for column in 0..plan.space.settings.size {
    invariant every job in plan.jobs {
      every done in 0..column {
        not is_false_typo(plan.space.settings[done], job.cells[done])
      }
    }

    plan.reread_unknown_cells(column)
  }

  plan
}

// The same plan with its ids counted from 1. They keep their order, which a Pair relies on.
fn renumbered(take plan: Plan) -> Plan {
  ids = plan.space.settings.flat_map(it => it.values.map(value => value.id) + [it.id])
    + plan.jobs.map(job => job.id)
  var new_ids = Map<Int, Int>()
  for i, id in ids.sorted() { new_ids[id] = i + 1 }

  var next = UncheckedPlan {
    space: plan.space,
    jobs: plan.jobs,
    budget: plan.budget,
    next_id: ids.size + 1,
  }

  for edit setting in next.space.settings {
    setting.id = new_ids[setting.id]
    for edit value in setting.values { value.id = new_ids[value.id] }
  }

  for edit ban in next.space.bans {
    ban.pair = Pair { low: new_ids[ban.pair.low], high: new_ids[ban.pair.high] }
  }

  for edit job in next.jobs {
    job.id = new_ids[job.id]
    job.cells = job.cells.map(cell => if cell is :chosen(id) { :chosen(new_ids[id]) } else { cell })
  }

  json.try_decode<Plan>(json.encode(next)) else panic("new ids break none of a plan's claims")
}
