import ./survey { possible_pairs }
import ./worlds { World, jobs_of, space_of }

// The suggestions for a cell of the last job.
fn suggested(space: Space, jobs: [Job], column: Int) -> List<(Int, Fit)> {
  job = jobs[jobs.size - 1]
  wanted = wanted_from(space, Survey(space, possible_pairs(space), jobs), job)
  suggest(space, wanted, job, column).map(it => (it.value.id, it.fit))
}

test "the value that makes the most new pairs comes first" {
  jobs = jobs_of([[11, 21, 31], [11, 22, 32], [11, 21, 0]])
  expect suggested(space_of([2, 2, 3]), jobs, 2)
    == [(33, :fits(2, 0)), (32, :fits(1, 0)), (31, :fits(0, 0))]
}

test "the pairs that a job would give up count against another value" {
  jobs = jobs_of([[11, 21], [11, 22]])
  expect suggested(space_of([1, 2]), jobs, 1) == [(22, :fits(0, 0)), (21, :fits(-1, 0))]
}

test "in an empty row, the value with the most untried pairs comes first" {
  jobs = jobs_of([[11, 21], [0, 0]])
  expect suggested(space_of([2, 2]), jobs, 0) == [(12, :fits(0, 2)), (11, :fits(0, 1))]
}

test "dead ends and forbidden values come last" {
  space = space_of([2, 2, 3], [(11, 21), (22, 32), (11, 31)])
  expect suggested(space, jobs_of([[11, 0, 0]]), 2)
    == [(33, :fits(1, 1)), (32, :dead_end), (31, :clashes_with(11))]
}

test "a typo elsewhere in the row doesn't make every value a dead end" {
  expect suggested(space_of([1, 1, 1]), jobs_of([[11, -1, 0]]), 2) == [(31, :fits(1, 0))]
}

test "by a plain model, a valid job's suggestions say how the coverage would change, best first" (
  world: World,
) {
  rows = world.typed_rows()
  last = rows.last() else return
  if not world.allows(last) { return }
  column = each(0..4)
  var gains = List<Int>()
  for (id, fit) in suggested(world.space(), world.jobs(), column) {
    var changed = copy rows
    changed[rows.size - 1][column] = id
    expect (fit is :fits(_, _)) == world.allows(changed[rows.size - 1])
    :fits(gain, _) = fit else continue
    expect gain == world.pairs_tried_by(changed).size - world.pairs_tried_by(rows).size
    gains.push(gain)
  }

  expect gains.reversed().is_sorted()
}

expect begins_with("Éclair", "ec") and not begins_with("Déclic", "ec")

// Each letter as it's written, and as it's compared.
table Letter | written: Str | plain: Str {
  two        | "2"          | "2"
  point      | "."          | "."
  small_a    | "a"          | "a"
  capital_a  | "A"          | "a"
}

data Word { first: Letter, second: Letter?, third: Letter? }

fn Word.letters(self) -> List<Letter> { [some(@first), @second, @third].filter_map(it => it) }

fn Word.written(self) -> Text { @letters().map(it => it.written).join("") }

fn Word.plain(self) -> Text { @letters().map(it => it.plain).join("") }

test "the whole name is matched first, then those that begin so, then the rest, each in order" (
  names: [Word; 8],
  typed: Word,
) {
  var (whole, beginning, inside) = (List<Int>(), List<Int>(), List<Int>())
  for id, name in names {
    if name.plain() == typed.plain() {
      whole.push(id)
    } else if name.plain().starts_with(typed.plain()) {
      beginning.push(id)
    } else if name.plain().contains(typed.plain()) {
      inside.push(id)
    }
  }

  all = List.filled_by(names.size, id => Suggestion {
    value: Value { id, name: names[id].written() },
    fit: :fits(-id, 0),
  })

  expect matching(all, " {typed.written()} ").map(it => it.value.id) == whole + beginning + inside
  expect matching(all, " ") == all
}
