import ./worlds { plan_of }

// The small plan as a browser has it. Linux and macOS are 2 and 3, and FITS and HDF5 are 5 and 6.
fn saved_text(rows: [List<Int>], banned: [(Int, Int)]) -> Text {
  bans = banned.map(((low, high)) => Ban { pair: Pair { low, high } })
  json.encode(UncheckedPlan {
    space: Space { ..plan_of(small_settings).space, bans },
    jobs: List.filled_by(rows.size, i => Job { id: 7 + i, cells: rows[i].map(id => :chosen(id)) }),
    budget: 60,
    next_id: 99,
  })
}

test "a plan that was saved with misplaced cells or needless bans is mended, and keeps the rest" {
  text = saved_text([[2, 5], [5, 2], [3, 50], [3, 6]], [(2, 3), (3, 6), (2, 50), (3, 6)])
  plan = from_saved(text) else panic("it wasn't read")
  expect plan.shown()
    == ["Linux/FITS valid", "FITS/Linux invalid", "macOS/? invalid", "macOS/HDF5 invalid"]
  expect plan.space.bans.map(ban => ban.pair) == [plan.pair_of("macOS", "HDF5")]
  expect plan.budget == 60 and from_saved(json.encode(plan)) == plan
}

test "a saved cell that's called mistyped stays so only if it names no value of its own setting" {
  text = saved_text([[2, 5], [3, 6]], [])
    .replace(`{"chosen":2}`, `{"unknown":" LINUX"}`)
    .replace(`{"chosen":5}`, `{"unknown":"FITS"}`)
    .replace(`{"chosen":6}`, `{"unknown":"Linux"}`)
  plan = from_saved(text) else panic("it wasn't read")
  expect text.contains("LINUX") and plan.shown() == ["Linux/FITS valid", "macOS/Linux invalid"]
}

test "a saved plan that no version of the page could have written isn't read" {
  expect from_saved(saved_text([[2]], [])) is none
  expect from_saved(saved_text([[2, 5, 6]], [])) is none
}
