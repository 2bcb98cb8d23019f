import ./space { Cell }
import ./worlds { sample_plan }

test "a plan's file reads back, and other files are refused" {
  plan = sample_plan()
  expect from_file(to_file(plan)) == plan
  expect from_file(`{"name": "astropy"}`) fails ImportProblem { .. }

  // Two values would share an id.
  expect to_file(plan).contains(`"id": 7`)
  expect from_file(to_file(plan).replace(`"id": 7`, `"id": 4`)) fails ImportProblem { .. }
}

// A plan file with one job. Linux and macOS are 2 and 3, and FITS is 5.
fn file_with(cells: [Int], bans: [(Int, Int)]) -> Text {
  settings = `{"id":1,"name":"OS","values":[{"id":2,"name":"Linux"},{"id":3,"name":"macOS"}]},`
    + `{"id":4,"name":"Format","values":[{"id":5,"name":"FITS"}]}`
  banned = bans.map(((low, high)) => `{"pair":{"low":` + "{low}" + `,"high":` + "{high}}}")
  row = json.encode(cells.map(id => Cell.chosen(id)))
  `{"next_id":9,"space":{"settings":[`
    + settings
    + `],"bans":[`
    + banned.join(",")
    + `]},"jobs":[{"id":6,"cells":`
    + row
    + "}]}"
}

test "a plan file is refused if a cell or a forbidden pair names the wrong values" {
  expect from_file(file_with([2, 5], [(3, 5)])) succeeds
  expect from_file(file_with([5, 2], [])) fails ImportProblem { .. }
  expect from_file(file_with([2, 8], [])) fails ImportProblem { .. }
  expect from_file(file_with([2, 5], [(2, 3)])) fails ImportProblem { .. }
  expect from_file(file_with([2, 5], [(3, 8)])) fails ImportProblem { .. }
  expect from_file(file_with([2, 5], [(3, 5), (3, 5)])) fails ImportProblem { .. }
}

test "a plan file is refused if a name is blank or used twice, but two settings can share a value's" {
  file = file_with([2, 5], [])
  expect from_file(file.replace("FITS", "Linux")) succeeds
  for (name, changed, reason) in [
    ("macOS", "linux", "There's already one called “Linux”."),
    ("Format", "os", "There's already one called “OS”."),
    ("FITS", " ", "A name can't be blank."),
  ] {
    expect from_file(file.replace(name, changed)) fails ImportProblem {
      message: "A name in that file can't be used. {reason}",
    }
  }
}
