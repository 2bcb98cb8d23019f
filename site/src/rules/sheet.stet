// Reads rows from a spreadsheet or a CSV file, and matches their headings with a plan's settings.
// Adding jobs and updating times both begin here, so they refuse the same things.
import csv
import unicode
import ./import_problem { ImportProblem }
import ./naming { is_same_name }
import ./space { Minutes, Setting }
import ./versions { Reading, full_name }

pub const minutes_heading = "Minutes"

// More than this is surely the wrong file, and would stall the page.
const max_imported_jobs = 1000

// What the rows give, and what a refusal calls one of them.
pub table Contents | noun: Str {
  jobs             | "Job"
  times            | "Row"
}

pub type Sheet {
  contents: Contents,
  settings: List<Setting>,
  // All of the first row, apart from a last heading that's for the minutes.
  pub readonly headings: List<Text>,
  pub readonly has_minutes: Bool,
  // Where each of the settings is among the headings.
  pub readonly places: List<Int?>,
  // The other rows, as they were written.
  pub readonly rows: List<List<Text>>,
}

pub fn Sheet.read(text: Str, settings: [Setting], contents: Contents) -> Sheet {
  claim if succeeds { result.rows.size == read_rows(text).size - 1 }

  var rows = read_rows(text)
  check_row_count(rows)
  var headings = rows.remove(0)
  has_minutes = headings.last() is some(last) and is_same_name(last, minutes_heading)
  if has_minutes { _ = headings.pop() }

  places = settings.map(setting => headings.find_where(it => is_same_name(it, setting.name)))
  sheet = Sheet { contents, settings: settings.list(), headings, has_minutes, places, rows }
  sheet.check_headings()
  sheet
}

// The setting that the heading at this place names, if the plan has it.
pub fn Sheet.setting_at(self, place: Int) -> read Setting? { @settings[try @places.find(place)] }

// One of the rows, with each of the plan's values that a spreadsheet has shortened written out
// again. It may have fewer cells than there are headings.
pub fn Sheet.restored_row(self, index: Int, edit readings: Set<Reading>) -> List<Text> {
  row = @rows[index]
  if row.size > @headings.size + (if @has_minutes { 1 } else { 0 }) {
    fail ImportProblem {
      message: "{@contents.noun} {index + 1} has more cells than there are headings.",
    }
  }

  var names = copy row
  for place, written in row {
    setting = @setting_at(place) else continue
    names[place] = full_name(setting, written) else continue
    readings.add(Reading { written, setting: setting.name, value: names[place] })
  }

  names
}

fn Sheet.check_headings(self) {
  if @headings.is_empty() {
    fail ImportProblem { message: "No heading names a setting." }
  }

  for place, heading in @headings {
    if @headings[..place].any(earlier => is_same_name(earlier, heading)) {
      fail ImportProblem { message: "Two columns are headed “{heading}”." }
    }

    // An earlier version of the page could save a setting with no name, which still takes jobs.
    if heading.is_empty() and not (@contents == :jobs and @places.has(place)) {
      fail ImportProblem { message: "Every column needs a heading." }
    }
  }
}

// Rows may differ in length, and the empty ones are left out.
pub fn read_rows(text: Str) -> List<List<Text>> {
  rows = csv.rows(text, csv.guess_separator(text)) catch problem {
    fail ImportProblem { message: "That can't be read as rows: {problem}." }
  }

  rows
    .map(cells => cells.map(cell => Text(unicode.trim(csv.unescape_formula(cell)))))
    .filter(cells => cells.any(cell => not cell.is_empty()))
}

fn check_row_count(rows: [List<Text>]) {
  if rows.size < 2 {
    fail ImportProblem {
      message: "There has to be a row of headings, and then a row for each job.",
    }
  }

  if rows.size - 1 > max_imported_jobs {
    fail ImportProblem { message: "Up to {max_imported_jobs} jobs can be imported at once." }
  }
}

pub fn read_minutes(typed: Str) -> Minutes? {
  if typed.is_empty() { return none }
  if typed.to_int() is some(number) and Minutes.of(number) is some(minutes) { return minutes }
  fail ImportProblem { message: "“{typed}” isn't a whole number of minutes from 0 to 100,000." }
}
