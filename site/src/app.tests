import test_tabs { BrowserTab, becomes_true, css, open_blank_tab, open_tab, wait }
import ./helpers {
  covered, enter, job_rows, notices, open_real_plan, open_rows, show_tab, wait_for_notices_to_go,
}
import ./words { duration }

with test_tabs

test "a first visit shows the example's coverage and running time" {
  tab = open_tab("/")

  // There are 102 pairs. Seven are forbidden, and s390x with nightly is impossible.
  expect tab.texts(css(".headline")) == ["64 of 94", "2 h 24 min of 5 h"]
  expect tab.texts(css(".percent")) == ["68%"]
  expect tab.texts(css(".verdict")) == ["30 pairs are never tried together", "2 h 36 min to spare"]
}

test "the running time is held against the budget, which is kept after a reload" {
  tab = open_tab("/")
  for (typed, verdict) in [
    ("144", "Exactly on budget"), ("", "No budget is set"), ("143", "1 min over budget"),
  ] {
    tab.type("Budget in minutes", typed)
    tab.press("enter")
    expect tab.texts(css(".time .verdict")) == [verdict]
    expect tab.count(css(".verdict.danger")) == if typed == "143" { 1 } else { 0 }
  }

  tab.reload()
  expect tab.value("Budget in minutes") == "143"
}

fn is_asked_for_minutes(tab: BrowserTab, field: Str) -> Bool {
  notices(tab) == ["{field}: enter whole minutes from 0 to 100,000."]
    and not tab.has_text(css("body"), "This isn't valid")
}

test "a field that refuses some minutes says what it takes" {
  set_time_limit(120s)
  (part, field, typed) = each(
    ("Jobs", "Minutes of job 1", "12.5"),
    ("Jobs", "Budget in minutes", "5h"),
    ("Settings", "Base minutes", "-3"),
    ("Settings", "Extra minutes for Format HDF5", "100001"),
  )
  tab = open_tab("/")
  show_tab(tab, part)
  enter(tab, field, typed)
  expect is_asked_for_minutes(tab, field)
  expect tab.texts(css(".time .headline")) == ["2 h 24 min of 5 h"]
}

test "each field of minutes takes just the whole ones up to 100,000, and otherwise asks for those" {
  set_time_limit(240s)

  // The minutes that each field stands for in the example, and how many jobs they count for. Once
  // job 1 is measured, all the others learn from it.
  (part, field, was, jobs) = each(
    ("Jobs", "Minutes of job 1", 8, 10),
    ("Jobs", "Budget in minutes", 300, 0),
    ("Settings", "Base minutes", 8, 10),
    ("Settings", "Extra minutes for Format HDF5", 2, 3),
  )
  tab = open_tab("/")
  show_tab(tab, part)
  (shown, figures) = (tab.value(field), tab.texts(css(".time .headline")))
  for typed in ["0.5", "-1", "100001", "1e3", "ten", "9".repeat(30)] {
    tab.type(field, typed)
    tab.press("tab")
    expect is_asked_for_minutes(tab, field)
      and tab.value(field) == shown
      and tab.is_disabled("Undo")
    wait_for_notices_to_go(tab)
  }

  // A number can be written as the person's language has it.
  for (typed, minutes) in [("0", 0), (" 7 ", 7), ("100000", 100_000), ("1,000", 1000), ("٣", 3)] {
    enter(tab, field, typed)
    expect notices(tab).is_empty() and tab.is_focused(field)
    (total, budget) = if jobs == 0 { (144, minutes) } else { (144 + jobs * (minutes - was), 300) }
    expect tab.texts(css(".time .headline")) == ["{duration(total)} of {duration(budget)}"]
    tab.click("Undo")
    expect tab.value(field) == shown and tab.texts(css(".time .headline")) == figures
  }
}

test "changes are undone and redone one at a time, by button or by key" {
  tab = open_tab("/")
  before = job_rows(tab)
  expect tab.is_disabled("Undo")
  enter(tab, "Format of job 9", "ASDF")
  tab.click("Delete job 3")
  expect covered(tab) == "57 of 94"
  tab.click("Undo")
  expect covered(tab) == "67 of 94"
  tab.press("ctrl+z")
  expect job_rows(tab) == before and tab.is_disabled("Undo")
  tab.press("ctrl+shift+z")
  tab.click("Redo")
  expect covered(tab) == "57 of 94" and tab.is_disabled("Redo")
}

test "retyping the same value isn't a step to undo" {
  tab = open_tab("/")
  enter(tab, "Format of job 9", "fits")
  expect tab.value("Format of job 9") == "FITS" and tab.is_disabled("Undo")
}

test "two tabs share the plan, and neither can undo the other's work" {
  (first, second) = (open_tab("/"), open_tab("/"))
  first.type("Format of job 9", "ASDF")
  first.press("enter")
  first.type("System of job 3", "mac")
  second.click("Delete job 3")
  expect becomes_true(5s, () => covered(first) == "57 of 94")
  expect first.is_disabled("Undo") and job_rows(first) == job_rows(second)
}

// Another tab saves a new budget, and this one doesn't hear of it, as when it's asleep.
fn change_behind_its_back(tab: BrowserTab, budget: Int) {
  saved = tab.stored(:local, "plan") else panic("the tab has saved its plan")
  shown = "\"budget\":{tab.value("Budget in minutes")}"
  tab.store(:local, "plan", saved.replace(shown, "\"budget\":{budget}"), is_heard: false)
}

test "a tab that has missed another's work doesn't erase it by an Undo or an import" {
  tab = open_tab("/")
  tab.click("Delete job 1")
  change_behind_its_back(tab, 777)
  if each(true, false) {
    tab.click("Undo")
  } else {
    tab.click("Import")
    tab.paste("Text to import", "System\nLinux")
    tab.click("Add to my plan")
  }

  tab.reload()
  expect tab.value("Budget in minutes") == "777"
}

type Deed =
  | undo
  | redo
  | start_over
  | import_rows
  | update_times
  | add_proposal
  | add_what_fits
  | add_job_for_pair
  | remove_spare
  | add_job
  | delete_job
  | type_cell
  | add_value
  | merge_values

// Takes all of a deed's steps but the last, and returns what's still to be clicked.
fn prepare(tab: BrowserTab, deed: Deed) -> Text {
  match deed {
    :undo => tab.click("Pin job 1")
    :redo => for step in ["Pin job 1", "Undo"] { tab.click(step) }
    :start_over => for step in ["New", "A blank plan"] { tab.click(step) }
    :import_rows => {
      tab.click("Import")
      tab.paste("Text to import", "System\nLinux")
    }
    :update_times => {
      for step in ["Import", "Update my jobs' times"] { tab.click(step) }
      tab.paste(
        "Text to import",
        "System,Processor,Python,NumPy,Format,Minutes\nLinux,s390x,3.11,2.2,FITS,9",
      )
    }
    :add_job_for_pair => tab.click("Processor s390x with Format ASDF")
    :type_cell => tab.click("Format of job 9")
    :add_value => {
      show_tab(tab, "Settings")
      tab.type("New values of Format", "Zarr")
    }
    :merge_values => {
      show_tab(tab, "Settings")
      enter(tab, "Name of Format HDF5", "FITS")
    }
    else => {}
  }

  match deed {
    :undo => "Undo"
    :redo => "Redo"
    :start_over => "Replace"
    :import_rows => "Add to my plan"
    :update_times => "Update the times"
    :add_proposal => "Add proposal 1"
    :add_what_fits => "Add what fits"
    :add_job_for_pair => "Add a job that does"
    :remove_spare => "Remove it"
    :add_job => "Add a job"
    :delete_job => "Delete job 2"
    :type_cell => css(".suggestions .name", text: "ASDF")
    :add_value => "Add: New values of Format"
    :merge_values => "Merge"
  }
}

test "nothing is done to a plan that the tab wasn't showing: it catches up, and says so" {
  set_time_limit(120s)
  deed = each(Deed.all)
  tab = open_tab("/")
  enter(tab, "Budget in minutes", "200")
  last_step = prepare(tab, deed)
  change_behind_its_back(tab, 150)
  theirs = tab.stored(:local, "plan")
  tab.click(last_step)
  expect tab.stored(:local, "plan") == theirs
  expect tab.texts(css(".time .headline")) == ["2 h 24 min of 2 h 30 min"]
  expect tab.count(css(".toast")) == 1 and tab.has_text(css(".toast"), "Another tab")
  expect tab.count(css(".top button:disabled")) == 2  // Undo and Redo

  // What was entered in a form is still there to send again.
  if deed == :import_rows { expect tab.value("Text to import") == "System\nLinux" }
  if deed == :add_value { expect tab.value("New values of Format") == "Zarr" }
}

test "a field of minutes shows what the plan has, if it's left blank wrongly or the tab is behind" {
  tab = open_tab("/")
  show_tab(tab, "Settings")
  enter(tab, "Base minutes", "")
  expect is_asked_for_minutes(tab, "Base minutes")
  enter(tab, "Budget in minutes", "200")
  expect tab.value("Base minutes") == "8"
  change_behind_its_back(tab, 150)
  enter(tab, "Base minutes", "9")
  expect tab.value("Base minutes") == "8" and tab.value("Budget in minutes") == "150"
  enter(tab, "Base minutes", "9")
  expect tab.value("Base minutes") == "9"
}

test "a save that fails, or one that can't be read, isn't taken for another tab's work" {
  tab = open_tab("/")
  tab.click("Pin job 1")
  if each(true, false) {
    tab.set_storage_full(true)
  } else {
    tab.store(:local, "plan", "\{oops")
    tab.reload()
  }

  for step in ["Delete job 10", "Delete job 9", "Delete job 3", "Undo"] { tab.click(step) }
  expect job_rows(tab).size == 8 and covered(tab) == "64 of 94"
}

test "every tab fits a phone, and the map can take a wide window's whole width" {
  tab = open_tab("/")
  tab.resize(360, 740)
  for title in ["Jobs", "Settings", "Forbidden pairs"] {
    show_tab(tab, title)
    expect not tab.overflows_horizontally(css("html"))
  }

  tab.resize(1440, 900)
  expect tab.bounding_box(css(".sky")).width < 600.0
  tab.click("Enlarge the map")
  expect tab.bounding_box(css(".sky")).width > 1300.0
}

// Whether each of these elements is within the left and right edges of another.
fn are_within(tab: BrowserTab, selector: Str, frame: Str) -> Bool {
  (boxes, edges) = (tab.bounding_boxes(css(selector)), tab.bounding_box(css(frame)))
  not boxes.is_empty()
    and boxes.all(box => edges.x <= box.x and box.x + box.width <= edges.x + edges.width + 0.5)
}

test "in a wide table, each row's pairs, minutes and buttons are in view, and the settings scroll" {
  set_time_limit(120s)
  tab = open_real_plan()
  tab.resize(1280, 1800)
  expect tab.count(css("td.minutes")) == 8 + 23 and not tab.overflows_horizontally(css("html"))
  for table in [".jobs.typed", ".proposed .jobs"] {
    expect are_within(tab, "{table} tr[aria-rowindex] > :nth-last-child(-n + 3)", table)
    expect are_within(tab, "{table} button", table)
  }

  expect tab.texts(css(".panel .scroll-hint"))
    == List.filled(2, "Scroll the table sideways for the other settings.")

  // A cell that gets the focus comes out from under the columns that stay.
  (numbers, pairs) = (css(".typed th:first-child"), css(".typed th:nth-last-child(3)"))
  tab.focus("os of job 1")
  for key in List.filled(6, "tab") + List.filled(6, "shift+tab") {
    tab.press(key)
    (cell, left) = (tab.bounding_box(css("input:focus")), tab.bounding_box(numbers))
    expect left.x + left.width <= cell.x + 1.0
    expect cell.x + cell.width <= tab.bounding_box(pairs).x + 1.0
  }
}

test "the example's headings are whole at 1280 wide, and nothing is said to scroll" {
  tab = open_tab("/")
  tab.resize(1280, 800)
  expect tab.is_visible("Would add") and tab.count(css(".scroll-hint")) == 0
  for part in ["", " button", " button span"] {
    expect not tab.overflows_horizontally(css(".proposed th:nth-last-child(3){part}"))
  }
}

test "the map says which ways it scrolls, for as long as it does" {
  set_time_limit(120s)
  tab = open_real_plan()
  for (width, height, hint) in [
    (1280, 800, "Scroll down and sideways for more pairs."),
    (1280, 1200, "Scroll sideways for more pairs."),
    (1600, 800, "Scroll down for more pairs."),
    (1600, 1200, ""),
  ] {
    tab.resize(width, height)
    expect becomes_true(2s, () => tab.texts(css(".sky .scroll-hint")).join("") == hint)
  }
}

test "on a phone, each wrapped cell is labeled with its setting" {
  tab = open_tab("/")
  tab.resize(1280, 800)
  expect tab.texts(css(".cell-label")).is_empty()
  tab.resize(360, 4000)
  settings = ["System", "Processor", "Python", "NumPy", "Format"]
  for (table, rows) in [(".typed", 10), (".proposed", 9)] {
    expect tab.texts(css("{table} td.setting .cell-label")).chunks(5).map(it => it.join(" "))
      == List.filled(rows, settings.join(" "))
  }
}

// No cell of a job or a proposal is cut short or sticks out, and the page doesn't scroll sideways.
fn are_names_whole(tab: BrowserTab) -> Bool {
  ["td.setting", "td.setting > *", ".jobs", "html"].all(
    it => not tab.overflows_horizontally(css(it))
  ) and are_within(tab, "td.setting", ".workspace")
}

test "on a phone, names that differ only at the end can be told apart" {
  tab = open_rows(
    "Runner,Python\nubuntu-22.04,3.11\nubuntu-24.04,3.12\nwindows-2022,3.11\nwindows-2025,3.12"
  )
  tab.resize(360, 2400)
  expect job_rows(tab).size == 4 and tab.count(css(".proposed td.setting")) == 8
  expect are_names_whole(tab)
}

test "on a phone, a name of any length that fits the row is whole, in any column" {
  set_time_limit(180s)

  // A field's letters are larger on a touch screen, and the tabs share their plan.
  tab = open_blank_tab()
  if each(true, false) { tab.add_touch_screen() }
  (letter, longest) = each(("i", 48), ("0", 24), ("W", 15))
  lengths = [1, longest / 3, longest / 2, longest * 3 / 4, longest]
  rows = List.filled_by(
    5,
    n => List.filled_by(3, i => letter.repeat(lengths[(n + 2 * i) % 5])).join(","),
  )
  _ = open_rows("A,{letter.repeat(longest)},C\n{rows.join("\n")}")
  tab.visit("/")

  // Mistyped text has to be read too.
  enter(tab, "A of job 1", "{letter.repeat(longest - 1)}x")
  for width in [360, 412, 640] {
    tab.resize(width, 6000)
    expect tab.count(css(".proposed td.setting")) > 0 and are_names_whole(tab)
  }
}

test "on a phone, a name that's wider than the row doesn't make anything scroll sideways" {
  tab = open_rows("Runner,Python\n{"W".repeat(80)},3.11\nLinux,3.12")
  tab.resize(360, 2400)
  expect not tab.overflows_horizontally(css("html"))
    and not tab.overflows_horizontally(css(".jobs"))
  expect are_within(tab, "td.setting", ".workspace")
}

test "a click straight after typing isn't missed, and comes after the edit" {
  set_time_limit(120s)
  tab = open_tab("/")
  tab.resize(1280, 1600)

  // Each of these typos gets a note, which moves the proposals down.
  tab.type("NumPy of job 3", "7")
  tab.click("Where the time of proposal 4 comes from")
  expect tab.has_text(css(".time-source"), "formula time") and tab.count(css(".mistake")) == 2
  tab.press("escape")
  tab.type("Python of job 9", "0.5")
  tab.click("No.")
  expect tab.count(css(".proposed th[aria-sort]")) == 1 and tab.count(css(".mistake")) == 3

  for (field, typed) in [("Minutes of job 1", "9"), ("Format of job 1", "ASDF")] {
    tab.type(field, typed)
    tab.click("Delete job 1")
    tab.click("Undo")
    expect tab.value(field) == typed
  }

  tab.type("Format of job 2", "ASDF")
  show_tab(tab, "Settings")
  show_tab(tab, "Jobs")
  expect tab.value("Format of job 2") == "ASDF"
}

test "a button that promises a time shows what an edit makes of it, before it acts" {
  tab = open_tab("/")
  tab.resize(1280, 1600)
  tab.type("Minutes of job 9", "15")
  tab.hover("Remove it")
  tab.pointer_down()
  expect tab.has_text(css(".saving"), "from 2 h 34 min to 2 h 10 min")
  tab.pointer_up()
}

test "whatever is clicked or typed, the page doesn't panic or hang" {
  set_time_limit(240s)
  tab = open_tab("/")
  show_tab(tab, each("Jobs", "Settings", "Forbidden pairs"))
  tab.run_random_steps(60)
}

// How much of its bar an element fills, as a whole percentage.
fn filled(tab: BrowserTab, bar: Str, part: Str) -> Int {
  whole = tab.bounding_box(css("{bar} .bar")).width
  (100.0 * tab.bounding_box(css("{bar} {part}")).width / whole).round().to_int_clamped(0, 100)
}

test "the bars are drawn to scale" {
  tab = open_tab("/")
  expect filled(tab, ".coverage", ".fill") == 68

  // Job 4 takes 30 of the budget's 300 minutes, and job 10 is the one that earns nothing.
  expect filled(tab, ".time", ".fill:nth-child(4)") == 10
  expect tab.count(css(".fill.idle")) == 1 and tab.count(css(".fill.idle:nth-child(10)")) == 1
  enter(tab, "Budget in minutes", "108")
  expect filled(tab, ".time", ".overrun") == 25
}

test "the largest plan is counted and gets its proposals" {
  set_time_limit(180s)
  headings = List.filled_by(12, i => "Setting {i}").join(",")
  rows = List.filled_by(10, n => List.filled(12, "v{n}").join(",")).join("\n")
  tab = open_rows("{headings}\n{rows}")

  // Twelve settings make 66 blocks of 100 pairs, and each of the ten jobs has one pair in each.
  expect covered(tab) == "660 of 6,600"
  expect tab.has_text(css(".effect"), "would cover every untried pair")
}
