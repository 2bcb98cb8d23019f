import test_tabs { BrowserTab, becomes_true, css, open_tab, wait }
import ../helpers {
  covered, enter, figures, job_minutes, job_rows, long_notice, notices, open_rows, running_time,
  show_tab, wait_for_notices_to_go,
}

with test_tabs

const plan_a = "OS,Py,Minutes\nLinux,3.11,20\nLinux,3.11,30\nmacOS,3.12,10"
const plan_b = "OS,Py,Minutes\nLinux,3.11,10\nmacOS,3.12,20\nWindows,3.13,30"
const look_again = "The jobs changed as you pressed, so none was added or removed. Look again."

fn first_proposal(tab: BrowserTab) -> Text {
  tab.texts(css(".proposed tr[aria-rowindex='2'] :is(td.setting, td.minutes)")).join(" ")
}

test "if typing makes another job the spare one, the click removes nothing" {
  tab = open_rows(plan_a)
  expect tab.has_text(css(".saving"), "Job 2 is spare")
  tab.type("Minutes of job 1", "45")
  tab.click("Remove it")
  expect job_minutes(tab) == "45 30 10" and notices(tab) == [look_again]
  expect tab.has_text(css(".saving"), "Job 1 is spare")
  tab.click("Remove it")
  expect job_minutes(tab) == "30 10" and running_time(tab) == "40 min"
}

test "if typing leaves the same job spare, the click removes it" {
  tab = open_rows(plan_a)
  tab.type("Minutes of job 1", "25")
  tab.click("Remove it")
  expect job_minutes(tab) == "25 10" and running_time(tab) == "35 min"
  expect notices(tab) == ["Removed 1 job, and lost no coverage."]
}

test "if typing puts another proposal in the row, the click adds nothing" {
  tab = open_rows(plan_b)
  expect first_proposal(tab) == "Linux 3.12 ~15"
  tab.type("Minutes of job 1", "90")
  tab.click("Add proposal 1")
  expect job_rows(tab).size == 3 and covered(tab) == "3 of 9" and running_time(tab) == "2 h 20 min"
  expect notices(tab) == [look_again] and first_proposal(tab) == "macOS 3.13 ~25"
}

// Jobs 1 and 2 are alike, and the budget has room for just some of the six proposals.
fn open_crowded_plan() -> BrowserTab {
  tab = open_rows("OS,Py,Minutes\nLinux,3.11,10\nLinux,3.11,12\nmacOS,3.12,20\nWindows,3.13,30")
  enter(tab, "Budget in minutes", "110")
  tab.reload()  // So that there's nothing to undo.
  tab.resize(1280, 1600)
  tab
}

// Each job as its cells and its time, so that jobs which are alike can be told apart.
fn timed_rows(tab: BrowserTab) -> List<Text> {
  List.filled_by(tab.count(css(".typed td.job-number")), i => {
    ["OS", "Py", "Minutes"].map(column => tab.value("{column} of job {i + 1}")).join(" ")
  })
}

// What a plain click on a button does, which is then undone: the numbers of the jobs that it
// removes, or the rows that it adds, in any order.
fn effect_of(tab: BrowserTab, button: Str) -> List<Text> {
  if tab.count(button) == 0 { return [] }
  before = timed_rows(tab)
  tab.click(button)
  after = timed_rows(tab)
  tab.click("Undo")
  wait_for_notices_to_go(tab)
  difference(before, after)
}

fn difference(before: [Text], after: [Text]) -> List<Text> {
  if after.size > before.size { return after[before.size..].sorted() }
  List.filled_by(before.size, i => i).filter(i => not after.has(before[i])).map(i => "job {i + 1}")
}

test "whatever is typed first, a button removes or adds the jobs that it stood for, or none" {
  set_time_limit(240s)
  button = each(
    css(".saving button"),
    css(".proposed > header button"),
    css(".caution button"),
    css("[aria-label='Add proposal 1']"),
    css("[aria-label='Delete job 3']"),
  )
  tab = open_crowded_plan()

  // In this order, typing a time moves the rows too.
  tab.click(css(".typed th button", text: "Minutes"))
  shown = effect_of(tab, button)
  expect not shown.is_empty()

  // Between them, these leave each button as it is, give it other jobs, move it and take it away.
  for (field, typed) in [
    ("Minutes of job 1", "11"), ("Minutes of job 1", "90"), ("Py of job 2", "3.12"),
    ("OS of job 4", "BSD"), ("Budget in minutes", "130"), ("Budget in minutes", ""),
  ] {
    enter(tab, field, typed)
    wait_for_notices_to_go(tab, lasting: long_notice)
    (edited, then) = (timed_rows(tab), effect_of(tab, button))
    tab.click("Undo")

    tab.type(field, typed)
    tab.hover(button)
    place = tab.bounding_box(button)
    tab.pointer_down()
    is_in_place = tab.count(button) == 1 and tab.bounding_box(button) == place
    tab.pointer_up()
    wait(100ms)

    done = difference(edited, timed_rows(tab))
    expect notices(tab).has(look_again) == (then != shown)
    if then != shown {
      expect timed_rows(tab) == edited
    } else {
      expect done == shown or (timed_rows(tab) == edited and not is_in_place)
    }

    while tab.is_enabled("Undo") { tab.click("Undo") }
    wait_for_notices_to_go(tab, lasting: long_notice)
  }
}

test "a button does nothing if another tab changes its jobs while it's held down" {
  tab = open_rows(plan_a)
  by_key = each(false, true)
  if by_key {
    tab.focus("Remove it")
    tab.key_down("space")
  } else {
    tab.hover("Remove it")
    tab.pointer_down()
  }

  saved = tab.stored(:local, "plan") else panic("the tab has saved its plan")
  tab.store(:local, "plan", saved.replace(`"timed_minutes":20`, `"timed_minutes":45`))
  expect becomes_true(5s, () => tab.has_text(css(".saving"), "Job 1 is spare"))
  if by_key { tab.key_up("space") } else { tab.pointer_up() }
  expect job_minutes(tab) == "45 30 10" and notices(tab) == [look_again]
}

test "on a phone, a tap straight after typing is held to the same rule" {
  (typed, left) = each(("45", "45 30 10"), ("25", "25 10"))
  tab = open_rows(plan_a)
  tab.resize(360, 1600)
  tab.type("Minutes of job 1", typed)
  tab.tap("Remove it")
  expect job_minutes(tab) == left and notices(tab).has(look_again) == (typed == "45")
}

test "a click straight after typing isn't missed, and comes after the edit" {
  set_time_limit(120s)
  tab = open_tab("/")
  tab.resize(1280, 1600)

  // Each of these typos gets a note, which moves the proposals down.
  tab.type("NumPy of job 3", "7")
  tab.click("Where the time of proposal 4 comes from")
  expect tab.has_text(css(".time-source"), "formula time") and tab.count(css(".mistake")) == 2
  tab.press("escape")
  tab.type("Python of job 9", "0.5")
  tab.click("No.")
  expect tab.count(css(".proposed th[aria-sort]")) == 1 and tab.count(css(".mistake")) == 3

  for (field, typed) in [("Minutes of job 1", "9"), ("Format of job 1", "ASDF")] {
    tab.type(field, typed)
    tab.click("Delete job 1")
    tab.click("Undo")
    expect tab.value(field) == typed
  }

  tab.type("Format of job 2", "ASDF")
  show_tab(tab, "Settings")
  show_tab(tab, "Jobs")
  expect tab.value("Format of job 2") == "ASDF"
}

test "a button that promises a time shows what an edit makes of it, before it acts" {
  tab = open_tab("/")
  tab.resize(1280, 1600)
  tab.type("Minutes of job 9", "15")
  tab.hover("Remove it")
  tab.pointer_down()
  expect tab.has_text(css(".saving"), "from 2 h 34 min to 2 h 10 min")
  tab.pointer_up()
}

test "a press that's released elsewhere does nothing, and isn't held against the next" {
  tab = open_tab("/")
  tab.resize(1280, 1600)
  tab.hover("Remove it")
  tab.pointer_down()
  tab.hover(css(".coverage"))
  tab.pointer_up()
  wait(100ms)
  expect job_rows(tab).size == 10 and notices(tab).is_empty()
  enter(tab, "Format of job 9", "ASDF")
  expect covered(tab) == "67 of 94" and notices(tab).is_empty()
  for step in ["Undo", "Remove it"] { tab.click(step) }
  expect job_rows(tab).size == 9 and figures(tab) == "64 of 94, 2 h 10 min"
}

test "Delete promises no time, so what's being typed waits for its click" {
  tab = open_tab("/")
  tab.type("Minutes of job 2", "25")
  tab.hover("Delete job 9")
  tab.pointer_down()
  expect tab.is_focused("Minutes of job 2") and running_time(tab) == "2 h 24 min"
  tab.pointer_up()
  expect job_rows(tab).size == 9 and running_time(tab) == "4 h 43 min"
}
