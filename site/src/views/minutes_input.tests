import test_tabs { BrowserTab, css, open_tab }
import ../helpers { change_behind_its_back, enter, notices, show_tab, wait_for_notices_to_go }
import ../words { duration }

with test_tabs

fn is_asked_for_minutes(tab: BrowserTab, field: Str) -> Bool {
  notices(tab) == ["{field}: enter whole minutes from 0 to 100,000."]
    and not tab.has_text(css("body"), "This isn't valid")
}

test "a field that refuses some minutes says what it takes" {
  set_time_limit(120s)
  (part, field, typed) = each(
    ("Jobs", "Minutes of job 1", "12.5"),
    ("Jobs", "Budget in minutes", "5h"),
    ("Settings", "Base minutes", "-3"),
    ("Settings", "Extra minutes for Format HDF5", "100001"),
  )
  tab = open_tab("/")
  show_tab(tab, part)
  enter(tab, field, typed)
  expect is_asked_for_minutes(tab, field)
  expect tab.texts(css(".time .headline")) == ["2 h 24 min of 5 h"]
}

test "each field of minutes takes just the whole ones up to 100,000, and otherwise asks for those" {
  set_time_limit(240s)

  // The minutes that each field stands for in the example, and how many jobs they count for. Once
  // job 1 is measured, all the others learn from it.
  (part, field, was, jobs) = each(
    ("Jobs", "Minutes of job 1", 8, 10),
    ("Jobs", "Budget in minutes", 300, 0),
    ("Settings", "Base minutes", 8, 10),
    ("Settings", "Extra minutes for Format HDF5", 2, 3),
  )
  tab = open_tab("/")
  show_tab(tab, part)
  (shown, figures) = (tab.value(field), tab.texts(css(".time .headline")))
  for typed in ["0.5", "-1", "100001", "1e3", "ten", "9".repeat(30)] {
    tab.type(field, typed)
    tab.press("tab")
    expect is_asked_for_minutes(tab, field)
      and tab.value(field) == shown
      and tab.is_disabled("Undo")
    wait_for_notices_to_go(tab)
  }

  // A number can be written as the person's language has it.
  for (typed, minutes) in [("0", 0), (" 7 ", 7), ("100000", 100_000), ("1,000", 1000), ("٣", 3)] {
    enter(tab, field, typed)
    expect notices(tab).is_empty() and tab.is_focused(field)
    (total, budget) = if jobs == 0 { (144, minutes) } else { (144 + jobs * (minutes - was), 300) }
    expect tab.texts(css(".time .headline")) == ["{duration(total)} of {duration(budget)}"]
    tab.click("Undo")
    expect tab.value(field) == shown and tab.texts(css(".time .headline")) == figures
  }
}

test "a field of minutes shows what the plan has, if it's left blank wrongly or the tab is behind" {
  tab = open_tab("/")
  show_tab(tab, "Settings")
  enter(tab, "Base minutes", "")
  expect is_asked_for_minutes(tab, "Base minutes")
  enter(tab, "Budget in minutes", "200")
  expect tab.value("Base minutes") == "8"
  change_behind_its_back(tab, 150)
  enter(tab, "Base minutes", "9")
  expect tab.value("Base minutes") == "8" and tab.value("Budget in minutes") == "150"
  enter(tab, "Base minutes", "9")
  expect tab.value("Base minutes") == "9"
}
