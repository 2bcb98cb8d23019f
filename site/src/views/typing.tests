// How the kinds of field differ. undo_keys.tests holds them all to one model of what they share.
import test_tabs { becomes_true, css, open_tab }
import ../helpers {
  click_elsewhere, enter, notices, running_time, show_tab, wait_for_notices_to_go,
}

with test_tabs

test "Escape drops nothing that's typed as minutes or as a name" {
  tab = open_tab("/")
  tab.type("Minutes of job 2", "25")
  tab.press("escape")
  click_elsewhere(tab)
  expect tab.value("Minutes of job 2") == "25" and running_time(tab) == "5 h 14 min"

  show_tab(tab, "Settings")
  tab.type("Name of System Linux", "Ubuntu")
  tab.press("escape")
  click_elsewhere(tab)
  show_tab(tab, "Jobs")
  expect tab.value("System of job 1") == "Ubuntu"
}

test "minutes that are refused stay to be corrected, and are refused only once" {
  tab = open_tab("/")
  enter(tab, "Budget in minutes", "5h")
  expect notices(tab).size == 1
  wait_for_notices_to_go(tab)
  tab.press("enter")
  expect tab.value("Budget in minutes") == "5h" and notices(tab).is_empty()
  click_elsewhere(tab)
  expect tab.value("Budget in minutes") == "300" and notices(tab).is_empty()
}

test "another tab's change to a field drops typed minutes, but not a typed cell or reason" {
  (part, field, theirs, kept) = each(
    ("Jobs", "Minutes of job 2", "40", "40"),
    ("Jobs", "System of job 2", "macOS", "7"),
    ("Forbidden pairs", "Reason for System Windows with Processor arm64", "Slow", "7"),
  )
  (first, second) = (open_tab("/"), open_tab("/"))
  for tab in [first, second] { show_tab(tab, part) }
  first.type(field, "7")
  enter(second, field, theirs)
  expect becomes_true(5s, () => not first.is_visible("Example plan"))
  click_elsewhere(first)
  expect first.value(field) == kept
}

test "a form's typing waits to be sent, and Ctrl+Z takes back a name's refusal with the name" {
  tab = open_tab("/")
  show_tab(tab, "Settings")
  tab.type("New setting", "python")
  click_elsewhere(tab)
  expect tab.value("New setting") == "python" and tab.count(css("form [role=alert]")) == 0
  tab.press_in("New setting", "enter")
  expect tab.count(css("form [role=alert]")) == 1
  tab.press_in("New setting", "ctrl+z")
  expect tab.value("New setting") == "" and tab.count(css("form [role=alert]")) == 0
}
