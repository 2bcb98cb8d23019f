import test_tabs { BrowserTab, css, open_tab }
import ../helpers { covered, enter, job_minutes, running_time }

with test_tabs

fn click_elsewhere(tab: BrowserTab) { tab.click(css(".coverage")) }

fn figures(tab: BrowserTab) -> Text { "{covered(tab)}, {running_time(tab)}" }

test "Ctrl+Z takes back a value that was picked, and leaves another job's time" {
  tab = open_tab("/")
  enter(tab, "Minutes of job 2", "25")
  tab.click("System of job 3")
  tab.click(css(".suggestions .name", text: "macOS"))
  tab.press("ctrl+z")
  click_elsewhere(tab)
  expect tab.value("System of job 3") == "Linux" and tab.value("Minutes of job 2") == "25"
  expect figures(tab) == "64 of 94, 5 h 14 min"
  tab.click("Redo")
  expect tab.value("System of job 3") == "macOS" and figures(tab) == "62 of 94, 5 h 18 min"
}

test "Ctrl+Z takes back a value that was entered, and the cell shows what the plan has" {
  tab = open_tab("/")
  enter(tab, "Minutes of job 1", "20")
  enter(tab, "System of job 1", each("Win", "Windows"))
  tab.press("ctrl+z")
  expect tab.value("System of job 1") == "Linux" and tab.value("Minutes of job 1") == "20"
  expect figures(tab) == "64 of 94, 4 h 24 min"

  undone = tab.stored(:local, "plan")
  tab.click("System of job 1")
  click_elsewhere(tab)
  expect tab.stored(:local, "plan") == undone and tab.value("System of job 1") == "Linux"

  tab.press_in("System of job 1", "ctrl+shift+z")
  expect tab.value("System of job 1") == "Windows" and job_minutes(tab).starts_with("~14 ")
  expect figures(tab) == "63 of 94, 2 h 30 min"
}

test "Ctrl+Z takes back typing that isn't yet kept, and nothing else" {
  tab = open_tab("/")
  enter(tab, "Minutes of job 2", "25")
  tab.type("System of job 3", "x")
  tab.press("ctrl+z")
  click_elsewhere(tab)
  expect tab.value("System of job 3") == "Linux" and tab.value("Minutes of job 2") == "25"
}
