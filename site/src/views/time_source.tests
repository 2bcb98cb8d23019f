import test_tabs { BrowserTab, css, open_blank_tab, open_tab }
import ../helpers { enter, open_jobs, open_measured_plan, show_tab }

with test_tabs

fn button(title: Str) -> Text { "Where the time of {title} comes from" }

fn shown(tab: BrowserTab) -> Text { tab.texts(css(".time-source")).join("") }

fn source_of(tab: BrowserTab, title: Str) -> Text {
  tab.click(button(title))
  text = shown(tab)
  tab.press("escape")
  text
}

test "an estimate names the jobs that it comes from, by the numbers that they have now" {
  tab = open_measured_plan()
  expect ["job 3", "job 4", "job 5"].map(title => source_of(tab, title)) == [
    "~20 comes from job 1, the nearest measured job. This row's formula time is 5 min.",
    "~59 comes from job 2, the nearest measured job. This row's formula time is 5 min.",
    "~40 comes from jobs 1 and 2, the nearest measured jobs. This row's formula time is 5 min.",
  ]
  tab.click("Delete job 1")
  expect source_of(tab, "job 2").starts_with("~59 comes from job 1,")
}

test "a proposal names its sources too" {
  tab = open_jobs(["A a1 a2", "B b1 b2"], "A,B,Minutes\na1,b1,40\na1,b2,10")
  expect source_of(tab, "proposal 1").starts_with("~10 comes from job 2,")
  expect source_of(tab, "proposal 2").starts_with("~40 comes from job 1,")
}

test "an entered time says whether it teaches, and a formula time that nothing has taught it" {
  tab = open_tab("/")
  enter(tab, "Minutes of job 10", "50")
  expect source_of(tab, "job 10").contains("teaches nothing")
  expect source_of(tab, "job 4")
    == "~30 is this row's formula time, since no valid job has an entered time."
  enter(tab, "Minutes of job 4", "50")
  expect source_of(tab, "job 4").contains("learn from it")
}

test "the sources can be reached by the keyboard, and by touch on a phone" {
  tab = open_blank_tab()
  tab.add_touch_screen()
  tab.visit("/")
  tab.type("Minutes of job 4", "12")
  tab.press("tab")
  expect tab.is_focused(button("job 4"))
  tab.focus("Minutes of job 5")
  for key in ["tab", "enter"] { tab.press(key) }
  expect shown(tab).starts_with("~12 comes from job 4,")
  tab.press("escape")
  expect shown(tab) == "" and tab.is_focused(button("job 5"))

  tab.resize(360, 740)
  for title in ["job 1", "proposal 1"] {
    tab.tap(button(title))
    box = tab.bounding_box(css(".time-source"))
    expect shown(tab).contains("comes from job 4,") and 0.0 <= box.x and box.x + box.width <= 360.0
    tab.tap(button(title))
    expect shown(tab) == ""
  }
}

test "Settings explains how estimates are made" {
  tab = open_tab("/")
  show_tab(tab, "Settings")
  for words in ["formula time", "share the most values", "rounded up", "never less", "far off"] {
    expect tab.has_text(css(".estimate"), words)
  }
}
