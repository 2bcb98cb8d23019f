import test_tabs { BrowserTab, css, open_tab }
import ../helpers { enter }

with test_tabs

test "a first visit shows the example's coverage and running time" {
  tab = open_tab("/")

  // There are 102 pairs. Seven are forbidden, and s390x with nightly is impossible.
  expect tab.texts(css(".headline")) == ["64 of 94", "2 h 24 min of 5 h"]
  expect tab.texts(css(".percent")) == ["68%"]
  expect tab.texts(css(".verdict")) == ["30 pairs are never tried together", "2 h 36 min to spare"]
}

test "the running time is held against the budget, which is kept after a reload" {
  tab = open_tab("/")
  for (typed, verdict) in [
    ("144", "Exactly on budget"), ("", "No budget is set"), ("143", "1 min over budget"),
  ] {
    tab.type("Budget in minutes", typed)
    tab.press("enter")
    expect tab.texts(css(".time .verdict")) == [verdict]
    expect tab.count(css(".verdict.danger")) == if typed == "143" { 1 } else { 0 }
  }

  tab.reload()
  expect tab.value("Budget in minutes") == "143"
}

// How much of its bar an element fills, as a whole percentage.
fn filled(tab: BrowserTab, bar: Str, part: Str) -> Int {
  whole = tab.bounding_box(css("{bar} .bar")).width
  (100.0 * tab.bounding_box(css("{bar} {part}")).width / whole).round().to_int_clamped(0, 100)
}

test "the bars are drawn to scale" {
  tab = open_tab("/")
  expect filled(tab, ".coverage", ".fill") == 68

  // Job 4 takes 30 of the budget's 300 minutes, and job 10 is the one that earns nothing.
  expect filled(tab, ".time", ".fill:nth-child(4)") == 10
  expect tab.count(css(".fill.idle")) == 1 and tab.count(css(".fill.idle:nth-child(10)")) == 1
  enter(tab, "Budget in minutes", "108")
  expect filled(tab, ".time", ".overrun") == 25
}
