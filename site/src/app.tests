import test_tabs { css, open_tab }

with test_tabs

test "a first visit shows the example's coverage and running time" {
  tab = open_tab("/")

  // There are 102 pairs. Seven are forbidden, and s390x with nightly is impossible.
  expect tab.texts(css(".headline")) == ["64 of 94", "2 h 24 min of 5 h"]
  expect tab.texts(css(".percent")) == ["68%"]
  expect tab.texts(css(".verdict")) == ["30 pairs are never tried together", "2 h 36 min to spare"]
}

test "the running time is held against the budget, which is kept after a reload" {
  tab = open_tab("/")
  for (typed, verdict) in [
    ("144", "Exactly on budget"), ("", "No budget is set"), ("143", "1 min over budget"),
  ] {
    tab.type("Budget in minutes", typed)
    tab.press("enter")
    expect tab.texts(css(".time .verdict")) == [verdict]
  }

  tab.reload()
  expect tab.value("Budget in minutes") == "143"
}
