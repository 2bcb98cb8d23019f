import test_tabs { BrowserTab, css, open_tab }
import ../helpers { contributions, covered, enter, pairs_of, proposal_rows, show_tab }

with test_tabs

fn open_bans() -> BrowserTab {
  tab = open_tab("/")
  show_tab(tab, "Forbidden pairs")
  tab
}

fn forbid(tab: BrowserTab, first: Str, second: Str) {
  tab.type("This value", first)
  tab.type("Can't run with", second)
  tab.click("Forbid")
}

test "a pair that's forbidden is listed, and leaves the total and the proposals" {
  tab = open_tab("/")
  expect proposal_rows(tab).any(row => pairs_of(row).has("Windows ASDF"))
  show_tab(tab, "Forbidden pairs")
  tab.type("Reason", "It crashes")
  forbid(tab, "Format ASDF", "System Windows")
  expect tab.texts(css(".bans .pair-name"))[7..] == ["System Windows with Format ASDF"]
  expect tab.value("Reason for System Windows with Format ASDF") == "It crashes"
  expect covered(tab) == "64 of 93"
  show_tab(tab, "Jobs")
  expect not proposal_rows(tab).any(row => pairs_of(row).has("Windows ASDF"))
}

test "the form says what's wrong with a pair, and changes nothing" {
  tab = open_bans()
  tab.click("Forbid")
  expect tab.is_visible("Choose two values.")
  forbid(tab, "System Linux", "System macOS")
  expect tab.is_visible("Choose values of two different settings.")
  forbid(tab, "Processor arm64", "System Windows")
  expect tab.is_visible("That pair is forbidden already.") and tab.is_disabled("Undo")
}

test "the pairs that follow from the forbidden ones are listed too" {
  tab = open_bans()
  expect tab.texts(css(".impossible li")) == ["Processor s390x with NumPy nightly"]
  tab.click("Allow Python 3.11 with NumPy nightly")
  expect tab.count(css(".impossible li")) == 0 and covered(tab) == "64 of 96"
}

test "a reason can be changed, and allowing a pair mends the job that has it" {
  tab = open_bans()
  enter(tab, "Reason for Python 3.13 with NumPy 1.26", "Too old")
  tab.click("Python 3.13 with NumPy 1.26: forbidden")
  expect tab.texts(css(".standing")) == ["These can't coexist. Too old"]
  tab.click("Allow Python 3.13 with NumPy 1.26")
  show_tab(tab, "Jobs")
  expect contributions(tab)[9] == "3 pairs" and covered(tab) == "67 of 95"
}
