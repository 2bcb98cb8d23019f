import test_tabs { BrowserTab, css, open_tab }
import ../helpers {
  contributions, covered, is_allowed, job_rows, pairs_of, pairs_tried, proposal_rows,
}

with test_tabs

fn heading(tab: BrowserTab) -> Text { tab.texts(css(".details h3")).join("") }

test "the untried pairs are listed under the value whose setting comes later" {
  tab = open_tab("/")
  expect tab.count(css(".partner")) == 30
  expect tab.texts(css(".details dt"))[..3] == ["Python 3.11", "Python 3.13", "NumPy 1.26"]
  expect tab.texts(css(".details dd:first-of-type .partner")) == ["macOS", "arm64"]
  expect tab.texts(css(".details dd:last-of-type .partner"))
    == ["Linux", "Windows", "arm64", "s390x", "3.11", "3.12", "1.26", "nightly"]
}

test "pointing at a job shows the pairs that it alone covers" {
  tab = open_tab("/")
  tab.hover("System of job 2")
  expect heading(tab) == "Job 2 alone covers 4 pairs"
  expect tab.texts(css(".own li")) == [
    "System Linux with NumPy 1.26",
    "Processor x86-64 with NumPy 1.26",
    "Python 3.11 with NumPy 1.26",
    "NumPy 1.26 with Format FITS",
  ]
  expect tab.count(css("button.mark.own")) == 4 and tab.count(css("button.mark:not(.faded)")) == 10
  tab.hover("System of job 10")
  expect heading(tab) == "Job 10 earns no coverage as it stands"
    and tab.count(css(".mark.own")) == 0
  tab.hover("Budget in minutes")
  expect heading(tab) == "Never tried together"
}

test "a proposal shows the pairs that it would add" {
  tab = open_tab("/")
  gain = pairs_tried(job_rows(tab) + [proposal_rows(tab)[0]]).size - 64
  tab.focus("Add proposal 1")
  expect heading(tab) == "Proposal 1 would add {gain} pairs"
  expect Set.of(tab.texts(css(".label.lit")))
    == Set.of(proposal_rows(tab)[0].split(' ').list().map(it => Text(it)))
  expect tab.count(css(".mark.own.untried")) == gain
}

test "a covered pair names its jobs, and they're marked in the table" {
  tab = open_tab("/")
  tab.click("System Windows with NumPy 2.2: 2 jobs")
  expect tab.texts(css(".standing")) == ["Jobs 7 and 9 try these together."]
  expect tab.texts(css(".has-pair .job-number")) == ["7", "9"]

  // Job 10 has this pair too, but it's invalid.
  tab.click("System macOS with Processor arm64: 1 job")
  expect tab.texts(css(".standing")) == ["Job 5 tries these together."]
  expect tab.texts(css(".has-pair .job-number")) == ["5"]
}

test "an untried pair can be given an allowed job" {
  tab = open_tab("/")
  tab.click("Processor s390x with Format ASDF")
  tab.click("Add a job that does")
  added = job_rows(tab)[10]
  expect is_allowed(added) and pairs_of(added).has("s390x ASDF")
  expect tab.texts(css(".standing")) == ["Job 11 tries these together."]
}

test "forbidding a covered pair spoils its jobs, and allowing it again mends them" {
  tab = open_tab("/")
  tab.click("System macOS with Format ASDF: 1 job")
  tab.click("Forbid this pair")
  expect contributions(tab)[4] == "Invalid" and covered(tab) == "54 of 93"
  tab.click("Allow this pair")
  expect covered(tab) == "64 of 94"
}

test "a pair that's impossible says why it isn't counted" {
  tab = open_tab("/")
  tab.click("Processor s390x with NumPy nightly: impossible")
  expect tab.has_text(css(".standing"), "no valid job")
    and not tab.is_visible("Add a job that does")
}
