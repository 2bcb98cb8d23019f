import test_tabs { BrowserTab, css, open_tab }
import ../helpers {
  covered, enter, figures, is_allowed, job_minutes, job_rows, open_file, open_jobs, open_real_plan,
  open_rows, pairs_tried, proposal_rows, running_time,
}
import ../rules/plan_files { to_file }
import ../rules/worlds { grid_plan, puzzle_plan }

with test_tabs

fn estimate(row: Str) -> Int {
  slow = [("macOS", 4), ("Windows", 6), ("s390x", 22), ("nightly", 3), ("HDF5", 2)]
  8 + slow.sum(((name, minutes)) => if row.contains(name) { minutes } else { 0 })
}

test "each proposal is allowed, and shows what it would add and how long it would take" {
  tab = open_tab("/")
  (jobs, proposed) = (job_rows(tab), proposal_rows(tab))
  expect not proposed.is_empty() and proposed.all(row => is_allowed(row))
  expect tab.texts(css("td.gain"))
    == proposed.map(row => (pairs_tried(jobs + [row]).size - 64).with_noun("pair", "pairs"))
  expect tab.texts(css(".proposed td.minutes")) == proposed.map(row => "~{estimate(row)}")
}

test "adding them all covers every pair, in the time that was promised" {
  tab = open_tab("/")
  (jobs, proposed) = (job_rows(tab), proposal_rows(tab))
  minutes = proposed.sum(row => estimate(row))
  expect tab.texts(css(".effect"))
    == ["{proposed.size} more jobs would cover every untried pair, in about {duration(minutes)}."]
  tab.click("Add all {proposed.size}")
  expect job_rows(tab) == jobs + proposed and pairs_tried(jobs + proposed).size == 94
  expect covered(tab) == "94 of 94" and running_time(tab) == duration(144 + minutes)
  expect tab.is_visible("Every possible pair is tried") and proposal_rows(tab).is_empty()
}

test "one proposal can be added by itself" {
  tab = open_tab("/")
  (jobs, second) = (job_rows(tab), proposal_rows(tab)[1])
  tab.click("Add proposal 2")
  expect job_rows(tab) == jobs + [second]
  expect not proposal_rows(tab).has(second)
}

test "in a sorted table, a proposal keeps its number, and its button adds it" {
  tab = open_rows("OS,Py,Minutes\nLinux,3.11,10\nmacOS,3.12,20\nWindows,3.13,30")
  for _ in 0..2 { tab.click(css(".proposed th button", text: "Minutes")) }
  top = ".proposed tr[aria-rowindex='2']"
  expect tab.texts(css("{top} td:is(.job-number, .setting, .minutes)")).join(" ")
    == "5 macOS 3.13 ~25"
  tab.click(css("{top} td:last-child button"))
  expect job_rows(tab)[3..] == ["macOS 3.13"] and figures(tab) == "4 of 9, 1 h 25 min"
}

test "when they don't all fit, the page says by how much, and adds those that do" {
  tab = open_tab("/")
  enter(tab, "Budget in minutes", "200")
  over = 144 + proposal_rows(tab).sum(row => estimate(row)) - 200
  said = tab.texts(css(".caution p"))
  tab.click("Add what fits")
  added = job_rows(tab)[10..].list()
  (gained, minutes) = (pairs_tried(job_rows(tab)).size - 64, added.sum(row => estimate(row)))
  expect 0 < minutes <= 56
  expect said == [
    "That would be {duration(over)} over budget. Within it, {added.size} more jobs would cover "
      + "{gained} of the 30 untried pairs, in about {minutes} min.",
  ]
}

test "there's no warning when the proposals just fit, and nothing to add when none does" {
  tab = open_tab("/")
  enter(tab, "Budget in minutes", "{144 + proposal_rows(tab).sum(row => estimate(row))}")
  expect tab.count(css(".caution")) == 0
  enter(tab, "Budget in minutes", "100")
  expect tab.count(css(".caution")) == 1 and not tab.is_visible("Add what fits")
}

test "proposals are priced, ordered and held to the budget by what the measured jobs teach" {
  (first, second, order) = each((10, 40, "a2 b1 a2 b2"), (40, 10, "a2 b2 a2 b1"))
  tab = open_jobs(["A a1 a2", "B b1 b2"], "A,B,Minutes\na1,b1,{first}\na1,b2,{second}")
  enter(tab, "Budget in minutes", "70")
  expect tab.texts(css(".proposed td.setting")).join(" ") == order
  expect tab.texts(css(".proposed td.minutes")) == ["~10", "~40"]
  expect tab.has_text(css(".caution p"), "That would be 30 min over budget.")
  tab.click("Add what fits")
  expect job_rows(tab)[2..] == [order[..5]] and job_minutes(tab) == "{first} {second} ~10"
  expect running_time(tab) == "1 h"
}

test "a real plan's proposals take about as long as its jobs, and what fits keeps the budget" {
  tab = open_real_plan()
  expect covered(tab) == "132 of 308" and running_time(tab) == "5 h 39 min"
  minutes = tab.texts(css(".proposed td.minutes")).map(shown => shown[1..].to_int() else 0)
  expect minutes.size == 23 and minutes.all(it => 22 <= it <= 66)
  expect tab.has_text(css(".caution p"), "{duration(339 + minutes.sum() - 480)} over budget")

  tab.click("Add what fits")
  added = job_minutes(tab).words().list()[8..].sum(shown => shown[1..].to_int() else 0)
  expect 0 < added <= 480 - 339 and running_time(tab) == duration(339 + added)
}

fn left_over(tab: BrowserTab) -> List<Text> { tab.texts(css(".left-over p")) }

test "when the search gives up, the page says so, and doesn't point to proposals" {
  set_time_limit(180s)
  tab = open_file(to_file(puzzle_plan()))
  expect covered(tab) == "0 of 2,016" and tab.count(css(".proposed :is(table, button)")) == 0
  expect left_over(tab) == [
    "2,016 untried pairs are left without a proposal, because the search gave up, so some may be impossible.",
  ]
  expect tab.is_visible("There are no jobs yet. Type the first one.")
}

test "at the limit of 200 proposals, the page says how many pairs are left" {
  set_time_limit(120s)
  tab = open_file(to_file(grid_plan(2, 15)))
  expect left_over(tab)
    == ["25 untried pairs are left without a proposal, because the limit of 200 jobs was reached."]
  expect tab.is_visible("There are no jobs yet. Type the first one, or take the proposals below.")
  tab.click("Add all 200")
  expect covered(tab) == "200 of 225" and tab.is_visible("Add all 25") and left_over(tab).is_empty()
}

test "no pair is said to be left in the example, or in a plan that has no pairs" {
  expect left_over(open_tab("/")).is_empty()
  tab = open_file(to_file(grid_plan(1, 2)))
  expect tab.count(css(".proposed")) == 0
  expect tab.is_visible("There are no jobs yet. Type the first one.")
}

expect left_over_notice(Offer { proposals: [], left_over: 1, reached_limit: true, gave_up: true })
  == "1 untried pair is left without a proposal, because the limit of 200 jobs was reached and "
    + "the search gave up, so some may be impossible."
