# Coverage Grid

A web page for maintainers who can't afford to test every mix of system, processor, library version
and data format. It shows which *pairs* of settings their test jobs never try together, proposes
jobs that fill the holes, finds the jobs that can go, and holds the running time against a budget.

It's written in Stet, whose pages are experimental, and it has been tried only in Chromium. There's
no server: the plan is saved in the browser.

    stet run --watch                  # serves it at http://127.0.0.1:8080 (needs Node 22.15 or later)
    stet prove --thorough             # proves the claims
    stet test --thorough --scripts    # runs the tests, some of them in Chromium
    stet release                      # writes the site to site/dist

## Using it

A first visit shows an example from an astronomy package. Change it, or use **New** or **Import**.

- **Jobs.** Click or type in a cell. Its suggestions begin with the value that would add the most
  pairs once the job is valid, and warn of forbidden values and dead ends. Enter or Tab takes the
  best match for what you typed, and Escape drops it. Pin a job that has to run whatever it covers.
- **The map** has a mark for each pair: a star if it's covered, and a ring if it isn't. Point at a
  job to see what it alone covers. Pick a mark to give its pair a job, or to forbid it.
- **Proposed jobs** can be added one at a time, all at once, or as far as the budget goes.
- **Settings** has the values, and the minutes that each adds to a job's estimate. **Forbidden
  pairs** has what can't coexist, and why.
- **Export** writes a GitHub Actions matrix, CSV, or the whole plan as a file. **Import** reads the
  last two, and rows pasted from a spreadsheet. Any change can be undone until the page is reloaded.

## The rules that it keeps

A job is *valid* if it has one of each setting's own values and no forbidden pair. These are proved
for every plan, of the functions in site/src/rules/:

| Rule | Where |
|-|-|
| A proposed job is valid, so it never has a forbidden pair. So is a job whose blanks were filled in, and it keeps the values that it had. | `propose`, `Plan.fill_blanks` |
| A pair is covered exactly when some valid job has it, so invalid and unfinished rows earn nothing. The count is the number of distinct covered pairs. | `Survey.new`, `Survey.covered_count` |
| What a job alone covers is just the pairs that it covers and no other job does. | `sole_pairs`, `tally` |
| Removing all the spare jobs together loses no covered pair. Just the jobs that were listed go, and none of them is pinned, invalid or unfinished. | `Plan.spare_jobs`, `Plan.remove_spare_jobs` |
| With two settings or more, each valid job that's then left is pinned or has a pair of its own. | `Plan.spare_jobs` |
| A pair that some valid job could have is never left out of the total, so 100% hides no hole. | `possible_pairs`, `Survey.percent` |
| The proposals that are picked to fit a number of minutes don't take longer than that, by their estimates. | `fitting` |

The proofs are about calls that return, and don't rule out a panic.

These are only tested:

- That the proposals cover every untried pair with none to spare, that impossible pairs are left out
  of the total, and that a valid job's suggestions give the true change in coverage. Each is compared
  with a slow, plain model on generated plans.
- Reading what's typed as a value, the estimates and the total time, importing and exporting.
- All that the page draws and does: that it passes the plan to those functions and shows their
  answers. Page tests read back the figures, the lists and every mark of the example's map.

## Where the brief was silent

- **Every job's time counts,** valid or not, so that a typo can't make a plan seem to fit. The time
  is the sum of the jobs' minutes, and not the wait when they run side by side. The exported matrix
  has only the valid jobs.
- **A pair can be impossible without being forbidden,** as when its two values leave a third setting
  with nothing. It's shown as a dash, and isn't counted.
- **Proposals and removals are good, but not always the best.** Both are greedy. The slowest jobs
  are offered for removal first.
- **Deleting a value** drops its forbidden pairs, and leaves the jobs that had it invalid. A new
  setting leaves every job unfinished. Names are compared without regard to case.
- **Limits.** A plan has up to 120 values, an import up to 1,000 jobs, and up to 200 jobs are
  proposed at a time. An edit took about a tenth of a second with 48 values, and up to about a
  second with 120, when the page took three to load. If the forbidden pairs make a puzzle too hard
  to search, the pairs in doubt count as untried, and the page says how many the proposals do cover.

## The code

site/src/rules/ has the rules, with no vars or views. state.stet has the saved plan and Undo,
attention.stet has what's being pointed at, and views/ draws them. Tests sit beside what they test.

The page uses Stet's look, data_table, sortable, code_view, undo, uploads, icons and widgets. It
leaves out these parts:

- data_table's `grid` edits a record's fixed fields, and here the columns differ from plan to plan.
  The table's cards didn't suit rows of fields either, so on a phone the style sheet wraps each row.
- The map isn't a data_table, since it's a triangular chart with no rows to sort or filter.
- `panes` fill a parent of a fixed size, and this page scrolls and has one column on a phone. A
  button widens the map instead.
- `MultiSelect` shows values as chips, and here each has a name and minutes to edit, and an order.
