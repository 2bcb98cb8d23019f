# Coverage Grid

A web page for maintainers who can't afford to test every mix of system, processor, library version
and data format. It shows which *pairs* of settings their test jobs never try together, proposes
jobs that fill the holes, finds the jobs that can go, and holds the running time against a budget.

It's written in Stet, whose pages are experimental, and it has been tried only in Chromium. There's
no server: the plan is saved in the browser.

    stet run --watch                  # serves it at http://127.0.0.1:8080 (needs Node 22.15 or later)
    stet prove --thorough             # proves the claims
    stet test --thorough --scripts    # runs the tests, some of them in Chromium
    stet release                      # writes the site to site/dist

## Using it

A first visit shows an example from an astronomy package. Change it, or use **New** or **Import**.

- **Jobs.** Click or type in a cell. Its suggestions begin with the value that adds the most pairs,
  and warn of forbidden values and dead ends. In an unfinished job, they go by the pairs made with the
  filled cells, and then by those still in reach, so the first may not lead to the best finished job.
  Enter or Tab takes the best match for what you typed and goes to the next cell, and Escape drops it.
  The whole name is the best match, then names that begin with the text, and then those that only
  contain it. Pin a job that has to run whatever it covers.
- **In a wide table** the settings scroll, and each row's pairs, minutes and buttons stay in view. On a
  phone each job or proposal wraps, and shows whole any name that fits the row's width. For a job's
  names, the browser has to have CSS's `field-sizing`.
- **The map** has a mark for each pair: a star if it's covered, and a ring if it isn't. Point at a
  job to see what it alone covers. Pick a mark to give its pair a job, or to forbid it.
- **Proposed jobs** can be added one at a time, all at once, or as far as the budget goes.
- **Settings** has the values, and the minutes that each adds to a job's formula time. Two values can
  be merged there (below). **Forbidden pairs** has what can't coexist, and why.
- **Export** writes a GitHub Actions matrix, CSV, or the whole plan as a file. **Import** reads the
  last two, and rows pasted from a spreadsheet. Its preview of rows names each setting and value that
  they would add, whether to this plan or to a new one. It can also update your jobs' times (below).
  The CSV has an apostrophe before a name that a spreadsheet would take for a formula, such as `==1.26`
  or `-O2`. Import takes it off, and a script has to do so too.
- **Undo** takes back the last 200 changes, until the page is reloaded or another tab changes the plan.
  Ctrl+Z is Undo and Ctrl+Shift+Z is Redo, in a field too. But if that field has typing that isn't
  yet kept, Ctrl+Z takes back all of that and nothing else, and Ctrl+Shift+Z does nothing. The
  browser's own Undo and Redo, as by its menu or Ctrl+Y, work only in the text to import.

## Merging two values

Rename a value to the name of another of the same setting, and the page asks whether to merge it into
that one. The question says how many jobs have it. Nothing changes until you confirm, and one Undo
gives back just the plan that you had.

- Every job that had the renamed value, valid or not, has the other instead. No job or entered time
  is lost. Jobs keep their order, pins and other cells, and those that become alike all stay.
- The renamed value goes, with its extra minutes. The other keeps its spelling, minutes and order.
- **What was forbidden with either value is forbidden with the one that stays.** That can make a job
  invalid, so the question says how many forbidden pairs carry over, and which jobs would become
  invalid. A pair that both values had is listed once, with both reasons if they differ.
- The old name isn't remembered, so importing it adds it as a new value. The exception is a shortened
  version: once 3.1 is merged into 3.10, an imported 3.1 is read as 3.10, as in any plan without 3.1.
- If the plan changes while the question is open, as it may in another tab, nothing is merged, and a
  notice asks you to try again.

Changing only a name's case, or taking a name from another setting, is a plain rename. Adding a value
under a taken name is refused, and so is giving a setting another's name.

## Times

A job counts for the time that you entered, or else for its estimate, which is shown as ~40. The
total, the budget, and the order of proposals and removals all go by these. Which rows get proposed
goes by formula times.

- A row's *formula time* is the base time plus what its values add.
- A *measured job* is a valid job with an entered time. Any other job's entered time counts in the
  total, but teaches nothing.
- A row's *nearest jobs* are the measured jobs that share the most values with it: all that tie, even
  at none. Blank and mistyped cells share nothing. The button beside a row's minutes names them.
- Its *estimate* is its formula time, plus the mean of each nearest job's entered time minus that
  job's formula time, rounded up. It's never less than the smallest of its formula time and those
  jobs' entered times. With no measured job, it's the formula time.

**Estimates for unmeasured values may be far off.** If no measured job has s390x, nothing but the
extra minutes in Settings can say how slow it is.

- **Removing a measured job can change other estimates.** Spare jobs are picked slowest first, by the
  times shown before any goes. Their note gives the real change in the running time, even when that
  saves nothing or adds time.
- **A changed job loses its time.** Changing a cell that isn't blank to anything else drops the job's
  entered time, with a notice, and one Undo restores both. That includes emptying the cell and
  correcting a typo. Choosing the same value, filling a blank yourself, and editing settings, values
  or forbidden pairs all keep it.
- **A job that "Fill in the blanks" fills loses its time,** unless the setting of each of its blanks
  has just one value. Values that a forbidden pair rules out count too. A notice says how many times
  were dropped, and one Undo restores the blanks and the times.
- **Update my jobs' times,** in Import, takes a run's times without adding jobs. The headings must be
  just the plan's settings, in any order, and then Minutes. Names, shortened versions and minutes are
  read as in any import of rows, with the same refusals and limit. Rows with blank minutes are
  skipped. Any other matches every job with the same values, forbidden or not, and one with a blank or
  unknown value matches none. A matched job's entered time becomes the mean of its rows' minutes,
  rounded up. The preview lists each change, each unmatched row, each shortened version, and the
  running time before and after. An update that would change nothing can't be applied.

## The rules that it keeps

A job is *valid* if it has one of each setting's own values and no forbidden pair.

### Proved

These hold for every plan, of the functions in site/src/rules/.

| Coverage | Where |
|-|-|
| A pair is covered exactly when some valid job has it, so invalid and unfinished rows earn nothing. The count is the number of distinct covered pairs. | `Survey.new`, `Survey.covered_count` |
| What a job alone covers is just the pairs that it covers and no other job does. | `sole_pairs`, `tally` |
| The total counts every pair that some valid job could have, and no forbidden one, so 100% hides no hole. The percentage is the count over the total, rounded down. | `possible_pairs`, `total_hides_no_hole`, `Survey.percent` |
| A row is called unfinished just when it has a blank and nothing else wrong. | `Space.status` |
| Removing all the spare jobs together loses no covered pair. Just the jobs that were listed go, and none of them is pinned, invalid or unfinished. | `Plan.spare_jobs`, `Plan.remove_spare_jobs` |
| With two settings or more, each valid job that's then left is pinned or has a pair of its own. | `Plan.spare_jobs` |

| Proposals and time | Where |
|-|-|
| A proposed job is valid, so it never has a forbidden pair. It's added only if it's still valid. A job whose blanks were filled in is valid too, and keeps the values that it had. | `propose`, `Plan.accept`, `Plan.fill_blanks` |
| If the search can find a job for each untried pair, the proposals cover them all, or at least 200 of them if the limit of 200 jobs is reached. Filling in the blanks finishes each job that can be finished, unless the search can give up on it. | `propose`, `Plan.fill_blanks` |
| The untried pairs that no proposal covers are counted, and a reason is given. The limit is blamed only if it was reached. The search is blamed only if it can fail to find a job for some untried pair. | `propose` |
| No search gives up if each setting has a value that's in no forbidden pair, and there are at most 500 settings. The total then has no impossible pair either. | `search.finish`, `easy_holes_can_be_filled`, `possible_pairs` |
| An estimate is just what the rule under Times gives, and its sources are just its nearest jobs. It's never negative, and it's 0 only if the base time or a measured job's time is. | `Estimator.estimate`, `Estimator.sources`, `Space.formula_time` |
| The running time is the sum over all the jobs of the time that was entered, or else the estimate. A proposal's minutes are its estimate. | `Plan.total_minutes`, `job_times`, `propose` |
| Removing the spare jobs leaves just the running time that was worked out for their note. | `Plan.remove_spare_jobs`, `Plan.minutes_without` |
| Adding proposals raises the running time by just the minutes that they show. Adding one raises the count by just the pairs that it shows. | `proposals_cost_what_they_show`, `a_proposal_gains_what_it_shows` |
| Adding what fits never takes a plan over its budget, and leaves out no proposal that there's still time for. | `what_fits_keeps_the_budget`, `Plan.affordable`, `fitting` |
| A cell's suggestions list each of its setting's values once, with those that fit first, by the gain that they show. A value is marked as clashing just when it does, and as a dead end only if it is one. | `suggest` |

| Editing | Where |
|-|-|
| A chosen cell holds one of its own setting's values. A forbidden pair names values of two different settings, and is listed once. | `Plan` |
| No edit loses a forbidden pair, except by allowing it, or deleting one of its values or their setting. A merge keeps it, with the value that stays. None loses a job, except by deleting it or removing the spare ones. | `Plan`, and those edits |
| Adding, renaming, moving or deleting a value or a setting leaves the other values, forbidden pairs and cells as they were. The one exception is that mistyped text may become the value of that name. An edit to one job leaves the other jobs alone. | plan.stet, plan_settings.stet |
| A merge gives the value that stays to just the jobs that had the other, and loses no job, entered time or pin. The other cells, values and minutes are as they were. | `Plan.merge_value` |
| After a merge, a pair is forbidden just if it was, with either of the two values. No invalid or unfinished job becomes valid. | `Plan.merge_value`, `merging_allows_nothing_new` |
| The value that a rename offers to merge into is another of the same setting with the typed name, and one is found if there is any. | `Plan.namesake` |
| Typing in a cell drops its job's entered time just when the cell wasn't blank and now says something else, and returns that time for the notice. Editing settings, values or forbidden pairs keeps every entered time. | `Plan.type_cell`, plan_settings.stet |
| Filling in the blanks drops the times of just the jobs that it fills which had a blank in a setting of several values, and returns how many for the notice. No edit but your typing fills such a blank and keeps the job's time. | `Plan.fill_blanks`, `Plan` |
| Updating times changes nothing in the plan but the entered times that it lists for the preview, each from what to what. The running times that it gives are those of the plan before and after. | `with_times` |
| A job that has the same values as some of the rows that were read gets their mean, rounded up, and any other keeps its time. Reading the rows is only tested. | `Plan.update_times`, `Timing.matches` |
| "Add these rows as jobs" adds one job for each row. It keeps the settings, values, forbidden pairs, budget and jobs that the plan had, though mistyped text may become a new value of that name. Each setting and value that it adds is listed for the preview. What the new jobs hold is only tested. | `with_rows` |
| In a plan that's read from a file or from the browser, no cell that's called mistyped names one of its setting's values. | `from_file`, `from_saved` |

One rule is proved of the page itself, in app.stet, by Stet's experimental model of pages: it merges
values only after a question has been confirmed. That the question was about those values is only tested.

### Where the proofs stop

- They're about calls that return, and don't rule out a panic.
- A plan like the example, where every Python is in some forbidden pair, isn't proved never to make
  a search give up. Only tests say that such a plan gets all its proposals, on generated plans of up
  to sixteen settings.
- The proposals' figures, the budget and the spare jobs are proved for the plan that they were worked
  out for. That the page changes no other plan is only tested, and so is its passing the jobs' own
  times to `Plan.spare_jobs`.
- They take as given how two names are compared, and how text is split into rows.
- Undo, Redo, New, importing a plan file and "Start a new plan from these rows" replace the whole
  plan, forbidden pairs included. The rules under Editing don't say that they keep anything.
- They're about the plan, and not what the table shows of it.

### Checked as it runs

A plan file or a saved plan is checked against `Plan`'s claims each time that it's read. A file that
breaks one is refused, and so is one with a blank or repeated name. A plan that's numbered afresh is
checked again.

### Only tested

- That no proposal is spare, that a valid job's suggestions give the true change in coverage, and,
  where searches meet dead ends, that they still fill every hole and blank and leave impossible pairs
  out of the total. Each is compared with a slow, plain model on generated plans.
- That the proposals are few, and their order. That the slowest jobs are offered for removal first.
  That the limit isn't given as a reason when the last of the 200 jobs covered all that was left.
- How an update of times reads its headings and rows, what it refuses, and that it lists each
  unmatched row and shortened version.
- The order of the matches for typed text.
- What a merge's question says, including the jobs that would become invalid. That forbidden pairs
  keep their reasons through a merge, and that one Undo gives back the plan from before it.
- Which imports are accepted. That imported names and minutes land in the right cells, that shortened
  versions are read as they should be, and that the preview lists nothing that isn't added. That
  mistyped text does become a value that's given its name. Exporting, reading a file back, and mending
  a saved plan.
- That no plan file that's accepted makes a later edit panic, and that numbering a plan afresh changes
  nothing else. Both are tried with ids at each end of their range, and generated edits.
- That a field which you aren't typing in shows what the plan has, and what Ctrl+Z takes back. Each
  kind of field is compared with a plain model in Chromium, on drawn steps.
- That a button removes or adds just the jobs that the page showed for it when it was pressed, or none.
  site/test/ has a script for a press that comes during a slow edit.
- All that the page draws and does: that it passes the plan to those functions and shows their
  answers, its notices, and Undo. Page tests read back the figures, the lists and every mark of the
  example's map. They check the layout at 1280 wide and on a phone.

## Where the brief was silent

- **Every job's time counts,** valid or not, so that a typo can't make a plan seem to fit. The time
  is the sum of the jobs' minutes, and not the wait when they run side by side. The exported matrix
  has only the valid jobs.
- **Minutes are whole numbers from 0 to 100,000,** in a job, the budget, the base time and a value's
  extra time. Anything else is refused, with a notice that says so. Only the base time can't be blank.
- **An update reads every row before it skips any.** So a row with blank minutes still has its
  shortened versions listed, and an ambiguous one is still refused. Unmatched rows are numbered from
  the first after the headings, without the empty ones. A plan file is refused, and doesn't replace the
  plan, while Update my jobs' times is chosen.
- **Retyping a mistyped cell in another case** isn't a change, so its job keeps its time.
- **What's typed in a field is kept before a click takes effect.** If that click is on a button that
  adds proposals or removes spare jobs, the figures are brought up to date at the press. If that changes
  which jobs the button stands for, or another tab does, none is added or removed, and a notice asks you
  to look again. New minutes or a new order don't make them other jobs. If the edit only moves the
  button, it has to be clicked again. "Add a job that does" shows a pair and not a job, so it adds one
  with that pair whatever was typed.
- **A press during a slow edit** is only heard once the page has been drawn again. If it lands on a
  button that adds proposals, removes spare jobs or deletes a job, it does nothing, and you're asked to
  look again.
- **A pair can be impossible without being forbidden,** as when its two values leave a third setting
  with nothing. It's shown as a dash, and isn't counted.
- **Proposals and removals are good, but not always the best.** Both are greedy. The slowest jobs
  are offered for removal first.
- **A spreadsheet may shorten a version,** 3.10 to 3.1 or 2.0 to 2, since the CSV is written for
  scripts and has versions as they are. A name shortens if it's digits, a point and digits, ending in 0.
  It loses its final zeros, and the point too if nothing follows that. An imported cell that names
  none of its setting's values, but is the shortening of one that the plan had before the import, is
  read as that value, and the preview says so. If it's the shortening of two, the import is refused.
  So a plan that has both 3.1 and 3.10 takes 3.1 as written, even if a spreadsheet made it from 3.10,
  and an import can't add a real 3.1 beside 3.10. Add that in Settings.
- **Deleting a value or a setting** drops its forbidden pairs. If any go, a notice says how many, and
  that Undo brings them back. Making the value again doesn't. The jobs that had a deleted value are
  invalid, and a new setting leaves every job unfinished. Names are compared without regard to case.
- **A name that's entered by clicking a button** opens a merge's question, and the click still takes
  effect. If it changes the plan, the merge has to be asked for again.
- **Tabs share the plan.** One that has missed another's change, as it may while asleep, catches up
  at the next edit, Undo or import. It doesn't carry that out, and asks you to try again. Two tabs
  that save within a few milliseconds can still lose one of the changes.
- **A plan file may be edited by hand.** A cell that's written as mistyped, but names one of its
  setting's values, is read as that value. If `next_id` is over 2⁶², the plan is numbered afresh, so
  that there are always ids to add things with. Any other file keeps its ids. A browser's saved plan
  is read in the same way.
- **A saved plan is mended where a file would be refused,** if an earlier version of the page saved
  it with a misplaced cell, or a forbidden pair that's repeated or not of two settings. The cell is
  read as if its text had been typed, and the pair is dropped.
- **Limits.** A plan has up to 120 values, an import of rows up to 1,000, and up to 200 jobs are
  proposed at a time. An edit took about a tenth of a second with 48 values. With 120 it took up to
  a second in twelve settings, or three in sixty, and the page took three to five to load. With
  1,000 jobs, half of them measured, an edit took up to an eighth of a second with 28 values. With
  1,000 jobs and 120 values an edit can take seconds, such as five to pin a job or fill in the blanks.
  If the forbidden pairs make a puzzle too hard to search, the pairs in doubt count as
  untried. A merge in a plan of 120 values and 1,000 jobs took about three seconds in a test,
  half of that for the question.
- **Pairs that no proposal covers** are counted on the Jobs tab, even if nothing is proposed. The
  page says why they're left: the limit of 200 jobs was reached, or the search gave up, so that some
  may be impossible, or both. Needless proposals are dropped after the limit is reached, so fewer than
  200 may be shown. A search that gives up can leave easy pairs too.

## The code

site/src/rules/ has the rules, with no vars or views. state.stet has the saved plan and Undo,
attention.stet has what's being pointed at, and views/ draws them. Tests sit beside what they test.
A browser's saved plan is read by `from_saved`, so a new claim on `Plan` needs a mend there too.

The page uses Stet's look, data_table, sortable, code_view, undo, uploads, icons and widgets. It
leaves out these parts:

- data_table's `grid` edits a record's fixed fields, and here the columns differ from plan to plan.
  The table's cards didn't suit rows of fields either, so on a phone the style sheet wraps each row.
- data_table pins only a first column, so the style sheet pins the last three.
- Tooltips and hover cards follow the pointer and the focus. An estimate's sources have to be
  reached by touch too, so they're in a popover.
- The map isn't a data_table, since it's a triangular chart with no rows to sort or filter.
- `panes` fill a parent of a fixed size, and this page scrolls and has one column on a phone. A
  button widens the map instead.
- `MultiSelect` shows values as chips, and here each has a name and minutes to edit, and an order.
