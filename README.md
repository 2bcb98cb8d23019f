# Coverage Grid

Coverage Grid is a web page for maintainers who can't afford to test every mix of system, processor,
library version and data format. It shows which *pairs* of values their test jobs never try together.
It proposes jobs that fill those holes, finds the jobs that can go, and holds the running time against
a budget.

It has no server, and saves your plan in the browser. It's written in Stet, whose pages are
experimental, and it has been tried only in Chromium.

## Getting started

Run `stet run --watch`, which needs Node 22.15 or later, and open http://127.0.0.1:8080. A first visit
shows an example from an astronomy package, which you can change. **New** starts a blank plan, or brings
that example back. These steps replace it with a small plan that's pasted from a spreadsheet.

1. Click **Import**, choose **Start a new plan from these rows**, paste these, and click
   **Replace my plan**.

   ```
   System,Python,Format,Minutes
   Linux,3.11,FITS,10
   Linux,3.12,HDF5,12
   macOS,3.12,FITS,20
   Windows,3.11,FITS,30
   ```

2. Open **Forbidden pairs**, choose System Windows and Format HDF5, and click **Forbid**.
3. Type `120` as the **Budget**, and press Enter. The page shows that 11 of 15 pairs are covered, and
   that the running time is 1 h 12 min of 2 h.
4. Go back to **Jobs**. Under the table, two jobs are proposed, which would take about 43 min. Click
   **Add all 2**. Now 15 of 15 pairs are covered, in 1 h 55 min.
5. Click **Export**, and copy this matrix into your GitHub Actions workflow.

   ```yaml
   strategy:
     matrix:
       include:
         - { "System": "Linux", "Python": "3.11", "Format": "FITS" }
         - { "System": "Linux", "Python": "3.12", "Format": "HDF5" }
         - { "System": "macOS", "Python": "3.12", "Format": "FITS" }
         - { "System": "Windows", "Python": "3.11", "Format": "FITS" }
         - { "System": "macOS", "Python": "3.11", "Format": "HDF5" }
         - { "System": "Windows", "Python": "3.12", "Format": "FITS" }
   ```

## What's proved, and what's only tested

These are proved, for every plan, of the functions that work them out:

- The coverage count is the number of distinct pairs in valid jobs. Invalid and unfinished jobs earn
  nothing.
- A proposed job never has a forbidden pair.
- Removing all the spare jobs together loses no covered pair.
- Adding the proposals that fit never takes a plan over its budget.
- No edit loses a job, except deleting it or removing the spare ones.

All that the page draws and does is only tested. That includes passing the right plan and times to
those functions, showing their answers, and its fields, buttons, notices and Undo. Reading rows,
exporting and the quality of the proposals are only tested too.

The proofs are about calls that return, and don't rule out a panic. They take as given how two names
are compared, and how text is split into rows. What they say of proposals, the budget and spare jobs
holds for the plan that those were worked out for. Undo, Redo, New, a plan file and a new plan from
rows replace the whole plan, and no proof says that they keep anything.

## The rules

Where an item below says *Proved*, all that comes before that word is proved of the functions that it
names. The rest is at most tested.

### Coverage

A job is *valid* if it has one of each setting's own values and no forbidden pair.

- A job is called *unfinished* just when it has a blank and nothing else wrong. *Proved:* `Space.status`.
- A pair is covered just when some valid job has it, and is counted once. *Proved:* `Survey.new`,
  `Survey.covered_count`.
- "Only here" counts just the pairs that a job covers and no other does. *Proved:* `sole_pairs`, `tally`.
- The total has every pair that some valid job could have, and no forbidden one, so 100% hides no hole.
  The percentage is rounded down. *Proved:* `possible_pairs`, `total_hides_no_hole`, `Survey.percent`.
- A pair can be impossible without being forbidden, as when its values leave a third setting with
  nothing. It isn't counted. If the forbidden pairs make a puzzle too hard to search, the pairs in doubt
  count as untried.
- The map shows a covered pair as a star, an untried one as a ring, and an impossible one as a dash.
  Point at a job to see what it alone covers. Pick a mark to give its pair a job, or to forbid it.

### Editing jobs

- An edit to one job leaves the others alone, and a chosen cell holds one of its own setting's values.
  A job goes only if it's deleted, or removed as spare. *Proved:* `Plan` and its edits.
- A cell's suggestions list each of its setting's values once, with those that fit first, by the gain
  that they show. A value is marked as forbidden just when it is, and as a dead end only if it is one.
  *Proved:* `suggest`. In a valid job, the gain is the true change in coverage. In an unfinished one, they
  go by the pairs made with the filled cells, and then by those still in reach, so the first may not
  lead to the best finished job.
- Enter or Tab takes the best match for what you typed, and goes to the next cell. The whole name is the
  best match, then names that begin with the text, and then those that only contain it. So a new name
  that begins another, as `x86` does `x86-64`, is taken for that one. Add it in Settings first.
- "Fill in the blanks" finishes each job that can be finished, unless the search can give up on it. A
  job that it fills is valid, and keeps the values that it had. *Proved:* `Plan.fill_blanks`.

### Proposals

Proposals can be added one at a time, all at once, or as far as the budget goes. They're chosen
greedily, so they're few, but not always the fewest. None of them is spare.

- A proposal is valid, and is added only if it still is. *Proved:* `propose`, `Plan.accept`.
- Adding proposals raises the running time by just the minutes that they show, and adding one raises
  the count by just the pairs that it shows. *Proved:* `proposals_cost_what_they_show`,
  `a_proposal_gains_what_it_shows`.
- Adding what fits never takes a plan over its budget, and leaves out no proposal that there's still time
  for. *Proved:* `what_fits_keeps_the_budget`, `Plan.affordable`, `fitting`.
- If the search can find a job for each untried pair, the proposals cover them all, or at least 200 of
  them if the limit of 200 jobs is reached. *Proved:* `propose`. Needless proposals are dropped after
  that, so fewer than 200 may be shown.
- The pairs that no proposal covers are counted, with a reason. The limit is blamed only if it was
  reached, and the search only if it can fail for some untried pair. *Proved:* `propose`. The Jobs tab
  gives one reason or both, even if nothing is proposed. The limit isn't blamed if the 200th job covered
  all that was left. A search that gives up may leave impossible pairs, and easy ones too.
- No search gives up if each setting has a value that's in no forbidden pair, and there are at most 500
  settings. The total then has no impossible pair. *Proved:* `search.finish`, `easy_holes_can_be_filled`,
  `possible_pairs`. The astronomy example isn't such a plan, since each Python is in a forbidden pair.
  Only tests, of up to sixteen settings, say that plans like it get all their proposals and the right
  total.

### Spare jobs

Pin a job that has to run whatever it covers.

- Removing the spare jobs loses no covered pair. Just those that were listed go, and none is pinned,
  invalid or unfinished. With two settings or more, each valid job that's left is pinned or has a pair of
  its own. *Proved:* `Plan.spare_jobs`, `Plan.remove_spare_jobs`.
- They're picked greedily, slowest first, by the times shown before any goes. That isn't always the best
  choice.
- Their note gives the running time that's really left without them. *Proved:* `Plan.minutes_without`,
  `Plan.remove_spare_jobs`. Other estimates may have come from them, so it can save nothing, or add time.

### Times

- The running time is the sum, over all the jobs, of the time that you entered or else the estimate. A
  proposal's minutes are its estimate. *Proved:* `Plan.total_minutes`, `job_times`, `propose`. Invalid
  jobs count, so that a typo can't make a plan seem to fit. It isn't the wait when jobs run side by side.
- The budget and the order of proposals go by those times. Which rows get proposed goes by formula times.
- Minutes are whole numbers from 0 to 100,000, in a job, the budget, the base time and a value's extra
  time. Anything else is refused, with a notice. Only the base time can't be blank.

An estimate is shown as ~40, and the button beside it names its sources.

- A row's *formula time* is the base time plus the extra minutes that Settings gives its values. A
  *measured job* is a valid job with an entered time. A row's *nearest jobs* are the measured jobs that
  share the most values with it: all that tie, even at none. Blank and mistyped cells share nothing.

  Its *estimate* is its formula time, plus the mean of each nearest job's entered time minus that job's
  formula time, rounded up. It's never less than the smallest of its formula time and those entered
  times, so it's never negative, and it's 0 only if the base time or a measured job's time is. With no
  measured job, it's the formula time. Its sources are just its nearest jobs. *Proved:*
  `Estimator.estimate`, `Estimator.sources`, `Space.formula_time`.
- Estimates for unmeasured values may be far off. If no measured job has s390x, only its extra minutes
  can say how slow it is.

A job can lose its entered time. A notice then says so, and one Undo restores the cells and the times.

- Typing in a cell drops the time just when the cell wasn't blank and now says something else, and
  gives that time for the notice. *Proved:* `Plan.type_cell`. Emptying a cell and correcting a typo both
  drop it. Choosing the same value, filling a blank yourself and retyping a typo in another case don't.
- "Fill in the blanks" drops the times of just the jobs that it fills which had a blank in a setting of
  several values, even if forbidden pairs leave only one. It counts them for the notice. No edit but your
  typing fills such a blank and keeps the time. *Proved:* `Plan.fill_blanks`, `Plan`.
- Editing settings, values or forbidden pairs keeps every time. *Proved:* plan_settings.stet.

### Settings, values and forbidden pairs

- Names are compared without regard to case. Adding a value under a taken name is refused, and so is
  giving a setting another's name. A new setting leaves every job unfinished.
- Adding, renaming, moving or deleting a value or a setting leaves the other values, forbidden pairs and
  cells as they were, except that mistyped text may become the value of that name. *Proved:*
  plan_settings.stet. That it does is only tested.
- A forbidden pair names values of two different settings, and is listed once. Merges aside, it goes
  only when you allow it, or delete one of its values or their setting. *Proved:* `Plan` and those edits.
  It can have a reason.
- If a deletion drops forbidden pairs, a notice says how many, and that Undo brings them back. The jobs
  that had a deleted value are invalid. Making the value again, as by "Make it one", brings back neither
  its forbidden pairs nor its extra minutes.

### Merging two values

Rename a value to the name of another of the same setting, and the page asks whether to merge it into
that one. Changing only a name's case, or taking a name from another setting, is a plain rename.

- The value that's offered is another of the same setting with the typed name, and one is found if there
  is any. *Proved:* `Plan.namesake`.
- The page merges only after a question has been confirmed. *Proved:* app.stet, by Stet's experimental
  model of pages. That the question was about those values is only tested. It says how many jobs have
  the value, how many forbidden pairs carry over, and which jobs would become invalid. One Undo gives
  back just the plan that you had.
- Each job that had the renamed value, valid or not, has the other instead. Jobs keep their order, times,
  pins and other cells, and those that become alike all stay. The renamed value goes, with its extra
  minutes, and the others keep their spelling, minutes and order. *Proved:* `Plan.merge_value`.
- Afterward a pair is forbidden just if it was, with either of the two values, and no invalid or
  unfinished job becomes valid. *Proved:* `Plan.merge_value`, `merging_allows_nothing_new`. Reasons are
  kept, and a pair that both values had gets both if they differ.
- If the plan changes while the question is open, nothing is merged, and a notice asks you to try again.
  Another tab can do that, and so can a click on a button that enters the name, which still takes effect.
- The old name isn't remembered, so importing it adds a new value, unless it's a shortened version. Once
  3.1 is merged into 3.10, an imported 3.1 is read as 3.10.

### Importing rows

Import takes rows from a spreadsheet or a CSV file. The first names the settings, and a last column
headed Minutes gives the times. The preview names each setting and value that would be added, and no
others.

- **Add these rows as jobs** adds one job for each row. It keeps the plan's settings, values, forbidden
  pairs, budget and jobs, though mistyped text may become a new value of that name. Each setting and value
  that it adds is listed for the preview. *Proved:* `with_rows`. What the new jobs hold is only tested.
  One new heading leaves the old jobs unfinished.
- **Start a new plan from these rows** keeps none of the old forbidden pairs, extra minutes, pins or
  budget.
- Names that differ only in case, such as `-B` and `-b`, become one value.
- A spreadsheet may shorten a version, 3.10 to 3.1 or 2.0 to 2. A name shortens if it's digits, a point
  and digits, ending in 0. It loses its final zeros, and the point too if nothing follows that. A cell that
  names none of its setting's values, but is the shortening of one that the plan had before the import,
  is read as that value, and the preview says so. If it's the shortening of two, the import is refused.
- So a plan that has both 3.1 and 3.10 takes 3.1 as written, even if a spreadsheet made it from 3.10. And
  an import can't add a real 3.1 beside 3.10. Add that in Settings.

**Update my jobs' times** takes a run's times without adding jobs. Its rows are read as above, with the
same refusals and limit.

- The headings must be just the plan's settings, in any order, and then Minutes. A plan file is refused.
- A row with blank minutes is skipped. So is a row that's a cell short, and the preview doesn't list it.
  Both are read first, so their shortened versions are still listed, or refused.
- A job that has the same values as some of the rows that were read, forbidden or not, gets their mean,
  rounded up. Any other keeps its time. A row with a blank or unknown value matches no job. *Proved:*
  `Plan.update_times`, `Timing.matches`. Reading the rows is only tested.
- Nothing changes but the times that are listed for the preview, each from what to what. The running
  times that it gives are those of the plan before and after. *Proved:* `with_times`.
- The preview also lists each unmatched row, numbered from the first after the headings, without the
  empty ones. An update that would change nothing can't be applied.

### Exports, plan files and saved plans

- The GitHub Actions matrix has only the valid jobs.
- The CSV is written for scripts, so it has versions as they are. It has an apostrophe before a name that
  a spreadsheet would take for a formula, such as `==1.26` or `-O2`. Import takes that off, and a script
  has to do so too.
- A plan file has the whole plan, which Import reads back. It may be edited by hand, so it's checked
  against `Plan`'s claims each time that it's read. One that breaks a claim, or has a blank or repeated
  name, is refused.
- The browser's saved plan is checked against those claims too. If an earlier version of the page saved
  it with a misplaced cell, that's read as if its text had been typed. A forbidden pair that's repeated,
  or isn't of two settings, is dropped.
- In a plan that's read from either, no cell that's called mistyped names one of its setting's values.
  *Proved:* `from_file`, `from_saved`. Such a cell is read as that value.
- If `next_id` is over 2⁶² in either, the plan is numbered afresh and checked again, so that there are
  always ids to add things with. Nothing else changes, and any other plan keeps its ids.

### Typing, Undo and buttons

- A field that you aren't typing in shows what the plan has. Enter or leaving keeps what you typed, except
  in a form, which has to be sent. Escape drops it only in a job's cell.
- Undo takes back the last 200 changes, until the page is reloaded or another tab changes the plan.
- Ctrl+Z is Undo and Ctrl+Shift+Z is Redo, in a field too. But if the field has typing that isn't yet
  kept, Ctrl+Z takes back all of that and nothing else, and Ctrl+Shift+Z does nothing. The browser's own
  Undo and Redo, as by its menu or Ctrl+Y, work only in the text to import.
- What's typed is kept before a click takes effect. For a button that adds proposals or removes spare
  jobs, the figures are brought up to date at the press. If that only moves the button, click it again.
- A button removes or adds just the jobs that it showed when it was pressed. If your typing or another
  tab gives it other jobs, it does nothing, and a notice asks you to look again. New minutes or a new
  order don't make them other jobs. "Add a job that does" shows a pair and not a job, so it always adds
  one with that pair.
- A press during a slow edit is only heard once the page has been drawn again. If it lands on a button
  that adds proposals, removes spare jobs or deletes a job, it's refused in the same way.
- Tabs share the plan. One that has missed another's change, as it may while asleep, catches up at the
  next edit, Undo or import. It doesn't carry that out, and asks you to try again. Two tabs that save
  within a few milliseconds can still lose one of the changes.

### Layout

- In a wide table the settings scroll, and each row's pairs, minutes and buttons stay in view.
- On a phone each job or proposal wraps, and shows whole any name that fits the row's width. For a job's
  names, the browser has to have CSS's `field-sizing`.

## Limits

- A plan has up to 120 values, an import up to 1,000 rows, and up to 200 jobs are proposed at a time.
- With some hundreds of jobs, a full running-time bar can look empty.
- A notice can lie over the button of a tall Import dialog until it goes.

A large plan is slow. These times are rough, and depend on the machine.

| Plan | Step | Seconds |
|-|-|-|
| 48 values | An edit | 0.1 to 0.5 |
| 120 values in 12 settings | An edit | Up to 1 |
| 120 values in 60 settings | An edit | Up to 3 |
| 120 values | Loading the page | 3 to 5 |
| 28 values and 1,000 jobs, half of them measured | An edit | Up to 0.15 |
| 120 values and 1,000 jobs | Pinning a job, or filling in the blanks | 5 |
| 120 values and 1,000 jobs | A merge, half of it for the question | 3 |

## The code

    stet prove --thorough             # proves the claims
    stet test --thorough --scripts    # runs the tests, some of them in Chromium
    stet release                      # writes the site to site/dist

In site/src, rules/ has the rules, with no vars or views. state.stet has the saved plan and Undo,
attention.stet has what's being pointed at, and views/ draws them. A browser's saved plan is read by
`from_saved`, so a new claim on `Plan` needs a mend there too.

Tests sit beside what they test, and share helpers.tests and rules/worlds.tests.

- The rules are compared with slow, plain models on generated plans.
- rules/plan_edits.tests tries generated edits on plan files with ids at each end of their range, and
  none may panic.
- Page tests read back the figures, the lists and every mark of the example's map, and check the layout
  at 1280 wide and on a phone. They hold each kind of field to a plain model of typing and Undo.
  app.tests follows the steps under Getting started.
- site/test/ has a script for a press that comes during a slow edit.

The page uses Stet's look, data_table, sortable, code_view, undo, uploads, icons and widgets. It
leaves out these parts:

- data_table's `grid` edits a record's fixed fields, and here the columns differ from plan to plan.
  The table's cards didn't suit rows of fields either, so on a phone the style sheet wraps each row.
- data_table pins only a first column, so the style sheet pins the last three.
- Tooltips and hover cards follow the pointer and the focus. An estimate's sources have to be
  reached by touch too, so they're in a popover.
- The map isn't a data_table, since it's a triangular chart with no rows to sort or filter.
- `panes` fill a parent of a fixed size, and this page scrolls and has one column on a phone. A
  button widens the map instead.
- `MultiSelect` shows values as chips, and here each has a name and minutes to edit, and an order.
