# Reviews

## 2027-01-09, of b547c90

I read the rules and the views, and drove the built page in Chromium with real key and mouse events.

These were right: the count, the total, the proposals and the removals, against a separate solver, on
eleven generated plans with up to 20 settings or 624 forbidden pairs; merging, canceling, Undo, Redo
and a reload; two tabs; full storage and a damaged save; odd rows and minutes; double clicks; sorted
and long tables, and a phone's width. With 1,000 jobs and 120 values, no step took ten seconds.

### Bugs

Each starts from the example. The first two were seen in Chromium, with keys sent one at a time.

**1. Ctrl+Z after choosing a value erases another job's measured time, with no notice.**

- Input: type `25` in job 2's Minutes, and press Enter. Click job 3's System, and click macOS in its
  list. Press Ctrl+Z, and then click the "Pairs covered" panel.
- Right: job 3 is Linux again, since Ctrl+Z is the page's key for Undo. Doing nothing would be fair
  too. Either way job 2 keeps its 25, since the last change wasn't to that job.
- Seen: job 3 stays macOS. The focus jumps to job 2's Minutes, which is emptied, and the click saves
  that. The running time goes from 5 h 18 min, which is over budget, to 2 h 28 min, which isn't. The
  Undo button brings the time back, but only until a reload.

**2. After Ctrl+Z in a cell, the table shows a job that the plan doesn't have.**

- Input: enter `20` in job 1's Minutes. Type `Win` in its System, and press Enter. A notice says
  that the time was dropped, and that "Undo restores both". Press Ctrl+Z, which seems to do nothing,
  and then click the Undo button.
- Right: job 1 shows Linux and 20. SPEC.md says that the count always matches the valid rows.
- Seen: job 1 shows **Windows** and 20, though nothing is being typed in it. The rows on the screen
  have 63 pairs, and the page says 64. The export has Linux. Just clicking into that cell and out
  again makes the job Windows, and drops its time again.
- With `Windows` typed in full, Ctrl+Z and a click elsewhere save the cell as `W`. The job is then
  invalid, and still has no time.

**3. The exported CSV puts an apostrophe before some names.**

- Input: in Settings, rename NumPy 1.26 to `==1.26`, and FITS to `--remote-data`. Export CSV, and
  download it.
- Right: job 2 is `Linux,x86-64,3.11,==1.26,--remote-data,`. README.md says that "the CSV is written
  for scripts and has names as they are", and gives that as the reason why 3.10 isn't protected.
- Seen: `"Linux","x86-64","3.11","'==1.26","'--remote-data",""`. Python's `csv` reads `'==1.26`, and
  the page doesn't warn of it. `-O2`, `+cuda` and `@main` get one too. The matrix is right, and the
  page's own Import takes the apostrophes off.
- A test expects the apostrophe, which keeps a spreadsheet from running a name as a formula. So the
  owner may prefer to change what README.md promises.

### For the owner to decide

These follow README.md, but could hurt someone. I tried each, and Undo is the only way back.

- **A click straight after typing can remove another job than the one that was named.** Start a plan
  from `OS,Py,Minutes`, `Linux,3.11,20`, `Linux,3.11,30` and `macOS,3.12,10`. The note says that job 2
  is spare. Type `45` in job 1's Minutes, and click "Remove it". Job 1 goes, with the time just typed,
  and the notice says only "Removed 1 job". In the same way, "Add" on a proposal of ~12 minutes added
  a different one of ~30.
- **"Start a new plan from these rows" drops every forbidden pair,** and the extra minutes, pins and
  budget. Its preview says that the plan is replaced, but names none of those. After the example's
  own CSV is imported so, job 10 earns coverage, and Windows with s390x is proposed.
- **Values that differ only in case become one in an import.** Rows with Python's flags `-B` and `-b`
  all get `-B`, and the page says 2 of 2 pairs where 2 of 4 are tried. The preview lists only `-B`.
- **In a plan with both 3.1 and 3.10, a shortened 3.10 isn't flagged.** With jobs (Linux, 3.10) at 20
  and (Linux, 3.1) at 50, an update from `Linux,3.1,21` and `Linux,3.1,51` leaves the first at 20, and
  gives the second 36.

## 2027-01-09, a second review, of a305a20

The code is as it was above, so those bugs stand. I drove the release build in Chromium, by keys,
mouse and touch, and looked where that review didn't. I found three small bugs, and none loses data.

These were right: about 2,300 random steps in all three tabs, each checked against a separate model
for the count, the map, the estimates, "Only here", a valid job's suggestions and what the fields
show, and for Undo and Redo giving back just the earlier plan; 200 Undos; Ctrl+Z on a button or in a
dialog; Back after leaving the page; a click, a drag or a scroll in the middle of typing; Enter held
at a merge's question; minutes in a German browser; files with a byte-order mark, semicolons or the
end cut off; plan files with ids near 2⁵³ and 2⁶²; odd names through the CSV and the plan file and
back; and the map's labels against its marks.

With 1,000 jobs and 120 values, pinning a job took four to five seconds, in twelve settings with most
pairs untried and in sixty with none. README.md gives a third of a second for an edit at that size.

### Bugs

**1. In an unfinished job, the first suggestion isn't always the one that would add the most.**

- Input: in the example, click "Add a job", and enter `Linux`, `x86-64` and `3.11`. Look at NumPy's
  suggestions.
- Right: 2.2 comes first. README.md says that they "begin with the value that would add the most
  pairs once the job is valid". With 2.2 and ASDF the job adds 4, for 68 of 94.
- Seen: 1.26 comes first, as "leads to 2 untried pairs", above 2.2's "leads to 1". No Format then
  adds more than 3, for 67 of 94. Of the 26 ways to begin a job in the example from the left, with two
  cells or more still blank, two are ordered so. The owner may prefer to change what README.md promises.

**2. On a phone, a proposal doesn't show which value it has.**

- Input: at 360 wide, with touch, start a plan from `Runner,Python`, `ubuntu-22.04,3.11`,
  `ubuntu-24.04,3.12`, `windows-2022,3.11` and `windows-2025,3.12`. Scroll to the proposals.
- Right: each can be read before it's added. These are ordinary names of GitHub's runners.
- Seen: proposals 1 and 2 both say `ubuntu-2…`, and 3 and 4 both say `windows…`, though a third of
  each row is empty. Tapping the name shows no more. Long names are cut in the jobs too.

**3. With many jobs, a full running-time bar looks empty.**

- Input: start a plan from 300 rows of 10 minutes each, and set the budget to 3000.
- Right: the bar is full, since the plan is exactly on budget.
- Seen: at 360 wide it's blank, and at 1280 it's white with faint lines. The figures are right.

### For the owner to decide

These follow README.md, but could hurt someone. I tried each, from the example.

- **"Fill in the blanks" can make a time into a measurement of a value that never ran.** Set the
  budget to 120, and add (Linux, blank, 3.11, 1.26, ASDF) at 9 minutes. The plan is 33 minutes over.
  Click "Fill in the blanks". It picks s390x and keeps the 9, so job 4 drops from ~30 to ~9, and the
  page says "23 min to spare", with no notice.
- **"Make it one" brings a deleted value back without its forbidden pairs or extra minutes.** Delete
  s390x, and click that button in the note about job 4. Windows and macOS are then proposed with
  s390x, and the running time is 22 minutes less. The notice at the deletion names only the pairs.
- **One different heading in added rows takes the coverage to nothing.** Add
  `OS,Processor,Python,NumPy,Format` and `Linux,x86-64,3.12,2.2,ASDF`. The count goes from 64 of 94 to
  0 of 110. The preview names OS as new, but doesn't say that every job will be unfinished.
- **An update skips a row that's a cell short, and doesn't list it.** Under the example's headings and
  Minutes, `Linux,s390x,3.11,2.2,240` counts as having blank minutes. The preview shows the other rows'
  changes, and nothing of this one.
- **A new value that begins another's name is taken for that one.** Type `x86`, meaning 32 bits, in a
  new job's Processor, and press Enter. The job gets x86-64, and earns its coverage.
