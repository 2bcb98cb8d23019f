# Reviews

## 2027-01-09, of b547c90

I read the rules and the views, and drove the built page in Chromium with real key and mouse events.

These were right: the count, the total, the proposals and the removals, against a separate solver, on
eleven generated plans with up to 20 settings or 624 forbidden pairs; merging, canceling, Undo, Redo
and a reload; two tabs; full storage and a damaged save; odd rows and minutes; double clicks; sorted
and long tables, and a phone's width. With 1,000 jobs and 120 values, no step took ten seconds.

### Bugs

Each starts from the example. The first two were seen in Chromium, with keys sent one at a time.

**1. Ctrl+Z after choosing a value erases another job's measured time, with no notice.**

- Input: type `25` in job 2's Minutes, and press Enter. Click job 3's System, and click macOS in its
  list. Press Ctrl+Z, and then click the "Pairs covered" panel.
- Right: job 3 is Linux again, since Ctrl+Z is the page's key for Undo. Doing nothing would be fair
  too. Either way job 2 keeps its 25, since the last change wasn't to that job.
- Seen: job 3 stays macOS. The focus jumps to job 2's Minutes, which is emptied, and the click saves
  that. The running time goes from 5 h 18 min, which is over budget, to 2 h 28 min, which isn't. The
  Undo button brings the time back, but only until a reload.

**2. After Ctrl+Z in a cell, the table shows a job that the plan doesn't have.**

- Input: enter `20` in job 1's Minutes. Type `Win` in its System, and press Enter. A notice says
  that the time was dropped, and that "Undo restores both". Press Ctrl+Z, which seems to do nothing,
  and then click the Undo button.
- Right: job 1 shows Linux and 20. SPEC.md says that the count always matches the valid rows.
- Seen: job 1 shows **Windows** and 20, though nothing is being typed in it. The rows on the screen
  have 63 pairs, and the page says 64. The export has Linux. Just clicking into that cell and out
  again makes the job Windows, and drops its time again.
- With `Windows` typed in full, Ctrl+Z and a click elsewhere save the cell as `W`. The job is then
  invalid, and still has no time.

**3. The exported CSV puts an apostrophe before some names.**

- Input: in Settings, rename NumPy 1.26 to `==1.26`, and FITS to `--remote-data`. Export CSV, and
  download it.
- Right: job 2 is `Linux,x86-64,3.11,==1.26,--remote-data,`. README.md says that "the CSV is written
  for scripts and has names as they are", and gives that as the reason why 3.10 isn't protected.
- Seen: `"Linux","x86-64","3.11","'==1.26","'--remote-data",""`. Python's `csv` reads `'==1.26`, and
  the page doesn't warn of it. `-O2`, `+cuda` and `@main` get one too. The matrix is right, and the
  page's own Import takes the apostrophes off.
- A test expects the apostrophe, which keeps a spreadsheet from running a name as a formula. So the
  owner may prefer to change what README.md promises.

### For the owner to decide

These follow README.md, but could hurt someone. I tried each, and Undo is the only way back.

- **A click straight after typing can remove another job than the one that was named.** Start a plan
  from `OS,Py,Minutes`, `Linux,3.11,20`, `Linux,3.11,30` and `macOS,3.12,10`. The note says that job 2
  is spare. Type `45` in job 1's Minutes, and click "Remove it". Job 1 goes, with the time just typed,
  and the notice says only "Removed 1 job". In the same way, "Add" on a proposal of ~12 minutes added
  a different one of ~30.
- **"Start a new plan from these rows" drops every forbidden pair,** and the extra minutes, pins and
  budget. Its preview says that the plan is replaced, but names none of those. After the example's
  own CSV is imported so, job 10 earns coverage, and Windows with s390x is proposed.
- **Values that differ only in case become one in an import.** Rows with Python's flags `-B` and `-b`
  all get `-B`, and the page says 2 of 2 pairs where 2 of 4 are tried. The preview lists only `-B`.
- **In a plan with both 3.1 and 3.10, a shortened 3.10 isn't flagged.** With jobs (Linux, 3.10) at 20
  and (Linux, 3.1) at 50, an update from `Linux,3.1,21` and `Linux,3.1,51` leaves the first at 20, and
  gives the second 36.
