# Reviews

## 2027-01-09, at 713dc5c
Three bugs, all in the estimate or the search. Unless a case says otherwise, it was run on the built
program with `--dates modified`, one file for each change, and the folders' own dates set a year back.

### 1. One short import makes a quiet branch busy, if the survey runs in working hours
- **Input.** On the simulated machine, by ctime. `archive` gets a file each hour from 09:30 to 16:30 on
  14, 16, 21 and 23 April. One import then adds a file each hour from 27 April 09:30 to 1 May 16:30.
  `news` gets a file each day from 13 April. Run `site --limit 1 --reserve 0` on 4 May at 12:30.
- **Right answer.** `archive` isn't busy, and `news` keeps the watch. `archive` changed on four days
  and in one import of under five, so on nine dates in all. SPEC.md says that one import never makes a
  quiet branch busy, and NOTES.md that busy takes 14 days and that an import may last eight.
- **What it did.** `archive` is `busy`, with 2.6 changes a day, and takes the watch from `news`. At
  20:30 that day, its row is `occasional`, with 0.4, and `news` is watched. The built program does the
  same with such mtimes.
- **With no import,** a branch that changed in this hour and the next on seven scattered days is
  `busy`, and on four is `occasional`.

### 2. Changes in `background` folders alter the delay, and cost the folder above them its watch
- **Input.** `proj` changed once on each of 13 days (0, 2 … 24 days ago), and `other` on five (1, 3 … 9
  days ago). `proj/build`, `proj/dist` and `proj/cache` each have a `background` rule. Run with
  `--limit 1 --reserve 0`, first with those three empty, and then with a change in each whenever `proj`
  had one, as a build would leave.
- **Right answer.** The same plan and delay both times. README.md says that a `background` folder's
  changes are left out of the expected delay, and that a row is judged "by its own folders alone,
  without the rows below it".
- **What it did.** First `proj` is watched, with 0.5 changes a day, and the delay is 8.6 s. Then `proj`
  falls to 0.1 a day and is rescanned, the watch goes to `other` (0.2), and the delay is 12.3 s. By
  their own changes, that plan's delay is about 22 s.

### 3. Raising the limit gives a plan four times as slow, where the report promised no loss
- **Input.** `a` changed in one hour of each of the 28 days, and has 2 empty subfolders. `b` changed in
  four hours of each, and has 18. Run with `--reserve 0 --min-interval 15m`, at `--limit 1` and then at
  `--limit 2`.
- **Right answer.** At most 1.5 min at limit 2, as the first report says under `Raised limit`. NOTES.md
  says that a higher limit is never shown as giving a longer delay, and excepts only OVER plans.
- **What it did.** 1.5 min at limit 1 and 6 min at limit 2, in 30 runs of 30, and neither is OVER.
  Without `--min-interval` it's 6.2 s and 24 s. README.md admits that the search is a heuristic, but
  didn't say that an administrator who raises the limit may not get the plan behind the row.

### For the owner to decide
Each of these was tried. They may be deliberate, but could hurt a user, and give no warning.
- **Repeated surveys of one tree can give very different plans.** At `15m`, with scan time to spare, one
  tree of 42 folders got 22 s in 24 runs, 1.1 min in 2 and 2.1 min in 4.
- **Some imports count as busy,** as NOTES.md says: one that lasts 14 days, and a folder that's moved in
  before the first survey. The first survey with `--history` saves those dates, so the next is busy too.
- **Renaming a busy branch makes it quiet** at once, with `--history`.
- **A second `--rules` replaces the first,** so the first file's `watch` rules aren't kept.
- **Only listed kinds of mount count as remote.** On a simulated mount table, the network file systems
  `pvfs2`, `panfs` and `wekafs` passed for local ones, where a watch may miss changes.
- **Damage inside a history mostly goes unnoticed.** Of 176 files with one bit flipped, 142 were
  accepted. Every file that was cut short was refused, apart from the empty one.
- **With `background .`** the report says "0 s until a change is noticed", though all rescans are daily.

NOTES.md's open question still stands. `within 20m` with `--min-interval 20m` and no watches is refused,
with a clear message.

### What else was tried, with no bug found
- 20,000 random real trees, with rules, limits, `--parts`, `--scan-load` and `--min-interval`, against a
  separate model of the cover, the counts, the watches, the rules and the refusals' `--limit`.
- Names with bad UTF-8, direction marks and odd spaces, printed and read back as rules. 150 levels of
  255-byte names, extreme dates, folders that can't be listed or entered, and a tree being removed.
- A history through a link, as a pipe or a folder, of another tree, with four surveys at once, and with
  a survey killed. Rules from a pipe, the plan piped in as rules, a full output, and odd forms of TIME.
- A million folders (5 s, 260 MB), and 100,000 with `--parts 500` (10 s), 1,000 `within` rules (3 s) or
  50,000 `background` rules (1 s).

No real remote mount was tried.
