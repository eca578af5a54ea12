# Reviews

## 2027-01-09, at 713dc5c
Three bugs, all in the estimate or the search. Unless a case says otherwise, it was run on the built
program with `--dates modified`, one file for each change, and the folders' own dates set a year back.

### 1. One short import makes a quiet branch busy, if the survey runs in working hours
- **Input.** On the simulated machine, by ctime. `archive` gets a file each hour from 09:30 to 16:30 on
  14, 16, 21 and 23 April. One import then adds a file each hour from 27 April 09:30 to 1 May 16:30.
  `news` gets a file each day from 13 April. Run `site --limit 1 --reserve 0` on 4 May at 12:30.
- **Right answer.** `archive` isn't busy, and `news` keeps the watch. `archive` changed on four days
  and in one import of under five, so on nine dates in all. SPEC.md says that one import never makes a
  quiet branch busy, and NOTES.md that busy takes 14 days and that an import may last eight.
- **What it did.** `archive` is `busy`, with 2.6 changes a day, and takes the watch from `news`. At
  20:30 that day, its row is `occasional`, with 0.4, and `news` is watched. The built program does the
  same with such mtimes.
- **With no import,** a branch that changed in this hour and the next on seven scattered days is
  `busy`, and on four is `occasional`.

### 2. Changes in `background` folders alter the delay, and cost the folder above them its watch
- **Input.** `proj` changed once on each of 13 days (0, 2 … 24 days ago), and `other` on five (1, 3 … 9
  days ago). `proj/build`, `proj/dist` and `proj/cache` each have a `background` rule. Run with
  `--limit 1 --reserve 0`, first with those three empty, and then with a change in each whenever `proj`
  had one, as a build would leave.
- **Right answer.** The same plan and delay both times. README.md says that a `background` folder's
  changes are left out of the expected delay, and that a row is judged "by its own folders alone,
  without the rows below it".
- **What it did.** First `proj` is watched, with 0.5 changes a day, and the delay is 8.6 s. Then `proj`
  falls to 0.1 a day and is rescanned, the watch goes to `other` (0.2), and the delay is 12.3 s. By
  their own changes, that plan's delay is about 22 s.

### 3. Raising the limit gives a plan four times as slow, where the report promised no loss
- **Input.** `a` changed in one hour of each of the 28 days, and has 2 empty subfolders. `b` changed in
  four hours of each, and has 18. Run with `--reserve 0 --min-interval 15m`, at `--limit 1` and then at
  `--limit 2`.
- **Right answer.** At most 1.5 min at limit 2, as the first report says under `Raised limit`. NOTES.md
  says that a higher limit is never shown as giving a longer delay, and excepts only OVER plans.
- **What it did.** 1.5 min at limit 1 and 6 min at limit 2, in 30 runs of 30, and neither is OVER.
  Without `--min-interval` it's 6.2 s and 24 s. README.md admits that the search is a heuristic, but
  didn't say that an administrator who raises the limit may not get the plan behind the row.

### For the owner to decide
Each of these was tried. They may be deliberate, but could hurt a user, and give no warning.
- **Repeated surveys of one tree can give very different plans.** At `15m`, with scan time to spare, one
  tree of 42 folders got 22 s in 24 runs, 1.1 min in 2 and 2.1 min in 4.
- **Some imports count as busy,** as NOTES.md says: one that lasts 14 days, and a folder that's moved in
  before the first survey. The first survey with `--history` saves those dates, so the next is busy too.
- **Renaming a busy branch makes it quiet** at once, with `--history`.
- **A second `--rules` replaces the first,** so the first file's `watch` rules aren't kept.
- **Only listed kinds of mount count as remote.** On a simulated mount table, the network file systems
  `pvfs2`, `panfs` and `wekafs` passed for local ones, where a watch may miss changes.
- **Damage inside a history mostly goes unnoticed.** Of 176 files with one bit flipped, 142 were
  accepted. Every file that was cut short was refused, apart from the empty one.
- **With `background .`** the report says "0 s until a change is noticed", though all rescans are daily.

NOTES.md's open question still stands. `within 20m` with `--min-interval 20m` and no watches is refused,
with a clear message.

### What else was tried, with no bug found
- 20,000 random real trees, with rules, limits, `--parts`, `--scan-load` and `--min-interval`, against a
  separate model of the cover, the counts, the watches, the rules and the refusals' `--limit`.
- Names with bad UTF-8, direction marks and odd spaces, printed and read back as rules. 150 levels of
  255-byte names, extreme dates, folders that can't be listed or entered, and a tree being removed.
- A history through a link, as a pipe or a folder, of another tree, with four surveys at once, and with
  a survey killed. Rules from a pipe, the plan piped in as rules, a full output, and odd forms of TIME.
- A million folders (5 s, 260 MB), and 100,000 with `--parts 500` (10 s), 1,000 `within` rules (3 s) or
  50,000 `background` rules (1 s).

No real remote mount was tried.

## 2027-01-09, at 2382aa3
A second review of the same code, which looked where the first didn't. Two more bugs. The first
review's three are still open.

### 1. One read error elsewhere lets a moved-in folder count as busy, despite weekly surveys
- **Input.** On the simulated machine, by ctime. `site/news` gets a file each day. `staging/batch`,
  outside the tree, gets one in each of eight hours of days 0 to 28, and is then moved into
  `site/archive`, which is otherwise idle. Run `site --history seen --limit 1 --reserve 0` on days 0, 7,
  14 … 42, after that day's work and the move. On day 21 alone, one call fails (`failing_calls`) on the
  unrelated folder `site/a-broken`, so that survey exits with 1.
- **Right answer.** `archive/batch` isn't busy, and `news` keeps the watch, as happens without the
  error. SPEC.md says that one import never makes a quiet branch busy, and README.md that it's enough
  to "survey at least weekly with `--history`". NOTES.md's rule 3 excepts only a move with no history
  from the last week, and the survey of day 21 read all of `archive` and was saved. Another line of
  NOTES.md goes by "the last complete survey", but that's no exception that an administrator is told of.
- **What it did.** On day 28, `archive/batch` is `busy`, with 4.3 changes a day, and takes the watch from
  `news`. The exit code is 0, with no warning. It's still busy and watched on days 35 and 42, though
  nothing in it has changed since the move.
- **Daily surveys don't help** if the error lasts, as a dead mount's would. With it on days 14 to 28,
  `archive/batch` is `busy` at 4.6 a day, and is still busy after 14 clean surveys. Without it, its row is
  `quiet`.

### 2. A very deep branch takes minutes to survey, and that time goes into the plan
- **Input.** A chain of 60,000 empty folders, `m/m/m/…`, on ext4, with `--limit 8192`, on the built
  program. A runaway script can leave one, and any user of a share can make one.
- **Right answer.** A few seconds. `du` reads that tree in 0.45 s, and README.md gives about 20 seconds
  for a million folders.
- **What it did.** It took 167 s. It reported that as the scan time ("A full scan takes 2.8 min"), and so
  planned a delay of 12.6 min. The time grows with the square of the depth: 0.2 s for 2,000 levels, and
  5.5 s for 10,000. So this is the lesser bug, since few trees are so deep.

### For the owner to decide
Each of these was tried. They follow from README.md or NOTES.md, but could hurt a user, and give no
warning. Dates on the built program were mtimes, as in the first review.
- **After a two-week holiday, the liveliest branch can lose all its watches.** Fifty folders in `teams`
  changed in eight hours of each of ten working days, and `logs` (51 folders) once a day. At `--limit 51
  --reserve 0 --parts 2 --min-interval 1h`, the 4,000 changes of `teams` count for 0.4 a day, and `logs`
  is watched. The delay is given as 8.1 min, though 99% of the changes wait 30. With four more working
  days, `teams` counts for 200 a day.
- **One survey with the clock a month ahead empties the history.** In a test of the history's merge, all
  20 saved days were gone once the clock was put right. Rule 6 says that a survey never spoils them.
- **A file whose date is ahead of this machine's clock counts for nothing.** With a date 66 minutes
  ahead, its folder was rescanned, and the watch went to one that last changed three weeks ago. So if a
  file server's clock is an hour fast, a file that's rewritten all the time would never be seen to change.
- **A pause counts as scan time.** Stopping a survey of 100,000 folders for 8 s took its full scan from
  0.9 s to 9 s. With `within 1m .`, no watches and `--scan-load 2`, a plan that fitted became OVER.

### What else was tried, with no bug found
- 24 awkward names, each nested 100 deep so as to cross the walk's stages, with a rule 60 levels down.
- Tops and histories named with `*`, `~`, `$`, a dash, bad UTF-8, 255 bytes or `link/..`, with the
  options in other orders, and with odd numbers.
- A history under `flock`, behind a dangling link, with its own owner and mode, and too large to write.
  The top, the history, its folder and the rules replaced or removed during a survey.
- Too few open files for a deep tree, which is reported, with exit code 1.
- A million folders in one, with a history (6 s, 260 MB). A thousand rules on 20,000 and 100,000
  folders, in several shapes (5 to 10 s), and with `--parts 200` (25 s).

No real remote mount was tried, and nothing was run as a user other than root.
