# watch-budget

A search indexer needs one inotify watch for each folder that it follows live, and the kernel limits
how many it may have. When there are more folders than watches, this Linux program surveys the tree,
and says which branches to watch and how often to rescan the rest. It only advises: it sets no watch,
and writes nothing but its history file.

## An example
Build the program, from the top of this project:

    stet release -o out/watch-budget

Then run these commands in bash. They make a small tree in which `news` changed on each of the last
28 days and `teams` on every fourth, and ask for a plan with 20 watches.

    mkdir -p tmp/intranet/{archive/{1..500},news/{1..9},teams/{1..59}}
    for day in {0..27}; do touch -d "$day days ago" tmp/intranet/news/$day.txt; done
    for day in {0..27..4}; do touch -d "$day days ago" tmp/intranet/teams/$day.txt; done
    touch -d "1 year ago" tmp/intranet{,/*/,/*/*/}
    out/watch-budget tmp/intranet --limit 20 --parts 2 --min-interval 15m --dates modified

The last one prints this plan, though your scan times will differ:

    Surveyed 572 folders in tmp/intranet. A full scan takes 2.9 ms.

    Action               Folders    Scan  Changes/day  Pace        Branch
    rescan every 15 min      562  2.8 ms          0.3  occasional  .
    watch                     10  0.1 ms            1  busy        news
    Each folder belongs to the nearest listed branch at or above it.

    Watches: 10 of 20, with 2 set aside for growth.
    Rescans: 265 ms a day, within the 1.2 h allowed.
    Expected delay: 1.7 min until a change is noticed.

    Raised limit  Expected delay     Gain
              40         1.7 min      0 s
              80          10.9 s  1.5 min
             636             0 s  1.7 min

Each row is one *part* of the tree: a branch, less the listed branches below it. Here `.`, which is
the top, stands for everything but `news`.
- `Action` says whether the indexer should watch the row's folders, or how often to rescan them.
- `Folders` counts them. In a watched row, each takes one watch.
- `Scan` is how long they took to list, and so what one rescan costs.
- `Changes/day` estimates how often they change, and `Pace` says on how many days they did, as
  "How it estimates" explains.

The lines below the rows say what the plan costs and what it gives.
- `Watches` gives the number that the plan uses, the limit, and the room that's left for growth.
- `Rescans` gives the time that all rescans take in a day. It says `OVER` in place of `within` if
  that's more than `--scan-load` allows.
- `Expected delay` is how long a change waits to be noticed, on average.
- Each `Raised limit` comes with the delay that it would give, and `Gain` is how much shorter that
  is. Here 40 watches gain nothing, 80 are enough for `teams` too, and 636 cover the whole tree.

With the same dates and timings, a survey at a listed limit is no slower than its row, unless that
row says OVER. Nothing is promised for a limit that isn't listed, which may even give a slower plan.

## Surveying your own tree
Run the program as the indexer's user, and ideally once a day with a history:

    out/watch-budget /usr/share --history tmp/share.history

The example needs `--dates modified` only because `touch` can't set a ctime. These are the options:

| Option | Default | Meaning |
|-|-|-|
| `--limit N` | the kernel's | This is the limit on watches (`fs.inotify.max_user_watches`). |
| `--reserve N\|N%` | `10%` | This much of the limit is set aside as room for growth. |
| `--scan-load N%` | `5%` | Rescans may take this share of the time. |
| `--min-interval TIME` | `1m` | No row is rescanned more often than this, in the plan or in those for the raised limits. The time is in whole minutes or hours, from `1m` to `24h`. The usual intervals are 1, 2, 5, 15 or 30 minutes, or 1, 2, 6, 12 or 24 hours, so `20m` permits 30 minutes and longer. Scan time that can't be used is left unspent. |
| `--parts N` | `20` | The plan has at most this many rows, besides those that rules begin below the top. Thousands take minutes to plan. |
| `--rules FILE` | none | This file says which branches matter, as "Rules" explains. |
| `--history PATH` | none | This file remembers what each survey saw. A file's date only shows its last change, so it takes daily surveys to find the files that are rewritten all the time. Each kind of `--dates` has its own record there. Keep it outside the tree, or saving it counts as a change. |
| `--watch-remote` | off | This allows watches on network and FUSE mounts, where they miss other machines' changes. |
| `--dates NAME` | `changed` | The survey goes by ctime with `changed`, and by mtime with `modified`. Use `modified` if a restore or a backup tool has reset the ctimes. An import that brings its old dates along then looks like past work. |
| `-h`, `--help` | | This lists the options. |

A second `--rules` or `--history` is refused before the survey. Any other option keeps its last value.

The program exits with 0 for a plan, with 1 for a plan from a survey that errors left incomplete or
with a rule that had no effect, and with 2 if there's no plan. Folders that the user may not read are
reported, and aren't an error.

A hundred thousand folders whose listings are cached take about 3 seconds, and a million take about
20 seconds and 320 MB. A thousand `within` or `auto` rules add about ten seconds to that, and ten
thousand add minutes.

## Rules
The file that `--rules` names has one rule on each line:

    # What matters here
    watch news
    within 20m teams/legal
    background builds
    auto builds/releases

| Rule | What a folder gets |
|-|-|
| `watch` | It's watched. |
| `within TIME` | It's watched, or rescanned at a usual interval that's no longer. The time is in whole minutes or hours, from `1m` to `24h`. |
| `background` | It takes no watch, and is rescanned daily. Its changes alter no other row, no watch and no delay. Its rescans still count toward `--scan-load`. |
| `auto` | The survey decides, as where there's no rule. |

The rest of the line is a path as the plan prints it: `.` for the top, inner spaces, `\xNN` escapes,
and no wildcards or final `/`. White space at a line's ends, blank lines and lines that begin with
`#` are ignored. Each folder follows the nearest rule at or above it, whatever the order of the
lines.

Each rule's branch begins a row, and a column `Rule` gives the word that each row follows. The
survey may divide `within` and `auto` branches further. Rules outrank `--scan-load`, so a plan may
be OVER, with each row rescanned as rarely as its rule permits. But it never is if the `watch` and
`within` folders can all be watched, and daily rescans of the others then fit.

`--min-interval` can leave a `within` rule no usual interval, as `1h` does for `within 20m`. So does
`20m`, since no interval lies between 15 and 30 minutes. Only a watch can keep that rule, so its
folders are watched.

- A file that can't be read, a malformed line or a second rule for one path is refused before the
  survey, with the history untouched.
- A `watch` rule that reaches a remote folder without `--watch-remote` is refused after the survey,
  and so are `watch` rules that need more than the limit less the reserve. The message names the
  folder, or the lowest `--limit` that would do. The history is saved as usual.
- A `within` rule with no interval left is refused in the same ways, and its folders are counted with
  the `watch` rules'. The message then names `--min-interval` too.
- A rule whose path is no readable folder, such as a misspelling or a link, has no effect. The plan
  is printed, standard error gives the rule's line, and the exit code is 1.

## How it estimates
A *day* is a calendar date in the machine's time zone, or in `TZ` if that's set, so work across
midnight counts as two days. An unknown zone is refused before the survey, with exit code 2. A survey
judges by today and the 27 dates before it.

A *change* is an hour of those 28 days in which a folder or a file in it changed. A branch is
*quiet* if it changed on at most 4 of those days, *busy* if on at least 14, and otherwise
*occasional*. One day counts for at most twice a busy branch's median day, and for at most one
change in any other branch, however many folders an import touched. A busy branch is left out when
the one above it is judged, so an import can't hide behind a busy neighbor. Each row of the plan is
then judged by its own folders alone, without the rows below it. The expected delay is the average
over all changes outside `background` rows: nothing in a watched part, and half the interval in a
rescanned one.

A folder that's moved into the tree keeps its files' dates, which can look like weeks of work. To
have it count as an import, survey at least weekly with `--history`. An error elsewhere in the tree
makes no difference. Work in a branch that an error hid counts once that branch can be read, so a
folder that's moved into that branch before then can look busy.

## Known limits
- Timings vary, so surveys of one tree can give very different plans, and can miss a raised limit's
  promise. In 200 surveys of one small real tree at `--limit 4`, the delay was 2.6 s in 171 and 1.5 min
  in 29. If a survey is paused, the pause counts as scan time.
- After a two-week holiday, a lively branch may count for only one change on each day that it changed.
- An import that lasts days and reaches several quiet branches can take a busy branch's watches. None
  of them counts as busy, but each gets a change a day.
- A date that's ahead of this machine's clock counts for nothing, and a survey with the clock a month
  ahead empties the history.
- Damage inside a history can go unnoticed.
- Only the kinds of mount that are listed in src/kernel.stet count as remote.
- The time that a survey takes grows with the square of the tree's depth.
- With the rule `background .`, the delay is given as 0 s, though all rescans are daily.

## What's proved
The proofs start from the folders, dates and times that the survey and the history gave, the options
as they were read, and the rules as they were matched to folders. They hold of the plan before it's
put into words.
- Each folder is in exactly one row, whose count and scan time are those of its own folders. There
  are no more rows than `--parts` allows.
- The watched folders never number more than the limit less the room for growth. None of them was
  found to be remote, unless `--watch-remote` was given.
- Every folder gets what its nearest rule asks, and no row is rescanned more often than
  `--min-interval`. Rules that need watches are refused exactly when their folders are too many or
  one is remote, and a limit that the refusal suggests is the lowest that would do.
- The rescans fit in the time allowed, or else the plan says OVER and none could be any rarer.
- A row isn't busy if its folders changed on at most four days, apart from one import on up to nine
  dates in a row. Nor does it then count for more changes than a busy row. Old dates that came with
  the import count as days of work, if they were believed.
- No raised limit shows a longer delay than the one before it. Each delay is that of a plan that
  covers every folder, and keeps the rules and `--min-interval`. With the same folders, dates, timings
  and other options, the plan at a listed limit is no slower than its row, unless that says OVER.
- Merging a survey into the history, in memory, loses no saved change that's less than 29 days old,
  and no saved mtime reaches a survey by ctime. NOTES.md has a caution about older histories.
- Only the history's code writes to the disk.

## What's only tested
- The survey is only tested: finding the folders, timing them, placing their dates in the time zone,
  recognizing remote mounts, reading the kernel's limit, and handing all that to the planner.
- So are reading the options and the rules, matching the rules to folders, and the wording of the
  report and the refusals. Whole printed plans are checked against plain models and on real trees.
- So is the history's file, with its old versions, under crashes, power cuts and two surveys at once.
  That a survey gets its earlier changes from it, adds its own and ignores a moved-in folder's old
  ctimes is only tested too.
- So are the numbers in `Changes/day`, beyond the bound above, the formula for the delay, and that
  changes in `background` folders alter nothing else.
- So is which raised limits are listed, and that each one's plan fits that limit and is marked OVER
  when it should be.
- The search is a heuristic, so the plan may not be the best. It comes within 1% of the best on at
  least 150 of 200 small random trees, and within 50% on at least 180. The worst that was seen, on a tree
  with rules, had 216 times the best delay.

Errors, moved folders and remote mounts have only been tried on a simulated machine. The limits in
package.stet are enforced as the program runs: it can write only the history, and read only that, the
tree, the rules, the time zones and three files in /proc.

## Working on it
`stet prove --thorough` proves the claims, and `stet test --thorough --scripts` runs the tests. Start
reading at `run` in src/main.stet, which takes each step in order. Most modules have their tests beside
them. Those in src/scenes run the whole program on a simulated machine, and the scripts in test/ run it
on real trees. NOTES.md has the rules that must always hold, and the finer ones that this page leaves
out.
