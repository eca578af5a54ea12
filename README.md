# watch-budget

A search indexer needs one inotify watch for each folder that it follows live. When there are more
folders than watches, this Linux program surveys the tree, and says which branches to watch and how
often to rescan the rest. It only advises: it sets no watch, and writes nothing but its history file.

    stet release -o out/watch-budget
    out/watch-budget /usr/share
    out/watch-budget /usr/share --limit 500 --reserve 20% --history share.history

Run it as the indexer's user. A plan looks like this:

    Surveyed 88,645 folders in intranet. A full scan takes 2.3 s.

    Action               Folders      Scan  Changes/day  Pace   Branch
    rescan every 5 min     9,183  202.6 ms         35.8  busy   .
    rescan every 6 h      61,201     1.5 s         <0.1  quiet  archive
    watch                    919   42.4 ms         92.2  busy   news
    rescan every 30 min   12,241  378.1 ms          4.4  busy   teams/legal
    watch                  5,101  152.9 ms         79.5  busy   teams/sales
    Each folder belongs to the nearest listed branch at or above it.

    Watches: 6,020 of 8,192, with 820 set aside for growth.
    Rescans: 1.4 min a day, within the 1.4 min allowed.
    Expected delay: 45.1 s until a change is noticed.

    Raised limit  Expected delay    Gain
          16,384          45.1 s     0 s
          32,768        104.8 ms    45 s
          98,495             0 s  45.1 s

| Option | Default | Meaning |
|-|-|-|
| `--limit N` | the kernel's | The limit on watches (`fs.inotify.max_user_watches`). |
| `--reserve N` or `N%` | 10% | Room for growth, which is set aside from the limit. |
| `--scan-load N%` | 5% | The share of the time that rescans may take. |
| `--min-interval TIME` | `1m` | No row is rescanned more often than this, in the plan or in those for the raised limits. The time is in whole minutes or hours, from `1m` to `24h`. The usual intervals are 1, 2, 5, 15 or 30 minutes, or 1, 2, 6, 12 or 24 hours, so `20m` permits 30 minutes and longer. Scan time that can't be used is left unspent. |
| `--parts N` | 20 | The most parts in the plan, besides those that rules begin below the top. Thousands take minutes to plan. |
| `--rules FILE` | none | Says what matters, as below. |
| `--history FILE` | none | Remembers what each survey saw. A file's date only shows its last change, so survey daily with this to find the files that are rewritten all the time. Each kind of `--dates` has its own record there. Keep it outside the tree, or saving it counts as a change. |
| `--dates modified` | `changed` | Goes by mtime and not ctime. Use it if a restore or a backup tool has reset the ctimes. An import that brings its old dates along then looks like past work. |
| `--watch-remote` | off | Allows watches on network and FUSE mounts, where they miss other machines' changes. |

A second `--rules` or `--history` is refused before the survey. Any other option keeps its last value.

It exits with 0 for a plan, with 1 for a plan from a survey that errors left incomplete or with a
rule that had no effect, and with 2 if there's no plan. Folders that the user may not read are
reported, and aren't an error. A million folders in memory take about 20 seconds and 320 MB. A
thousand `within` or `auto` rules add about ten seconds to that, and ten thousand add minutes.

With the same dates and timings, a survey at a raised limit that's listed is no slower than its row,
unless that says OVER. Nothing is promised for a limit that isn't listed, which may even give a slower
plan. To keep that promise, a survey also plans for half its limit, a quarter and so on, for as long
as those are whole numbers. With a power of two as the limit, 100,000 folders take about 3 seconds.

## Rules
The file that `--rules` names has one rule on each line:

    # What matters here
    watch news
    within 20m teams/legal
    background builds
    auto builds/releases

| Rule | What a folder gets |
|-|-|
| `watch` | It's watched. |
| `within TIME` | It's watched, or rescanned at a usual interval that's no longer. The time is in whole minutes or hours, from `1m` to `24h`. |
| `background` | It takes no watch, and is rescanned daily. Its changes alter no other row, no watch and no delay. Its rescans still count toward `--scan-load`. |
| `auto` | The survey decides, as where there's no rule. |

The rest of the line is a path as the plan prints it: `.` for the top, inner spaces, `\xNN` escapes,
and no wildcards or final `/`. White space at a line's ends, blank lines and lines that begin with
`#` are ignored. Each folder follows the nearest rule at or above it, whatever the order of the
lines.

Each rule's branch begins a row, and a column `Rule` gives the word that each row follows. The
survey may divide `within` and `auto` branches further. Rules outrank `--scan-load`, so a plan may
be OVER, with each row rescanned as rarely as its rule permits. But it never is if the `watch` and
`within` folders can all be watched, and daily rescans of the others then fit.

`--min-interval` can leave a `within` rule no usual interval, as `1h` does for `within 20m`. So does
`20m`, since no interval lies between 15 and 30 minutes. Only a watch can keep that rule, so its
folders are watched.

- A file that can't be read, a malformed line or a second rule for one path is refused before the
  survey, with the history untouched.
- A `watch` rule that reaches a remote folder without `--watch-remote` is refused after the survey,
  and so are `watch` rules that need more than the limit less the reserve. The message names the
  folder, or the lowest `--limit` that would do. The history is saved as usual.
- A `within` rule with no interval left is refused in the same ways, and its folders are counted with
  the `watch` rules'. The message then names `--min-interval` too.
- A rule whose path is no readable folder, such as a misspelling or a link, has no effect. The plan
  is printed, standard error gives the rule's line, and the exit code is 1.

## How it estimates
A *day* is a calendar date in the machine's time zone, or in `TZ` if that's set, so work across
midnight counts as two days. An unknown zone is refused before the survey, with exit code 2. A survey
judges by today and the 27 dates before it.

A *change* is an hour of those 28 days in which a folder or a file in it changed. A branch is
*quiet* if it changed on at most 4 of those days, *busy* if on at least 14, and otherwise
*occasional*. One day counts for at most twice a busy branch's median day, and for at most one
change in any other branch, however many folders an import touched. A busy branch is left out when
the one above it is judged, so an import can't hide behind a busy neighbor. Each row of the plan is
then judged by its own folders alone, without the rows below it. The expected delay is the average
over all changes outside `background` rows: nothing in a watched part, and half the interval in a
rescanned one.

A folder that's moved into the tree keeps its files' dates, which can look like weeks of work. To
have it count as an import, survey at least weekly with `--history`. An error elsewhere in the tree
makes no difference. Work in a branch that an error hid counts once that branch can be read, so a
folder that's moved into that branch before then can look busy.

## Known limits
- Timings vary, so surveys of one tree can give very different plans, and can miss a raised limit's
  promise. In 200 surveys of one small real tree at `--limit 4`, the delay was 2.6 s in 171 and 1.5 min
  in 29. If a survey is paused, the pause counts as scan time.
- After a two-week holiday, a lively branch may count for only one change on each day that it changed.
- An import that lasts days and reaches several quiet branches can take a busy branch's watches. None
  of them counts as busy, but each gets a change a day.
- A date that's ahead of this machine's clock counts for nothing, and a survey with the clock a month
  ahead empties the history.
- Damage inside a history can go unnoticed.
- Only the kinds of mount that are listed in src/kernel.stet count as remote.
- The time that a survey takes grows with the square of the tree's depth.
- With the rule `background .`, the delay is given as 0 s, though all rescans are daily.

## What's proved
The proofs start from the folders, dates and times that the survey and the history gave, and from
the rules as they were matched to folders. They hold of the plan that's handed to the report, for
the options that were read.
- Each folder belongs to exactly one part: that of the nearest listed branch.
- A part's count of folders and its scan time are those of its own folders.
- Every folder gets what its nearest rule asks. Each rule begins a part, and no other part begins in
  a `watch` or `background` branch.
- No part is rescanned more often than `--min-interval`.
- The plan has no more parts than `--parts`, plus one for each rule below the top.
- The folders in watched parts never number more than the limit less the room for growth.
- No folder that's marked as remote is watched. The step that clears the marks runs only with
  `--watch-remote`.
- The rescans fit in the time allowed, or else the verdict is OVER and each is as rare as its rule
  permits, which is daily unless it's `within`. They do fit if the `watch` and `within` folders can
  all be watched, and daily rescans of the others then fit.
- Rules that need watches are refused exactly when their folders are too many, or one is remote. If
  the refusal suggests a limit, that's the lowest that would do.
- A part's pace comes from the days on which its own folders changed. If those are at most four,
  apart from one import on up to nine dates in a row, it isn't busy. Eight times 24 hours touch no
  more than nine dates, unless the clocks are put forward. Old dates that came with an import, if
  they were believed, count as days of work.
- A busy part counts for at least 14 changes in the 28 days, and any other for at most 14. It isn't
  proved that the count depends only on the part's own folders, and others can lower it.
- The expected delay is worked out from the plan that's printed.
- Within one report, no raised limit has a longer delay than the plan's, or than the row before it.
- With the same folders, dates, timings and other options, the plan at a listed limit is no slower
  than that limit's row, unless the row says OVER. That twice and four times the limit get their rows
  is only tested.
- Each raised limit's delay is that of a plan that covers every folder, keeps the rules and rescans
  no part more often than `--min-interval`. That this plan fits the raised limit is only tested.
- A row's cells say `watch` just if its part is watched, and give that part's count of folders, its
  changes a day, its pace, its rule and the path of its branch.

Of the history, and of files:
- Merging a survey into the history, in memory, drops no saved change that's less than 29 days old. A
  survey by mtime adds nothing to the record of ctimes, and the record of mtimes has no effect on a
  survey by ctime. NOTES.md has a caution about files from before the two were kept apart.
- Only the history's code writes to the disk, and the history is checked before the survey starts.
- A malformed rules file or an unknown zone is refused before the history is touched. Rules that
  can't get their watches are refused only after the survey has been merged into it.

## What's only tested
- Finding every readable folder, timing it, reading its dates, recognizing remote mounts, and reading
  the kernel's limit. Handing all that to the planner unchanged.
- Finding when each date begins in the time zone, and the hour and second of each file's date.
- Reading the rules, matching their paths to folders, and naming the lines that are bad or have no
  effect. Which folder a refusal names. Reading the time in `--min-interval`. Refusing a second
  `--rules` or `--history`.
- Sharing a branch's capped changes among its folders. Those shares guide the search, and set a row's
  changes within the bounds above. It's tested that an import into one quiet branch doesn't take a
  busy one's watches, and adds little to a row that was already busy.
- That dates and new folders in a `background` row alter no other row, no watch and no delay, the
  raised limits' included, if the row takes as long to scan.
- That a survey gets its folders' earlier changes from the history, adds its own, and ignores the old
  ctimes of a folder that was moved in, whatever errors it met elsewhere. Reading and saving the
  file, old versions included, also under crashes, power cuts and two surveys at once.
- The formula for the expected delay, with `background` left out, and turning `--scan-load` into a
  time. Which raised limits are shown, and that the plan behind each is for that limit or a lower
  one, with OVER if that plan's rescans don't fit.
- Rounding numbers, wording intervals and times, escaping paths, and putting the cells and the other
  lines together. Whole printed plans are checked against a plain model on generated trees, and
  against large real ones.
- That the plan is a good one. The search is a heuristic. Of 200 small random trees it comes within
  1% of the best division on at least 150, and within 50% on at least 180. On the rest its delay can
  be many times the best: 81 times, in the worst of 1,500 others. With rules, it's within 1% on at
  least 170 of 200 and within 50% on at least 190, and the worst of 600 was 216 times the best. With
  `--min-interval`, it's within 1% on at least 160 of 200 and within 50% on at least 185.

The limits in package.stet are enforced as it runs: it can write only the history, and read only
that, the tree, the rules, the time zones and three files in /proc.
