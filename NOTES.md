# Notes

## Open questions about the spec
- **When does an import stop being one import?** Dates can't tell a month-long import from daily
  work. Here a branch is *busy* once it has changed on 14 of the last 28 days, and *quiet* if on 4
  or fewer, so an import may last 8 days. The price is that a new, lively branch counts for one
  change a day during its first two weeks.
- **Is a folder that's moved an import, or the same work under a new name?** It keeps its files'
  ctimes either way. With a history it counts as an import, so a busy branch that's renamed takes two
  weeks to be busy again. With no history, or none from the last week, a survey can't see the move,
  and an archive that's given a lately busy folder can count as busy. That breaks rule 3. The only
  cure is to call nothing busy until a history shows it.
- **May an import take a busy branch's watches?** It can, if it lasts days and reaches several quiet
  branches in a lively tree. None counts as busy, but each gets a change a day, so five that an import
  touched for eight days outweigh one that changes daily. Counting less for a branch that isn't busy
  would stop that, and would slow the notice of real occasional work.
- **May `--dates modified` be offered at all?** By mtimes, an import that brings weeks of old dates
  looks just like weeks of work, so a survey that's asked to believe them can break rule 3. It's
  kept for trees whose ctimes have been reset. What it sees never reaches a survey by ctime.
- **Which kind of date is in an older history?** Until January 2027 the file didn't say, so its
  entries count as ctimes, the default. If `--dates modified` wrote to such a file, delete it, or its
  mtimes can make an import look busy for up to 28 days.
- **Whose watches count against the limit?** The kernel's limit is shared by all of a user's
  programs. The survey can't tell the indexer's present watches from the others, so it subtracts
  none. The administrator allows for them with `--limit` or `--reserve`.
- **How much rescanning is acceptable?** The spec gives no cost for it, and with none every interval
  would be the shortest. Rescans get 5% of the time, unless `--scan-load` says otherwise.
- **Should the allowance come before the delay?** The search wants the shortest delay, and may print
  a plan that's OVER where a much slower one fits, by watching a busy folder and not a slow archive.
  The alternative is to choose a plan that fits whenever one is found.
- **Should a history inside the tree be refused, or its changes ignored?** Saving it is a change like
  any other, so two weeks of daily surveys make its folder busy. It's allowed, and README.md warns.

## Rules that must always hold
1. Every readable folder is covered by exactly one part of the plan.
2. Watches never exceed the limit after the requested room for growth is set aside.
3. One bulk import never makes a quiet branch count as constantly busy.
4. The rescans fit in the time that I allowed them, or the plan tells me that they don't.
5. A higher limit is never shown as giving a longer delay.
6. A survey changes nothing but its history file, and never spoils what earlier surveys saved there.

## Other rules
- Links below the top aren't followed. Mounts are entered, and a folder that's mounted twice counts twice.
- A folder is readable if it can be listed. One that can't takes no watch and is in no part's count.
- A survey isn't a snapshot. A folder that's removed or renamed before it's reached is left out in
  silence, and one that's replaced just as it's opened is named as an error.
- A percentage that's set aside is rounded up. A reserve that's more than the limit is refused.
- If a user namespace has a lower limit than the machine, that one applies.
- Intervals are 1, 2, 5, 15 or 30 minutes, or 1, 2, 6, 12 or 24 hours. If daily rescans take more
  than the time allowed, the plan keeps them and says OVER, and the exit code is still 0.
- A listing's time includes looking at each file in it, and is this survey's alone, with the caches
  as they were.
- A date in the future is ignored. A folder's own date counts, so removals and renames do.
- One unseen change is shared among all folders, so that none counts as never changing.
- A busy row counts for at least one change on each day that it changed. No row counts for more than
  its own capped days and that unseen change, so the rows needn't add up to the whole tree's changes.
- A part is left out if the plan's delay is at most 1% longer without it. The search judges that by
  the folders' shares, before each row is held to its own days.
- Only the 10,000 largest, liveliest or slowest branches can begin a part, remote mounts first.
- The raised limits are twice and four times the present one, and then the lowest with a watch for
  every folder that can have one. None is above that, or above what the kernel accepts. A row says
  OVER if its delay comes from a plan whose rescans take more than the time allowed.
- A history belongs to one top folder, by its real path. Another folder's, or a file that can't be
  read as one, is refused before the survey starts, and left as it is. An empty file is a new history.
- The history knows a folder by its path, so a renamed one starts afresh. It forgets after 28 days.
  An incomplete survey still adds what it saw. Each kind of date has its own record in the file.
- With a history, a survey ignores the ctimes that the last complete survey should have seen and
  didn't: those from more than a day before it started. So a branch that's newly moved in, mounted or
  made readable starts afresh too.
- At most five unreadable paths are named, errors first. In a printed path, a backslash, a control
  character, a byte that isn't UTF-8 or a space at either end is written as `\xNN`.
