# Notes

## Open questions about the spec
None.

## Rules that must always hold
1. Every readable folder is covered by exactly one part of the plan, whatever my rules say.
2. Watches never exceed the limit after the requested room for growth is set aside, whatever my rules
   say.
3. One bulk import never makes a quiet branch count as constantly busy. Dates can't reveal three kinds:
   an import longer than eight days by the local clock, old dates believed under `--dates modified`, and
   a folder moved in with no recent history (none from the last week that could read its branch).
   The hour of my survey makes no difference, and nor does an error elsewhere.
4. The rescans fit in the time that I allowed them, or the plan tells me that they don't.
5. The delays and gains that I'm shown come from plans that my indexer can follow, and a higher limit
   is never shown as giving a longer delay. If I double the limit and nothing else changes, the delay
   is no longer than promised, unless that row said OVER.
6. A survey changes nothing but its history file, and never spoils what earlier surveys saved there.
7. A printed plan never breaks my rules: every folder gets what its nearest rule asks.
8. No row is rescanned more often than I asked.
9. What changes in `background` folders never alters the rest of my plan. Only the time that their
   daily rescans take does, since rule 4 counts it.

## Other rules

### The survey
- Links below the top aren't followed. Mounts are entered, and a folder that's mounted twice counts twice.
- A folder is readable if it can be listed. One that can't takes no watch and is in no part's count.
- A survey isn't a snapshot. A folder that's removed or renamed before it's reached is left out in
  silence, and one that's replaced just as it's opened is named as an error.
- A listing's time includes looking at each file in it, and is this survey's alone, with the caches
  as they were.
- At most five unreadable paths are named, errors first. In a printed path, a backslash, a control
  character, a byte that isn't UTF-8 or a space at either end is written as `\xNN`.

### Counting changes
- A folder's own date counts, so removals and renames do. Creating or removing a `background` rule's
  own folder is thus a change in the folder above it.
- Today counts as a whole day in `Changes/day`, however early the survey runs.
- Hours are UTC's. Where a zone's midnight falls inside one, it counts on each date on which the folder
  changed. An old history only has the hour, which counts on the date when it began, unless a file
  still shows the time.
- One unseen change is shared among all folders, so that no row counts as never changing. A
  `background` branch takes one folder's share.
- A busy row counts for at least one change on each day that it changed. No row counts for more than
  its own capped days and that unseen change, so the rows needn't add up to the whole tree's changes.

### The plan
- No watch that's already in use is subtracted from the limit, though all of a user's programs share
  it. The administrator allows for them with `--limit` or `--reserve`.
- If a user namespace has a lower limit than the machine, that one applies.
- A percentage that's set aside is rounded up. A reserve that's more than the limit is refused.
- The delay comes before the time allowed, so a plan may be OVER where a much slower one fits, except
  in the case that README.md rules out. An OVER plan exits with 0.
- A part is left out if the plan's delay is at most 1% longer without it. The search judges that by
  the folders' shares, before each row is held to its own days.
- Apart from the rules' own branches, only the 10,000 largest, liveliest or slowest can begin a part,
  remote mounts first. Folders that follow `background`, or have to be watched, aren't among them.
- A survey prints the plan for half its limit, a quarter and so on, if that's quicker than its own and
  its rescans fit. It may then leave watches unused.
- The raised limits are twice and four times the present one, and then the lowest with a watch for
  every folder that's neither remote nor `background`. None is above that, or above what the kernel
  accepts. A row keeps a lower limit's delay if its own plan is slower, and says OVER if the plan
  behind its delay is. So where a limit's plan is slower because it has to fit, its row says OVER, and a
  survey at that limit prints the slower plan. The last row is left out if it gains nothing over the
  one before it and a survey at it might be slower, which only happens with remote folders.

### The history
- A history belongs to one top folder, by its real path. Another folder's, or a file that can't be
  read as one, is refused before the survey starts, and left as it is. An empty file is a new history.
- It forgets after 29 days, since 28 dates can last longer than 28 times 24 hours. It may be read in
  any time zone. An incomplete survey adds what it saw.
- It knows a folder by its path, and a survey ignores the ctimes that the last one should have seen
  and didn't: those from more than a day before it started, give or take an hour. So a branch that's
  newly moved in, renamed, mounted or made readable starts afresh, and a busy one takes two weeks to be
  busy again. With no recent history its ctimes are believed.
- A branch that an error hid goes by the last survey that could read it. An error on a file does that
  for its folder's own dates, and not for the subfolders. A denial is no error, and excuses nothing.
- A history from before January 2027 doesn't say which dates it holds, so they count as ctimes. If
  `--dates modified` wrote to such a file, delete it, or an import can look busy for up to 28 days.

### The rules file
- White space is ASCII's, since a plan prints any other space as part of a name. Any run of it may
  follow a rule's word or its time. CR LF and a byte order mark are accepted. A `#` that doesn't begin
  its line is part of the path, and so is a `*`.
- A line is malformed if no plan could print its path: one with an empty name, `.` or `..` in it, as in
  `news/`, `/news` or `./news`, or with a backslash that doesn't begin `\xNN`. Any byte may be escaped,
  and two spellings of the same bytes are one path.
- A refusal names only the first bad line, the first remote folder that has to be watched, or the first
  `within` branch that `--min-interval` leaves no interval.
- The `--limit N` in a refusal is for the same `--reserve`, even if the kernel would accept no such
  limit.
- A rule with no effect is named even if the plan is then refused, since it may be the cause.
- With `--rules`, the column `Rule` and the wording of OVER appear even if the file holds no rule.
