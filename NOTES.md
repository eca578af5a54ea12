# Notes

## Open questions about the spec
- **When does an import stop being one import?** Dates can't tell a month-long import from daily
  work. Here a branch is *busy* once it has changed on 14 of the last 28 days, and *quiet* if on 4
  or fewer, so an import may last 8 days. The price is that a new, lively branch counts for one
  change a day during its first two weeks.
- **Whose watches count against the limit?** The kernel's limit is shared by all of a user's
  programs. The survey can't tell the indexer's present watches from the others, so it subtracts
  none. The administrator allows for them with `--limit` or `--reserve`.
- **How much rescanning is acceptable?** The spec gives no cost for it, and with none every interval
  would be the shortest. Rescans get 5% of the time, unless `--scan-load` says otherwise.

## Rules that must always hold
1. Every readable folder is covered by exactly one part of the plan.
2. Watches never exceed the limit after the requested room for growth is set aside.
3. One bulk import never makes a quiet branch count as constantly busy.
4. The rescans fit in the time that I allowed them, or the plan tells me that they don't.
5. A higher limit is never shown as giving a longer delay.
6. A survey changes nothing but its history file, and never spoils what earlier surveys saved there.
