// Proves that one bulk import never makes a quiet branch count as constantly busy.
part of plan

// A part whose folders changed on at most four days, apart from one import on up to nine in a row,
// isn't busy. Nor does it count for more than a part that is. Days are counted back from today, so
// the import's newest day is the lowest of its nine.
pub proof fn one_import_never_makes_a_part_busy(
  estimate: Estimate,
  plan: Plan,
  at: Size,
  newest_import_day: Int,
  other_days: [Int],
) {
  require plan.is_paced(estimate), at < plan.parts.size
  require other_days.size <= 4
  require every id, folder in estimate.tree.folders {
    if plan.owners.get(id) == at {
      every change in folder.changed {
        every day in 0..window_days {
          newest_import_day <= day < newest_import_day + 9
            or other_days.has(day)
            or not estimate.window.falls_on(change, day)
        }
      }
    }
  }

  claim plan.paces[at] != :busy
  claim every other, part in plan.parts {
    plan.paces[other] != :busy or plan.parts[at].totals.changes <= part.totals.changes
  }

  few_days(
    window_days,
    newest_import_day,
    other_days,
    day => changed_on(estimate, plan.owners, at, day),
  )
}

// Whatever lasts up to eight days touches at most nine dates, unless the clocks are put forward.
// That turns the nine dates above into the eight days of NOTES.md. It's no step of that proof,
// which holds whatever the clocks do.
pub proof fn eight_days_touch_nine(window: Window, start: Int, end: Int, first: Day, last: Day) {
  require every day in 0..window_days {
    window.midnights[day] - window.midnights[day + 1] >= 86_400
  }

  require start <= end, end - start <= 8 * 86_400
  require window.is_on(start, first), window.is_on(end, last)

  claim 0 <= first - last < 9
}

proof fn few_days(days: Int, first: Int, others: [Int], is_active: fn(Int) -> Bool) {
  require days >= 0
  require every day in 0..days {
    not is_active(day) or first <= day < first + 9 or others.has(day)
  }

  claim range_list(0, days).count(is_active)
    <= (days - first).clamp(0, 9) + others.count(day => day < days)

  if days > 0 { few_days(days - 1, first, others, is_active) }
}
