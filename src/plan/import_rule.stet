// Proves that one bulk import never makes a quiet branch count as constantly busy.
part of plan

// A part whose folders changed on at most four days, apart from one import on up to nine in a row,
// isn't busy. Nor does it count for more than a part that is.
pub proof fn one_import_never_makes_a_part_busy(
  estimate: Estimate,
  plan: Plan,
  at: Size,
  import_end: Int,
  other_days: [Int],
) {
  require plan.is_paced(estimate), at < plan.parts.size
  require other_days.size <= 4
  require every id, folder in estimate.tree.folders {
    if plan.owners.get(id) == at {
      every change in folder.changed {
        every day in 0..window_days {
          import_end <= day < import_end + 9
            or other_days.has(day)
            or not estimate.window.falls_on(change, day)
        }
      }
    }
  }

  claim plan.paces[at] != :busy
  claim every other, part in plan.parts {
    plan.paces[other] != :busy or plan.parts[at].totals.changes <= part.totals.changes
  }

  few_days(window_days, import_end, other_days, day => changed_on(estimate, plan.owners, at, day))
}

proof fn few_days(days: Int, first: Int, others: [Int], is_active: fn(Int) -> Bool) {
  require days >= 0
  require every day in 0..days {
    not is_active(day) or first <= day < first + 9 or others.has(day)
  }

  claim range_list(0, days).count(is_active)
    <= (days - first).clamp(0, 9) + others.count(day => day < days)

  if days > 0 { few_days(days - 1, first, others, is_active) }
}
