// The branches that matter enough to be a part of their own. The search goes over these many
// times, so its cost doesn't grow with the tree.
//
// No part reaches past a rule, so the outline is a forest, with a root at the top and at each rule.
// It leaves out the `background` folders and those that need watches, where there's nothing to
// search for.
import ./estimate { Estimate }
import ./parts { Supply, Totals, needs_watch }
import ./rule { Minutes, Rule }

// `parent` is a position in the outline, and a root is its own parent. `totals` is for the folder
// and all that's below it, as far as the next rules.
pub data Branch { folder: Size, parent: Size, totals: Totals, rule: Rule }

// Returns the roots, and the branches with the largest share of the forest's folders, changes or
// scan time, in the tree's order. The roots below the top are extra to `max_branches`.
pub fn outline(
  estimate: Estimate,
  min_interval: Minutes,
  max_branches: Size = 10_000,
) -> List<Branch> {
  require max_branches > 0

  folders = estimate.tree.folders
  var totals = List.filled_by(folders.size, id => estimate.totals_of(id))
  for id in reverse 1..folders.size {
    parent = parent_of(estimate, id)
    if parent != id { totals[parent] = totals[parent].plus(totals[id]) }
  }

  var kept = List<Size>(), others = List<Size>(), whole = Totals {}
  for id, rule in estimate.rules {
    if rule == :background or needs_watch(rule, min_interval) { continue }

    if parent_of(estimate, id) == id {
      kept.push(id)
      whole = whole.plus(totals[id])
    } else {
      others.push(id)
    }
  }

  // A parent's share is never less than its child's, and the sort is stable, so every branch that's
  // kept has its parent kept too.
  shares = List.filled_by(folders.size, id => {
    // However small a remote mount is, what's around it can't be watched until it's split off.
    above = totals[parent_of(estimate, id)]
    is_obstacle = totals[id].remote_folders > 0 and above.remote_folders < above.folders
    if is_obstacle { 1.0 } else { largest_share(totals[id], whole) }
  })

  others.sort_by(id => -shares[id])
  kept.extend(others.first_items(max_branches - 1))
  kept.sort()

  kept.map(id => Branch {
    folder: id,
    parent: kept.partition_point(other => other < parent_of(estimate, id)),
    totals: totals[id],
    rule: estimate.rules[id],
  })
}

fn parent_of(estimate: Estimate, id: Size) -> Size {
  folder = estimate.tree.folders[id]
  if folder.rule is none { folder.parent } else { id }
}

fn largest_share(branch: Totals, whole: Totals) -> F64 {
  of_folders = F64(branch.folders) / F64(whole.folders)
  of_scan = F64(branch.scan_micros) / F64(whole.scan_micros)
  max(max(of_folders, of_scan), branch.changes / whole.changes)
}

// What's left for the outline's folders, once those that it leaves out have had theirs.
pub fn spare_supply(estimate: Estimate, supply: Supply) -> Supply {
  var watches: Int = supply.watches, micros: Int = supply.scan_micros_per_day
  for id, rule in estimate.rules {
    if needs_watch(rule, supply.min_interval) { watches -= 1 }
    if rule == :background { micros -= estimate.totals_of(id).scan_micros }
  }

  // The background alone may take more than the allowance, and then there's no time to spare.
  Supply { ..supply, watches, scan_micros_per_day: max(micros, 0) }
}
