// The branches that matter enough to be a part of their own. The search goes over these many
// times, so its cost doesn't grow with the tree.
import ./parts { Totals }
import ./plan { Estimate }

// `parent` is a position in the outline, and `totals` is for the folder and all that's below it.
pub data Branch { folder: Size, parent: Size, totals: Totals }

// Returns the branches with the largest share of the tree's folders, changes or scan time, in the
// tree's order.
pub fn outline(estimate: Estimate, max_branches: Size = 10_000) -> List<Branch> {
  require max_branches > 0

  folders = estimate.tree.folders
  var totals = List.filled_by(folders.size, id => estimate.totals_of(id))
  for id in reverse 1..folders.size {
    parent = folders[id].parent
    totals[parent] = totals[parent].plus(totals[id])
  }

  // A parent's share is never less than its child's, and the sort is stable, so every branch that's
  // kept has its parent kept too.
  shares = List.filled_by(folders.size, id => {
    // However small a remote mount is, what's around it can't be watched until it's split off.
    above = totals[folders[id].parent]
    is_obstacle = totals[id].remote_folders > 0 and above.remote_folders < above.folders
    if is_obstacle { 1.0 } else { largest_share(totals[id], totals[0]) }
  })

  by_share = List.filled_by(folders.size, id => id).sorted_by(id => -shares[id])
  kept = by_share.first_items(max_branches).sorted()

  kept.map(id => Branch {
    folder: id,
    parent: kept.partition_point(other => other < folders[id].parent),
    totals: totals[id],
  })
}

fn largest_share(branch: Totals, whole: Totals) -> F64 {
  of_folders = F64(branch.folders) / F64(whole.folders)
  of_scan = F64(branch.scan_micros) / F64(whole.scan_micros)
  max(max(of_folders, of_scan), branch.changes / whole.changes)
}
