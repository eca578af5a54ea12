// Turns a proposed division of the tree into a plan. Whatever is proposed, the plan covers every
// folder once and stays within the supply of watches.
import ./activity { Pace, add_hours, changes_by_folder, no_changes, pace }
import ./parts { Part, Supply, Totals, allot, expected_delay }
import ./tree { Tree, top }
import ./window { Hour }

// A surveyed tree, with an estimate of each folder's changes.
pub type Estimate { pub readonly tree: Tree, now: Hour, changes: List<F64> }

pub fn Estimate.of(take tree: Tree, now: Hour) -> Estimate {
  // A folder that hasn't changed lately still might, so the folders share one change that's unseen.
  unseen = 1.0 / F64(tree.folders.size)
  changes = changes_by_folder(tree, now).map(seen => seen + unseen)
  Estimate { tree, now, changes }
}

// What one folder adds to its part. No listing is free, even if the clock was too coarse to time
// it.
pub fn Estimate.totals_of(self, id: Size) -> Totals {
  folder = @tree.folders[id]
  Totals {
    folders: 1,
    changes: @changes[id],
    scan_micros: max(folder.scan_micros, 1),
    remote_folders: Int(folder.is_remote),
  }
}

// The folders at which a part should begin, and whether it should be watched. The top always
// begins one.
pub type Proposal = Map<Size, Bool>

// `owners` has the position in `parts` of each folder's part.
pub type Plan { pub readonly parts: List<Part>, owners: List<Size> }

pub fn Plan.of(estimate: Estimate, proposal: Proposal, supply: Supply) -> Plan {
  var plan = divide(estimate, proposal)
  allot(edit plan.parts, supply)
  plan
}

fn divide(estimate: Estimate, proposal: Proposal) -> Plan {
  var parts = List<Part>(), owners = List<Size>()
  for id, folder in estimate.tree.folders {
    if id == top or proposal.has(id) {
      is_wanted = proposal.get(id) == true
      owners.push(parts.size)
      parts.push(Part {
        root: id,
        totals: estimate.totals_of(id),
        treatment: if is_wanted { :watched } else { :rescanned(:daily) },
      })
    } else {
      owner = owners[folder.parent]
      owners.push(owner)
      parts[owner].totals = parts[owner].totals.plus(estimate.totals_of(id))
    }
  }

  Plan { parts, owners }
}

// How long a change waits to be noticed, on average.
pub fn Plan.delay(self) -> Duration {
  Duration.from_float_seconds(expected_delay(@parts)) else panic("no part waits over a day")
}

// Returns the pace of each part.
pub fn Plan.paces(self, estimate: Estimate) -> List<Pace> {
  var days = List.filled(@parts.size, no_changes)
  for id, folder in estimate.tree.folders {
    add_hours(edit days[@owners[id]], folder.changed, estimate.now)
  }

  days.map(pace)
}
