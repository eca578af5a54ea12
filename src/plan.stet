// Turns a proposed division of the tree into a plan. Whatever is proposed, the plan covers every
// folder once and stays within the supply of watches.
import ./activity { Daily, Pace, add_hours, borne_out, changes_by_folder, no_changes, pace }
import ./parts { Part, Supply, Totals, allot, expected_delay, is_affordable, watched_folders }
import ./tree { Folder, Tree, top }
import ./window { Hour }

// A surveyed tree, with an estimate of each folder's changes.
pub type Estimate { pub readonly tree: Tree, now: Hour, changes: List<F64> }

pub fn Estimate.of(take tree: Tree, now: Hour) -> Estimate {
  // A folder that hasn't changed lately still might, so the folders share one change that's unseen.
  unseen = 1.0 / F64(tree.folders.size)
  changes = changes_by_folder(tree, now).map(seen => seen + unseen)
  Estimate { tree, now, changes }
}

// What one folder adds to its part. No listing is free, even if the clock was too coarse to time
// it.
pub fn Estimate.totals_of(self, id: Size) -> Totals {
  folder = @tree.folders[id]
  Totals {
    folders: 1,
    changes: @changes[id],
    scan_micros: max(folder.scan_micros, 1),
    remote_folders: Int(folder.is_remote),
  }
}

// The folders at which a part should begin, and whether it should be watched. The top always
// begins one.
pub type Proposal = Map<Size, Bool>

pub type Plan {
  pub readonly parts: List<Part>,
  pub readonly owners: List<Size>,  // the position in `parts` of each folder's part
  pub readonly paces: List<Pace>,   // one for each part
}

// How an administrator reads a plan: go up from a folder until you meet a listed branch.
pub spec fn nearest_root(folders: [Folder], parts: [Part], id: Int) -> Int {
  decreases id

  if id <= 0 or id >= folders.size or parts.any(part => part.root == id) { return id }

  parent = folders[id].parent
  if parent < id { nearest_root(folders, parts, parent) } else { id }
}

// Read that way, each folder is in its owner's part, and in no other.
pub spec fn Plan.covers_once(self, folders: [Folder]) -> Bool {
  @owners.size == folders.size and every id, owner in @owners {
    owner < @parts.size and every at, part in @parts {
      (part.root == nearest_root(folders, @parts, id)) == (at == owner)
    }
  }
}

// Each folder in a watched part takes a watch. This counts the folders, and trusts no total.
pub spec fn Plan.watches_needed(self) -> Int { watched_owners(@owners, @parts) }

spec fn watched_owners(owners: [Size], parts: [Part]) -> Int {
  owners.count(owner => owner < parts.size and parts[owner].treatment == :watched)
}

// What `divide` keeps true of the folders that it has been through.
spec fn is_divided(folders: [Folder], owners: [Size], parts: [Part]) -> Bool {
  owners.size <= folders.size
    and (every owner in owners { owner < parts.size })
    and (every at, part in parts { part.root < owners.size and owners[part.root] == at })
    and (every id, owner in owners {
      parts[owner].root == id or (folders[id].parent < id and owner == owners[folders[id].parent])
    })
}

spec fn is_counted(owners: [Size], parts: [Part]) -> Bool {
  every at, part in parts { part.totals.folders == owners.count(owner => owner == at) }
}

spec fn notes_remote(folders: [Folder], owners: [Size], parts: [Part]) -> Bool {
  every id, owner in owners {
    id < folders.size
      and owner < parts.size
      and (not folders[id].is_remote or parts[owner].totals.remote_folders > 0)
  }
}

// A folder that isn't a root has its parent's owner, so going up never leaves its part.
proof fn owner_is_nearest(folders: [Folder], owners: [Size], parts: [Part], id: Int) {
  require is_divided(folders, owners, parts), 0 <= id < owners.size
  decreases id

  claim nearest_root(folders, parts, id) == parts[owners[id]].root

  if parts[owners[id]].root != id { owner_is_nearest(folders, owners, parts, folders[id].parent) }
}

// `allot` only sees the parts' totals, and this carries its limit over to the folders themselves.
proof fn totals_add_up(owners: [Size], parts: [Part]) {
  require is_counted(owners, parts)

  claim watched_owners(owners, parts) == watched_folders(parts)

  if parts.size > 0 { totals_add_up(owners, parts[..parts.size - 1]) }
}

pub fn Plan.of(estimate: Estimate, proposal: Proposal, supply: Supply) -> Plan {
  claim result.covers_once(estimate.tree.folders)
  claim result.watches_needed() <= supply.watches
  claim result.watches_needed() == watched_folders(result.parts)
  claim is_affordable(result.parts, supply.scan_micros_per_day)
  claim every id, owner in result.owners {
    not (estimate.tree.folders[id].is_remote and result.parts[owner].treatment == :watched)
  }

  var (parts, owners) = divide(estimate, proposal)
  paces = weigh(edit parts, daily_changes(estimate, owners, parts.size))
  allot(edit parts, supply)

  spec folders = estimate.tree.folders
  prove is_divided(folders, owners, parts)
  prove every id, owner in owners { nearest_root(folders, parts, id) == parts[owner].root } by {
    owner_is_nearest(folders, owners, parts, id)
  }

  proof totals_add_up(owners, parts)
  Plan { parts, owners, paces }
}

// Returns the parts, and the owner of each folder.
fn divide(estimate: Estimate, proposal: Proposal) -> (List<Part>, List<Size>) {
  claim result.1.size == estimate.tree.folders.size
  claim is_divided(estimate.tree.folders, result.1, result.0)
  claim is_counted(result.1, result.0)
  claim notes_remote(estimate.tree.folders, result.1, result.0)

  var parts = List<Part>(), owners = List<Size>()
  for id, folder in estimate.tree.folders {
    invariant owners.size == id

    if id == top or proposal.has(id) {
      is_wanted = proposal.get(id) == true
      owners.push(parts.size)
      parts.push(Part {
        root: id,
        totals: estimate.totals_of(id),
        treatment: if is_wanted { :watched } else { :rescanned(:daily) },
      })
    } else {
      owner = owners[folder.parent]
      owners.push(owner)
      parts[owner].totals = parts[owner].totals.plus(estimate.totals_of(id))
    }
  }

  (parts, owners)
}

// Returns each part's changes by day, with no cap.
fn daily_changes(estimate: Estimate, owners: [Size], part_count: Size) -> List<Daily> {
  var days = List.filled(part_count, no_changes)
  for id, folder in estimate.tree.folders {
    add_hours(edit days[owners[id]], folder.changed, estimate.now)
  }

  days
}

// A part is a branch less the parts below it, so it may be quiet where that branch is busy. This
// judges each by its own folders alone, and returns its pace.
fn weigh(edit parts: [Part], days: [Daily]) -> List<Pace> {
  for at, daily in days {
    parts[at].totals.changes = borne_out(parts[at].totals.changes, daily)
  }

  days.map(pace)
}

// How long a change waits to be noticed, on average.
pub fn Plan.delay(self) -> Duration {
  Duration.from_float_seconds(expected_delay(@parts)) else panic("no part waits over a day")
}
