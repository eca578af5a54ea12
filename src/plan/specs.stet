// The terms of the claims on a plan. Each is worked out from the folders themselves, and not by the
// code that it judges.
part of plan

// How an administrator reads a plan: go up from a folder until you meet a listed branch.
pub spec fn nearest_root(folders: [Folder], parts: [Part], id: Int) -> Int {
  decreases id

  if id <= 0 or id >= folders.size or parts.any(part => part.root == id) { return id }

  parent = folders[id].parent
  if parent < id { nearest_root(folders, parts, parent) } else { id }
}

// Read that way, each folder is in its owner's part, and in no other.
pub spec fn Plan.covers_once(self, folders: [Folder]) -> Bool {
  @owners.size == folders.size and every id, owner in @owners {
    owner < @parts.size and every at, part in @parts {
      (part.root == nearest_root(folders, @parts, id)) == (at == owner)
    }
  }
}

// Each folder in a watched part takes a watch. This counts the folders, and trusts no total.
pub spec fn Plan.watches_needed(self) -> Int { watched_owners(@owners, @parts) }

spec fn watched_owners(owners: [Size], parts: [Part]) -> Int {
  owners.count(owner => owner < parts.size and parts[owner].treatment == :watched)
}

pub spec fn Plan.watches_nothing_remote(self, folders: [Folder]) -> Bool {
  @owners.size == folders.size and every id, owner in @owners {
    owner < @parts.size and not (folders[id].is_remote and @parts[owner].treatment == :watched)
  }
}

// Every folder gets what its nearest rule asks, in a part that shows that rule. Each rule begins a
// part, and no other begins in a `watch` or `background` branch.
pub spec fn Plan.follows_rules(self, folders: [Folder]) -> Bool {
  @owners.size == folders.size and every id, owner in @owners {
    owner < @parts.size
      and obeys(@parts[owner].treatment, nearest_rule(folders, id))
      and @parts[owner].rule == nearest_rule(folders, id)
      and if @parts[owner].root == id {
        folders[id].rule is not none or @parts[owner].rule is :within(_) | :auto
      } else {
        folders[id].rule is none
      }
  }
}

// The parts that rules begin below the top. They're extra to the limit on parts.
pub spec fn extra_parts(folders: [Folder]) -> Int {
  if folders.size == 0 { 0 } else { folders[1..].count(folder => folder.rule is not none) }
}

// Each part's counts and scan time are those of its own folders.
pub spec fn Plan.adds_up(self, folders: [Folder]) -> Bool {
  is_counted(@owners, @parts) and is_measured(folders, @owners, @parts)
}

spec fn is_counted(owners: [Size], parts: [Part]) -> Bool {
  every at, part in parts { part.totals.folders == owners.count(owner => owner == at) }
}

spec fn is_measured(folders: [Folder], owners: [Size], parts: [Part]) -> Bool {
  every at, part in parts {
    part.totals.scan_micros
        == sum_over_part(folders, owners, at, folder => max(folder.scan_micros, 1))
      and part.totals.remote_folders
        == sum_over_part(folders, owners, at, folder => Int(folder.is_remote))
  }
}

spec fn sum_over_part(
  folders: [Folder],
  owners: [Size],
  at: Int,
  amount: fn(Folder) -> Int,
) -> Int {
  range_list(0, min(owners.size, folders.size))
    .sum(id => if owners[id] == at { amount(folders[id]) } else { 0 })
}

// Whether a folder of the part at this position changed on this day.
pub spec fn changed_on(estimate: Estimate, owners: [Size], at: Int, day: Int) -> Bool {
  any id, owner in owners {
    owner == at
      and id < estimate.tree.folders.size
      and any change in estimate.tree.folders[id].changed { estimate.window.falls_on(change, day) }
  }
}

pub spec fn active_days(estimate: Estimate, owners: [Size], at: Int) -> Int {
  range_list(0, window_days).count(day => changed_on(estimate, owners, at, day))
}

// Each part's pace comes from the days on which its own folders changed, and no part that isn't
// busy counts for more changes than one that is.
pub spec fn Plan.is_paced(self, estimate: Estimate) -> Bool {
  @paces.size == @parts.size and every at, part in @parts {
    (@paces[at] == :quiet) == (active_days(estimate, @owners, at) <= 4)
      and (@paces[at] == :busy) == (active_days(estimate, @owners, at) >= 14)
      and if @paces[at] == :busy {
        part.totals.changes >= 14.0
      } else {
        part.totals.changes <= 14.0
      }
  }
}
