// The steps that prove the claims on `Plan.of`. No caller relies on these.
part of plan

// What `divide` keeps true of the folders that it has been through.
spec fn is_divided(folders: [Folder], owners: [Size], parts: [Part]) -> Bool {
  owners.size <= folders.size
    and (every owner in owners { owner < parts.size })
    and (every at, part in parts { part.root < owners.size and owners[part.root] == at })
    and (every id, owner in owners {
      parts[owner].root == id or (folders[id].parent < id and owner == owners[folders[id].parent])
    })
}

spec fn is_divided_by_rule(estimate: Estimate, owners: [Size], parts: [Part]) -> Bool {
  every id, owner in owners {
    id < estimate.rules.size
      and owner < parts.size
      and parts[owner].rule == estimate.rules[id]
      and if parts[owner].root == id {
        estimate.tree.folders[id].rule is not none or parts[owner].rule.leaves_choice()
      } else {
        estimate.tree.folders[id].rule is none
      }
  }
}

spec fn notes_remote(folders: [Folder], owners: [Size], parts: [Part]) -> Bool {
  every id, owner in owners {
    id < folders.size
      and owner < parts.size
      and (not folders[id].is_remote or parts[owner].totals.remote_folders > 0)
  }
}

// A folder that isn't a root has its parent's owner, so going up never leaves its part.
proof fn owner_is_nearest(folders: [Folder], owners: [Size], parts: [Part], id: Int) {
  require is_divided(folders, owners, parts), 0 <= id < owners.size
  decreases id

  claim nearest_root(folders, parts, id) == parts[owners[id]].root

  if parts[owners[id]].root != id { owner_is_nearest(folders, owners, parts, folders[id].parent) }
}

// `allot` only sees the parts' totals, and this carries its limit over to the folders themselves.
proof fn totals_add_up(owners: [Size], parts: [Part]) {
  require is_counted(owners, parts)

  claim watched_owners(owners, parts) == watched_folders(parts)

  if parts.size > 0 { totals_add_up(owners, parts[..parts.size - 1]) }
}

// And these carry what's known of each rule's folders over to its parts.
proof fn folders_to_watch_add_up(owners: [Size], parts: [Part], is_to_watch: fn(Rule) -> Bool) {
  require is_counted(owners, parts)

  claim folders_to_watch(parts, is_to_watch)
    == owners.count(owner => owner < parts.size and is_to_watch(parts[owner].rule))

  if parts.size > 0 {
    folders_to_watch_add_up(owners, parts[..parts.size - 1], is_to_watch)
  }
}

proof fn non_urgent_scans_add_up(folders: [Folder], owners: [Size], parts: [Part]) {
  require is_measured(folders, owners, parts), owners.size == folders.size

  claim non_urgent_scan_micros(parts) == range_list(0, owners.size).sum(id => {
    if owners[id] < parts.size and not parts[owners[id]].rule.is_urgent() {
      max(folders[id].scan_micros, 1)
    } else {
      0
    }
  })

  if parts.size > 0 {
    non_urgent_scans_add_up(folders, owners, parts[..parts.size - 1])
  }
}

proof fn rules_carry_over(estimate: Estimate, owners: [Size], parts: [Part], supply: Supply) {
  require owners.size == estimate.tree.folders.size, is_divided_by_rule(estimate, owners, parts)
  require is_counted(owners, parts), is_measured(estimate.tree.folders, owners, parts)
  require estimate.can_watch(supply.watches, rule => needs_watch(rule, supply.min_interval))

  claim can_all_be_watched(parts, supply.watches, rule => needs_watch(rule, supply.min_interval))
  claim if estimate.fallback_fits_folders(supply) { fallback_fits_parts(parts, supply) }

  folders_to_watch_add_up(owners, parts, rule => needs_watch(rule, supply.min_interval))
  folders_to_watch_add_up(owners, parts, rule => rule.is_urgent())
  non_urgent_scans_add_up(estimate.tree.folders, owners, parts)
}
