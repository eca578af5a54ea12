// Turns a proposed division of the tree into a plan. Whatever is proposed, the plan covers every
// folder once, keeps the rules, and stays within the supply of watches and the limit on parts.
import ./activity { Daily, Pace, add_changes, borne_out, no_changes, pace }
import ./estimate { Estimate }
import ./parts {
  Part, Supply, Totals, allot, can_all_be_followed, can_all_be_watched, folders_to_watch,
  fallback_fits_parts, non_urgent_scan_micros, expected_delay, rescans_fit,
  rescans_fit_or_are_rarest, needs_watch, obeys, watched_folders,
}
import ./rule { Rule }
import ./tree { Folder, nearest_rule, top }
import ./window { window_days }

pub type PartCount = Int where it >= 1

// The folders at which a part should begin, and whether it should be watched. The top and each
// rule's folder always begin one. The others do while the plan has room, if their rule leaves a
// choice.
pub type Proposal = Map<Size, Bool>

pub type Plan {
  pub readonly parts: List<Part>,
  pub readonly owners: List<Size>,  // the position in `parts` of each folder's part
  pub readonly paces: List<Pace>,   // one for each part
}

// How an administrator reads a plan: go up from a folder until you meet a listed branch.
pub spec fn nearest_root(folders: [Folder], parts: [Part], id: Int) -> Int {
  decreases id

  if id <= 0 or id >= folders.size or parts.any(part => part.root == id) { return id }

  parent = folders[id].parent
  if parent < id { nearest_root(folders, parts, parent) } else { id }
}

// Read that way, each folder is in its owner's part, and in no other.
pub spec fn Plan.covers_once(self, folders: [Folder]) -> Bool {
  @owners.size == folders.size and every id, owner in @owners {
    owner < @parts.size and every at, part in @parts {
      (part.root == nearest_root(folders, @parts, id)) == (at == owner)
    }
  }
}

// Each folder in a watched part takes a watch. This counts the folders, and trusts no total.
pub spec fn Plan.watches_needed(self) -> Int { watched_owners(@owners, @parts) }

spec fn watched_owners(owners: [Size], parts: [Part]) -> Int {
  owners.count(owner => owner < parts.size and parts[owner].treatment == :watched)
}

pub spec fn Plan.watches_nothing_remote(self, folders: [Folder]) -> Bool {
  @owners.size == folders.size and every id, owner in @owners {
    owner < @parts.size and not (folders[id].is_remote and @parts[owner].treatment == :watched)
  }
}

// Every folder gets what its nearest rule asks, in a part that shows that rule. Each rule begins a
// part, and no other begins in a `watch` or `background` branch.
pub spec fn Plan.follows_rules(self, folders: [Folder]) -> Bool {
  @owners.size == folders.size and every id, owner in @owners {
    owner < @parts.size
      and obeys(@parts[owner].treatment, nearest_rule(folders, id))
      and @parts[owner].rule == nearest_rule(folders, id)
      and if @parts[owner].root == id {
        folders[id].rule is not none or @parts[owner].rule is :within(_) | :auto
      } else {
        folders[id].rule is none
      }
  }
}

// The parts that rules begin below the top. They're extra to the limit on parts.
pub spec fn extra_parts(folders: [Folder]) -> Int {
  if folders.size == 0 { 0 } else { folders[1..].count(folder => folder.rule is not none) }
}

// Each part's counts and scan time are those of its own folders.
pub spec fn Plan.adds_up(self, folders: [Folder]) -> Bool {
  is_counted(@owners, @parts) and is_measured(folders, @owners, @parts)
}

// Whether a folder of the part at this position changed on this day.
pub spec fn changed_on(estimate: Estimate, owners: [Size], at: Int, day: Int) -> Bool {
  any id, owner in owners {
    owner == at
      and id < estimate.tree.folders.size
      and any change in estimate.tree.folders[id].changed { estimate.window.falls_on(change, day) }
  }
}

pub spec fn active_days(estimate: Estimate, owners: [Size], at: Int) -> Int {
  range_list(0, window_days).count(day => changed_on(estimate, owners, at, day))
}

// Each part's pace comes from the days on which its own folders changed, and no part that isn't
// busy counts for more changes than one that is.
pub spec fn Plan.is_paced(self, estimate: Estimate) -> Bool {
  @paces.size == @parts.size and every at, part in @parts {
    (@paces[at] == :quiet) == (active_days(estimate, @owners, at) <= 4)
      and (@paces[at] == :busy) == (active_days(estimate, @owners, at) >= 14)
      and if @paces[at] == :busy {
        part.totals.changes >= 14.0
      } else {
        part.totals.changes <= 14.0
      }
  }
}

// A part whose folders changed on at most four days, apart from one import on up to nine in a row,
// isn't busy. Nor does it count for more than a part that is.
pub proof fn one_import_never_makes_a_part_busy(
  estimate: Estimate,
  plan: Plan,
  at: Size,
  import_end: Int,
  other_days: [Int],
) {
  require plan.is_paced(estimate), at < plan.parts.size
  require other_days.size <= 4
  require every id, folder in estimate.tree.folders {
    if plan.owners.get(id) == at {
      every change in folder.changed {
        every day in 0..window_days {
          import_end <= day < import_end + 9
            or other_days.has(day)
            or not estimate.window.falls_on(change, day)
        }
      }
    }
  }

  claim plan.paces[at] != :busy
  claim every other, part in plan.parts {
    plan.paces[other] != :busy or plan.parts[at].totals.changes <= part.totals.changes
  }

  few_days(window_days, import_end, other_days, day => changed_on(estimate, plan.owners, at, day))
}

proof fn few_days(days: Int, first: Int, others: [Int], is_active: fn(Int) -> Bool) {
  require days >= 0
  require every day in 0..days {
    not is_active(day) or first <= day < first + 9 or others.has(day)
  }

  claim range_list(0, days).count(is_active)
    <= (days - first).clamp(0, 9) + others.count(day => day < days)

  if days > 0 { few_days(days - 1, first, others, is_active) }
}

// What `divide` keeps true of the folders that it has been through.
spec fn is_divided(folders: [Folder], owners: [Size], parts: [Part]) -> Bool {
  owners.size <= folders.size
    and (every owner in owners { owner < parts.size })
    and (every at, part in parts { part.root < owners.size and owners[part.root] == at })
    and (every id, owner in owners {
      parts[owner].root == id or (folders[id].parent < id and owner == owners[folders[id].parent])
    })
}

spec fn is_divided_by_rule(estimate: Estimate, owners: [Size], parts: [Part]) -> Bool {
  every id, owner in owners {
    id < estimate.rules.size
      and owner < parts.size
      and parts[owner].rule == estimate.rules[id]
      and if parts[owner].root == id {
        estimate.tree.folders[id].rule is not none or parts[owner].rule.leaves_choice()
      } else {
        estimate.tree.folders[id].rule is none
      }
  }
}

spec fn is_counted(owners: [Size], parts: [Part]) -> Bool {
  every at, part in parts { part.totals.folders == owners.count(owner => owner == at) }
}

spec fn notes_remote(folders: [Folder], owners: [Size], parts: [Part]) -> Bool {
  every id, owner in owners {
    id < folders.size
      and owner < parts.size
      and (not folders[id].is_remote or parts[owner].totals.remote_folders > 0)
  }
}

spec fn is_measured(folders: [Folder], owners: [Size], parts: [Part]) -> Bool {
  every at, part in parts {
    part.totals.scan_micros
        == sum_over_part(folders, owners, at, folder => max(folder.scan_micros, 1))
      and part.totals.remote_folders
        == sum_over_part(folders, owners, at, folder => Int(folder.is_remote))
  }
}

spec fn sum_over_part(
  folders: [Folder],
  owners: [Size],
  at: Int,
  amount: fn(Folder) -> Int,
) -> Int {
  range_list(0, min(owners.size, folders.size))
    .sum(id => if owners[id] == at { amount(folders[id]) } else { 0 })
}

// A folder that isn't a root has its parent's owner, so going up never leaves its part.
proof fn owner_is_nearest(folders: [Folder], owners: [Size], parts: [Part], id: Int) {
  require is_divided(folders, owners, parts), 0 <= id < owners.size
  decreases id

  claim nearest_root(folders, parts, id) == parts[owners[id]].root

  if parts[owners[id]].root != id { owner_is_nearest(folders, owners, parts, folders[id].parent) }
}

// `allot` only sees the parts' totals, and this carries its limit over to the folders themselves.
proof fn totals_add_up(owners: [Size], parts: [Part]) {
  require is_counted(owners, parts)

  claim watched_owners(owners, parts) == watched_folders(parts)

  if parts.size > 0 { totals_add_up(owners, parts[..parts.size - 1]) }
}

// And these carry what's known of each rule's folders over to its parts.
proof fn folders_to_watch_add_up(owners: [Size], parts: [Part], is_to_watch: fn(Rule) -> Bool) {
  require is_counted(owners, parts)

  claim folders_to_watch(parts, is_to_watch)
    == owners.count(owner => owner < parts.size and is_to_watch(parts[owner].rule))

  if parts.size > 0 {
    folders_to_watch_add_up(owners, parts[..parts.size - 1], is_to_watch)
  }
}

proof fn non_urgent_scans_add_up(folders: [Folder], owners: [Size], parts: [Part]) {
  require is_measured(folders, owners, parts), owners.size == folders.size

  claim non_urgent_scan_micros(parts) == range_list(0, owners.size).sum(id => {
    if owners[id] < parts.size and not parts[owners[id]].rule.is_urgent() {
      max(folders[id].scan_micros, 1)
    } else {
      0
    }
  })

  if parts.size > 0 {
    non_urgent_scans_add_up(folders, owners, parts[..parts.size - 1])
  }
}

proof fn rules_carry_over(estimate: Estimate, owners: [Size], parts: [Part], supply: Supply) {
  require owners.size == estimate.tree.folders.size, is_divided_by_rule(estimate, owners, parts)
  require is_counted(owners, parts), is_measured(estimate.tree.folders, owners, parts)
  require estimate.can_watch(supply.watches, rule => needs_watch(rule, supply.min_interval))

  claim can_all_be_watched(parts, supply.watches, rule => needs_watch(rule, supply.min_interval))
  claim if estimate.fallback_fits_folders(supply) { fallback_fits_parts(parts, supply) }

  folders_to_watch_add_up(owners, parts, rule => needs_watch(rule, supply.min_interval))
  folders_to_watch_add_up(owners, parts, rule => rule.is_urgent())
  non_urgent_scans_add_up(estimate.tree.folders, owners, parts)
}

pub fn Plan.of(
  estimate: Estimate,
  proposal: Proposal,
  supply: Supply,
  max_parts: PartCount,
) -> Plan {
  proved require estimate.can_watch(supply.watches, rule => needs_watch(rule, supply.min_interval))
  claim result.parts.size <= max_parts + extra_parts(estimate.tree.folders)
  claim result.follows_rules(estimate.tree.folders)
  claim can_all_be_followed(result.parts, supply.min_interval)
  claim result.covers_once(estimate.tree.folders)
  claim result.is_paced(estimate)
  claim result.watches_needed() <= supply.watches
  claim result.watches_needed() == watched_folders(result.parts)
  claim rescans_fit_or_are_rarest(result.parts, supply.scan_micros_per_day)
  claim if estimate.fallback_fits_folders(supply) {
    rescans_fit(result.parts, supply.scan_micros_per_day)
  }

  claim result.watches_nothing_remote(estimate.tree.folders)
  claim result.adds_up(estimate.tree.folders)

  var (parts, owners) = divide(estimate, proposal, max_parts)
  days = daily_changes(estimate, owners, parts.size)
  paces = weigh(edit parts, days)
  proof rules_carry_over(estimate, owners, parts, supply)
  allot(edit parts, supply)

  spec folders = estimate.tree.folders
  prove is_divided(folders, owners, parts)
  prove every id, owner in owners { nearest_root(folders, parts, id) == parts[owner].root } by {
    owner_is_nearest(folders, owners, parts, id)
  }

  prove every at, daily in days {
    daily.count(changes => changes > 0) == active_days(estimate, owners, at)
  }

  proof totals_add_up(owners, parts)
  Plan { parts, owners, paces }
}

// Returns the parts, and the owner of each folder.
fn divide(
  estimate: Estimate,
  proposal: Proposal,
  max_parts: PartCount,
) -> (List<Part>, List<Size>) {
  claim result.0.size <= max_parts + extra_parts(estimate.tree.folders)
  claim result.1.size == estimate.tree.folders.size
  claim is_divided(estimate.tree.folders, result.1, result.0)
  claim is_divided_by_rule(estimate, result.1, result.0)
  claim is_counted(result.1, result.0)
  claim is_measured(estimate.tree.folders, result.1, result.0)
  claim notes_remote(estimate.tree.folders, result.1, result.0)

  var parts = List<Part>(), owners = List<Size>(), splits_left = max_parts - 1
  for id, folder in estimate.tree.folders {
    invariant owners.size == id
    invariant splits_left >= 0
    invariant parts.size + splits_left
      == max_parts - Int(id == 0) + extra_parts(estimate.tree.folders[..id])
    invariant every owner in owners { owner < parts.size }
    invariant is_measured(estimate.tree.folders, owners, parts)

    rule = estimate.rules[id]
    is_required = id == top or folder.rule is not none
    if is_required or (proposal.has(id) and rule.leaves_choice() and splits_left > 0) {
      if not is_required { splits_left -= 1 }
      is_wanted = proposal.get(id) == true
      owners.push(parts.size)
      parts.push(Part {
        root: id,
        totals: estimate.totals_of(id),
        treatment: if is_wanted { :watched } else { :rescanned(:daily) },
        rule,
      })
    } else {
      owner = owners[folder.parent]
      owners.push(owner)
      parts[owner].totals = parts[owner].totals.plus(estimate.totals_of(id))
    }
  }

  (parts, owners)
}

// Returns each part's changes by day, with no cap.
fn daily_changes(estimate: Estimate, owners: [Size], part_count: Size) -> List<Daily> {
  proved require owners.size == estimate.tree.folders.size
  claim result.size == part_count
  claim every at, daily in result {
    every day in 0..window_days { (daily[day] > 0) == changed_on(estimate, owners, at, day) }
  }

  var days = List.filled(part_count, no_changes)
  for id, folder in estimate.tree.folders {
    invariant every at, daily in days {
      every day in 0..window_days {
        (daily[day] > 0) == changed_on(estimate, owners[..id], at, day)
      }
    }

    add_changes(edit days[owners[id]], folder.changed, estimate.window)
  }

  days
}

// A part is a branch less the parts below it, so it may be quiet where that branch is busy. This
// judges each by its own folders alone, and returns its pace.
fn weigh(edit parts: [Part], days: [Daily]) -> List<Pace> {
  proved require days.size == parts.size
  claim parts.size == (old parts).size and result.size == parts.size
  claim every at, part in parts {
    identical(part, Part {
      ..(old parts)[at],
      totals: Totals {
        ..(old parts)[at].totals,
        changes: borne_out((old parts)[at].totals.changes, days[at]),
      },
    }) and result[at] == pace(days[at])
  }

  for at, daily in days {
    parts[at].totals.changes = borne_out(parts[at].totals.changes, daily)
  }

  days.map(pace)
}

// How long a change waits to be noticed, on average.
pub fn Plan.delay(self) -> Duration {
  Duration.from_float_seconds(expected_delay(@parts)) else panic("no part waits over a day")
}
