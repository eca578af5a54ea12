// Turns a proposed division of the tree into a plan. Whatever is proposed, the plan covers every
// folder once, keeps the rules, and stays within the supply of watches and the limit on parts.
import ./activity { Daily, Pace, add_changes, borne_out, no_changes, pace }
import ./estimate { Estimate }
import ./parts {
  Part, Supply, Totals, allot, can_all_be_followed, can_all_be_watched, folders_to_watch,
  fallback_fits_parts, non_urgent_scan_micros, expected_delay, rescans_fit,
  rescans_fit_or_are_rarest, needs_watch, obeys, watched_folders,
}
import ./rule { Rule }
import ./tree { Folder, nearest_rule, top }
import ./window { Day, Window, window_days }

part plan/specs, plan/lemmas, plan/import_rule

pub type PartCount = Int where it >= 1

// The folders at which a part should begin, and whether it should be watched. The top and each
// rule's folder always begin one. The others do while the plan has room, if their rule leaves a
// choice.
pub type Proposal = Map<Size, Bool>

pub type Plan {
  pub readonly parts: List<Part>,
  pub readonly owners: List<Size>,  // the position in `parts` of each folder's part
  pub readonly paces: List<Pace>,   // one for each part
}

pub fn Plan.of(
  estimate: Estimate,
  proposal: Proposal,
  supply: Supply,
  max_parts: PartCount,
) -> Plan {
  proved require estimate.can_watch(supply.watches, rule => needs_watch(rule, supply.min_interval))
  claim result.parts.size <= max_parts + extra_parts(estimate.tree.folders)
  claim result.follows_rules(estimate.tree.folders)
  claim can_all_be_followed(result.parts, supply.min_interval)
  claim result.covers_once(estimate.tree.folders)
  claim result.is_paced(estimate)
  claim result.watches_needed() <= supply.watches
  claim result.watches_needed() == watched_folders(result.parts)
  claim rescans_fit_or_are_rarest(result.parts, supply.scan_micros_per_day)
  claim if estimate.fallback_fits_folders(supply) {
    rescans_fit(result.parts, supply.scan_micros_per_day)
  }

  claim result.watches_nothing_remote(estimate.tree.folders)
  claim result.adds_up(estimate.tree.folders)

  var (parts, owners) = divide(estimate, proposal, max_parts)
  days = daily_changes(estimate, owners, parts.size)
  paces = weigh(edit parts, days)
  proof rules_carry_over(estimate, owners, parts, supply)
  allot(edit parts, supply)

  spec folders = estimate.tree.folders
  prove is_divided(folders, owners, parts)
  prove every id, owner in owners { nearest_root(folders, parts, id) == parts[owner].root } by {
    owner_is_nearest(folders, owners, parts, id)
  }

  prove every at, daily in days {
    daily.count(changes => changes > 0) == active_days(estimate, owners, at)
  }

  proof totals_add_up(owners, parts)
  Plan { parts, owners, paces }
}

// How long a change waits to be noticed, on average.
pub fn Plan.delay(self) -> Duration {
  Duration.from_float_seconds(expected_delay(@parts)) else panic("no part waits over a day")
}

// Returns the parts, and the owner of each folder.
fn divide(
  estimate: Estimate,
  proposal: Proposal,
  max_parts: PartCount,
) -> (List<Part>, List<Size>) {
  claim result.0.size <= max_parts + extra_parts(estimate.tree.folders)
  claim result.1.size == estimate.tree.folders.size
  claim is_divided(estimate.tree.folders, result.1, result.0)
  claim is_divided_by_rule(estimate, result.1, result.0)
  claim is_counted(result.1, result.0)
  claim is_measured(estimate.tree.folders, result.1, result.0)
  claim notes_remote(estimate.tree.folders, result.1, result.0)

  var parts = List<Part>(), owners = List<Size>(), splits_left = max_parts - 1
  for id, folder in estimate.tree.folders {
    invariant owners.size == id
    invariant splits_left >= 0
    invariant parts.size + splits_left
      == max_parts - Int(id == 0) + extra_parts(estimate.tree.folders[..id])
    invariant every owner in owners { owner < parts.size }
    invariant is_measured(estimate.tree.folders, owners, parts)

    rule = estimate.rules[id]
    is_required = id == top or folder.rule is not none
    if is_required or (proposal.has(id) and rule.leaves_choice() and splits_left > 0) {
      if not is_required { splits_left -= 1 }
      is_wanted = proposal.get(id) == true
      owners.push(parts.size)
      parts.push(Part {
        root: id,
        totals: estimate.totals_of(id),
        treatment: if is_wanted { :watched } else { :rescanned(:daily) },
        rule,
      })
    } else {
      owner = owners[folder.parent]
      owners.push(owner)
      parts[owner].totals = parts[owner].totals.plus(estimate.totals_of(id))
    }
  }

  (parts, owners)
}

// Returns each part's changes by day, with no cap.
fn daily_changes(estimate: Estimate, owners: [Size], part_count: Size) -> List<Daily> {
  proved require owners.size == estimate.tree.folders.size
  claim result.size == part_count
  claim every at, daily in result {
    every day in 0..window_days { (daily[day] > 0) == changed_on(estimate, owners, at, day) }
  }

  var days = List.filled(part_count, no_changes)
  for id, folder in estimate.tree.folders {
    invariant every at, daily in days {
      every day in 0..window_days {
        (daily[day] > 0) == changed_on(estimate, owners[..id], at, day)
      }
    }

    add_changes(edit days[owners[id]], folder.changed, estimate.window)
  }

  days
}

// A part is a branch less the parts below it, so it may be quiet where that branch is busy. This
// judges each by its own folders alone, and returns its pace.
fn weigh(edit parts: [Part], days: [Daily]) -> List<Pace> {
  proved require days.size == parts.size
  claim parts.size == (old parts).size and result.size == parts.size
  claim every at, part in parts {
    identical(part, Part {
      ..(old parts)[at],
      totals: Totals {
        ..(old parts)[at].totals,
        changes: borne_out((old parts)[at].totals.changes, days[at]),
      },
    }) and result[at] == pace(days[at])
  }

  for at, daily in days {
    parts[at].totals.changes = borne_out(parts[at].totals.changes, daily)
  }

  days.map(pace)
}
