// Searches for a short division of the tree with a low expected delay.
//
// Finding the best one is a kind of knapsack problem, so this is a heuristic. It starts from each
// of the watch sets that pricing offers, and keeps making the most promising split. A watch has a
// price here too, so that a large branch doesn't take the watches that livelier ones would use
// better. The right price isn't known, so it tries several, and judges every division that it meets
// by the delay that it would really have.
import ./outline { Branch }
import ./parts {
  Part, Supply, Totals, Treatment, allot, expected_delay, longest_interval, needs_watch,
  watches_used,
}
import ./plan { Proposal }
import ./pricing { watch_sets }
import ./rule { Rule }

// A shorter plan is preferred if its delay is at most this many times the best one's.
const brevity_margin = 1.01

// A gain that's smaller than this share of the whole is only an error of rounding.
const rounding_noise = 1e-9

// What a split must gain for each watch that it takes. At 1, spending the whole supply would have
// to end all of the delay that's left.
const prices = [8.0, 2.0, 0.5, 0.1, 0.0]

// Guesses at how much delay a part adds if it isn't watched.
type Regime = scarce_scans | ample_scans | forced_scans(price: F64)

fn Regime.burden(self, totals: Totals, rule: Rule) -> F64 {
  match self {
    // With the best intervals, the delay grows with the sum of this over the rescanned parts.
    :scarce_scans => (totals.changes * F64(totals.scan_micros)).sqrt()
    // Every part has the shortest interval anyway.
    :ample_scans => totals.changes
    // Scans are scarce, and those that a `within` rule forces are taken from the other parts.
    :forced_scans(price) => {
      forced = F64(totals.scan_micros) * F64(longest_interval(rule).scans_per_day - 1)
      Regime.scarce_scans.burden(totals, rule) + price * forced
    }
  }
}

fn regimes(undivided: [Part], supply: Supply) -> List<Regime> {
  var all: List<Regime> = [:scarce_scans, :ample_scans]
  if undivided.any(part => part.rule is :within(_)) {
    // At this price, the whole allowance weighs as much as the whole burden.
    burden = undivided.sum(part => Regime.scarce_scans.burden(part.totals, part.rule))
    all.push(:forced_scans(burden / F64(max(supply.scan_micros_per_day, 1))))
  }

  all
}

// Parts whose roots are positions in the outline, with their treatments allotted.
data Division { parts: List<Part>, delay: F64 }

fn Division.of(take parts: List<Part>, supply: Supply) -> Division {
  if parts.any(part => needs_watch(part.rule, supply.min_interval)) {
    panic("the outline leaves out the folders that need watches")
  }

  allot(edit parts, supply)
  delay = expected_delay(parts)
  Division { parts, delay }
}

// `supply` is for the outline's folders alone. Its roots count as one part between them.
pub fn propose(branches: [Branch], supply: Supply, max_parts: Int) -> Proposal {
  undivided = Draft.new(branches).parts
  var best = Division.of(undivided, supply)
  for regime in regimes(undivided, supply) {
    sets =
      watch_sets(branches, supply.watches, max_parts, (totals, rule) => regime.burden(totals, rule))
    for set in sets {
      start = Draft.watching(branches, set)
      for first in 0..prices.size {
        found = refined(start, regime, prices[first..], supply, max_parts)
        if found.delay < best.delay { best = found }
      }
    }
  }

  shortest = shortened(best, branches, supply)
  Map.of(shortest.parts, part => (branches[part.root].folder, part.treatment == :watched))
}

// Makes every move that gains at each price in turn, and returns the best division along the way.
fn refined(
  take draft: Draft,
  regime: Regime,
  falling_prices: [F64],
  supply: Supply,
  max_parts: Int,
) -> Division {
  var best = Division.of(draft.parts, supply)
  for price in falling_prices {
    while best.delay > 0.0 and draft.best_move(regime, price, supply, max_parts) is some(move) {
      draft.apply(move)
      division = Division.of(draft.parts, supply)
      if division.delay < best.delay { best = division }
    }
  }

  best
}

// A division that's being worked on. Its parts are only watched where that was chosen.
type Draft {
  branches: [Branch],
  parts: List<Part>,
  owners: List<Size>,       // the position in `parts` of each branch's part
  remaining: List<Totals>,  // each branch's totals, less the parts that begin below it
  splits: Size = 0,         // how many parts don't begin at a root
}

fn Draft.new(branches: [Branch]) -> Draft {
  var parts = List<Part>(), owners = List<Size>()
  for root, branch in branches {
    if branch.parent == root {
      owners.push(parts.size)
      parts.push(Part {
        root,
        totals: branch.totals,
        treatment: treatment(false),
        rule: branch.rule,
      })
    } else {
      owners.push(owners[branch.parent])
    }
  }

  Draft { branches, parts, owners, remaining: branches.map(branch => branch.totals) }
}

fn Draft.watching(branches: [Branch], set: [Bool]) -> Draft {
  var draft = Draft.new(branches)
  for at, branch in branches {
    if set[at] != set[branch.parent] { draft.split(at) }
  }

  for edit part in draft.parts { part.treatment = treatment(set[part.root]) }
  draft
}

fn treatment(is_watched: Bool) -> Treatment {
  if is_watched { :watched } else { :rescanned(:daily) }
}

// Makes a branch into a part, unless it is one, and says which side of that split is watched.
data Move { branch: Size, watched: Side }

type Side = inside | outside | neither

// Each move either adds a part or watches one that wasn't, so they come to an end.
fn Draft.best_move(self, regime: Regime, price: F64, supply: Supply, max_parts: Int) -> Move? {
  free_watches = supply.watches - watches_used(@parts)
  burden = @parts.sum(part => if part.treatment == :watched {
    0.0
  } else {
    regime.burden(part.totals, part.rule)
  })

  watch_cost = price * burden / F64(max(supply.watches, 1))

  var best: Move? = none, best_gain = burden * rounding_noise
  for branch, inside in @remaining {
    part = @parts[@owners[branch]]
    was_watched = part.treatment == :watched
    is_split = branch != part.root
    if is_split and 1 + @splits >= max_parts { continue }
    if not is_split and was_watched { continue }

    outside = part.totals.minus(inside)
    room = free_watches + if was_watched { part.totals.folders } else { 0 }
    before = if was_watched {
      watch_cost * F64(part.totals.folders)
    } else {
      regime.burden(part.totals, part.rule)
    }

    for watched in Side.all {
      if not is_split and watched != :inside { continue }

      (covered, burden_left) = match watched {
        :inside => (inside, regime.burden(outside, part.rule))
        :outside => (outside, regime.burden(inside, part.rule))
        :neither =>
          (Totals {}, regime.burden(inside, part.rule) + regime.burden(outside, part.rule))
      }

      gain = before - burden_left - watch_cost * F64(covered.folders)
      if covered.can_be_watched(room) and gain > best_gain {
        (best, best_gain) = (Move { branch, watched }, gain)
      }
    }
  }

  best
}

fn Draft.apply(edit self, move: Move) {
  owner = @owners[move.branch]
  if move.branch != @parts[owner].root {
    @split(move.branch)
    @parts[owner].treatment = treatment(move.watched == :outside)
  }

  @parts[@owners[move.branch]].treatment = treatment(move.watched == :inside)
}

fn Draft.split(edit self, root: Size) {
  (old_owner, new_owner, inside) = (@owners[root], @parts.size, @remaining[root])
  var above = root
  while above != @parts[old_owner].root {
    above = @branches[above].parent
    @remaining[above] = @remaining[above].minus(inside)
  }

  @parts[old_owner].totals = @remaining[above]
  @parts.push(Part {
    root,
    totals: inside,
    treatment: treatment(false),
    rule: @branches[root].rule,
  })

  @splits += 1
  @owners[root] = new_owner
  for branch in root + 1..@branches.size {
    if @owners[branch] == old_owner { @owners[branch] = @owners[@branches[branch].parent] }
  }
}

// Merges away the parts that aren't worth their line in the plan, the least useful first.
fn shortened(take division: Division, branches: [Branch], supply: Supply) -> Division {
  acceptable = division.delay * brevity_margin
  loop {
    size_before = division.parts.size
    losses = division.parts
      .filter(part => branches[part.root].parent != part.root)
      .map(part => (merged(division.parts, part.root, branches, supply).delay, part.root))
    for (_, root) in losses.sorted_by(loss => loss.0) {
      shorter = merged(division.parts, root, branches, supply)
      if shorter.delay <= acceptable { division = shorter }
    }

    if division.parts.size == size_before { return division }
  }
}

// Joins the part that begins at `root`, which has a parent, to the one above it.
fn merged(parts: [Part], root: Size, branches: [Branch], supply: Supply) -> Division {
  var joined = copy parts
  gone = joined.remove(joined.find_where(part => part.root == root) else panic("it's a part"))
  var above = gone.root
  loop {
    above = branches[above].parent
    owner = joined.find_where(part => part.root == above) else continue
    joined[owner].totals = joined[owner].totals.plus(gone.totals)
    return Division.of(joined, supply)
  }
}
