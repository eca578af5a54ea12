// Finds sets of branches to watch, by putting a price on each watch and on each part.
//
// At given prices the cheapest set can be found exactly, in one pass up the tree and one down. So
// this sees what splitting step by step can't: that a busy folder would fit if several of its
// subfolders were left out.
import ./outline { Branch }
import ./parts { Totals }
import ./rule { Rule }

// Says for each branch whether its own folders are watched, which are those in no branch below it.
pub type WatchSet = List<Bool>

// The price of a part is halved this many times, from the whole burden down.
const part_prices = 20

// The price of a watch is searched for between these shares of the whole burden.
const cheapest_watch = 1e-15
const dearest_watch = 2.0
const bisections = 20

// Returns different sets that fit the limits, from the simplest on. The first is empty. `burden`
// says how bad it is to leave some folders unwatched.
pub fn watch_sets(
  branches: [Branch],
  watches: Int,
  max_parts: Int,
  burden: fn(Totals, Rule) -> F64,
) -> List<WatchSet> {
  var own = branches.map(branch => branch.totals)
  for at, branch in branches {
    if branch.parent != at { own[branch.parent] = own[branch.parent].minus(branch.totals) }
  }

  burdens = List.filled_by(own.size, at => burden(own[at], branches[at].rule))
  whole = burdens.sum()
  stakes = List.filled_by(own.size, at => Stake {
    parent: branches[at].parent,
    folders: own[at].folders,
    burden: burdens[at] / whole,
    is_remote: own[at].remote_folders > 0,
  })

  var sets: List<WatchSet> = [List.filled(stakes.size, false)]
  for halvings in 1..=part_prices {
    set = largest_affordable(stakes, watches, F64(0.5).powi(halvings))
    if part_count(stakes, set) <= max_parts { sets.push_unique(set) }
  }

  sets
}

// A branch's own folders, and their share of the whole burden.
data Stake { parent: Size, folders: Size, burden: F64, is_remote: Bool = false }

// A root is its own parent, so the parts that rules begin aren't counted.
fn part_count(stakes: [Stake], set: [Bool]) -> Int {
  var count = 1
  for at, stake in stakes { count += Int(set[at] != set[stake.parent]) }
  count
}

// Returns the set at the lowest price of a watch at which there are enough of them.
fn largest_affordable(stakes: [Stake], watches: Int, part_price: F64) -> WatchSet {
  var too_low = cheapest_watch, high_enough = dearest_watch, best = List.filled(stakes.size, false)
  for _ in 0..bisections {
    watch_price = (too_low * high_enough).sqrt()
    set = cheapest(stakes, watch_price, part_price)
    var used = 0
    for at, stake in stakes {
      if set[at] { used += stake.folders }
    }

    if used <= watches { (high_enough, best) = (watch_price, set) } else { too_low = watch_price }
  }

  best
}

fn cheapest(stakes: [Stake], watch_price: F64, part_price: F64) -> WatchSet {
  // What a branch saves if its top is watched. A child that would rather differ from its parent
  // can, for the price of a part, so it sways the parent by no more than that.
  var savings = stakes.map(stake => {
    if stake.is_remote { -F64.infinity() } else { stake.burden - watch_price * F64(stake.folders) }
  })

  for at in reverse 1..stakes.size {
    parent = stakes[at].parent
    if parent != at {
      savings[parent] += savings[at].clamp(-part_price, part_price)
    }
  }

  var set: WatchSet = []
  for at, saving in savings {
    is_own_choice = stakes[at].parent == at or saving.abs() > part_price
    set.push(if is_own_choice { saving > 0.0 } else { set[stakes[at].parent] })
  }

  set
}
