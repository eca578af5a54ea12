import random
import ./budget { Reserve, ScanLoad }
import ./change { Change }
import ./helpers { ending_at, hours, terms_at }
import ./rule { Minutes }
import ./tree { Folder, Tree }

test "higher limits stop at the one that's enough" {
  expect higher_limits(terms_at(100), 9000) == [200, 400, 10_000]
  expect higher_limits(terms_at(100), 180) == [200]
  expect higher_limits(terms_at(100), 91) == [102]
  expect higher_limits(terms_at(100), 90).is_empty()
  expect higher_limits(terms_at(0), 9) == [10]
}

test "no limit is suggested that the kernel would refuse" {
  expect higher_limits(terms_at(1_000_000_000, :percent(99)), 90_000_000) == [2_000_000_000]
}

test "the delay falls with each raise, until there's none" (
  parents: List<u8>,
  limit: u8,
  drawn: Minutes,
) {
  var tree = Tree.new()
  for n, parent in parents.first_items(30) {
    changed = hours(0, Int(parent) % 28, 24)
    _ = tree.add(Folder { name: "", parent: Int(parent) % (n + 1), scan_micros: 900, changed })
  }

  estimate = Estimate.of(tree, ending_at(0))
  asked = Terms { ..terms_at(limit), min_interval: each(1, drawn) }
  advice = advise(estimate, asked)
  delays = [advice.chosen.delay] + advice.raises.map(raise => raise.best.delay)
  expect delays.reversed().is_sorted()
  expect delays.last() == 0s

  // The administrator who does raise the limit gets what was promised, or can keep an OVER plan.
  for at, raise in advice.raises {
    raised = advise(estimate, Terms { ..asked, limit: raise.limit })
    expect raise.best.delay == min(delays[at], raised.chosen.delay)
  }
}

test "a raised limit's plan has the same least interval" {
  var tree = Tree.new()
  for _ in 0..3 { _ = tree.add(Folder { name: "", parent: 0 }) }

  advice =
    advise(Estimate.of(tree, ending_at(0)), Terms { ..terms_at(1, :watches(0)), min_interval: 120 })
  expect advice.chosen.delay == 45m
  expect advice.raises.map(raise => (raise.limit, raise.best.delay)) == [(2, 30m), (4, 0s)]
}

// A folder that changes in `hours_a_day` hours of `days` days, from `age` days ago back.
data WorkedFolder { parent: u8, rule: Ruling?, work: Work, slowness: UpToSix }
data Work { age: Days, days: Days, hours_a_day: UpToSix }

type Ruling = background | auto | hourly
type Days = Int where 0 <= it <= 28
type UpToSix = Int where 0 <= it <= 6
type WorkedTree = List<WorkedFolder> where 1 <= it.size <= 10

fn Work.changes(self) -> List<Change> {
  List.filled_by(@days, day => hours(24 * (@age % 14 + day), @hours_a_day)).flat_map(day => day)
}

fn tree_of(drawn: [WorkedFolder]) -> Tree {
  var tree = Tree.new()
  for n, folder in drawn {
    id = tree.add(Folder {
      name: "{n}",
      parent: Int(folder.parent) % (n + 1),
      scan_micros: 100 << (2 * folder.slowness),
      changed: folder.work.changes(),
    })

    match folder.rule {
      some(:background) => tree.set_rule(id, :background)
      some(:auto) => tree.set_rule(id, :auto)
      some(:hourly) => tree.set_rule(id, :within(60))
      none => {}
    }
  }

  tree
}

// All that an advice says, to the last digit, apart from the row that begins at this folder.
fn apart_from(root: Size, advice: Advice) -> List<Text> {
  var lines = advice.raises.map(raise => "{raise.limit} {raise.best.delay} {raise.best.is_over}")
  lines.push("{advice.chosen.delay}")
  for at, part in advice.chosen.plan.parts {
    if part.root != root { lines.push("{part} {advice.chosen.plan.paces[at]}") }
  }

  lines
}

test "whatever happens in a background row's folders, the rest of the advice stays as it is" (
  drawn: WorkedTree,
  choice: u8,
  work: Work,
  new_folders: UpToSix,
  limit: UpToSix,
) {
  root = 1 + Int(choice) % drawn.size
  var before = tree_of(drawn)
  before.set_rule(root, :background)
  asked = terms_at(limit, :watches(0))
  advice = advise(Estimate.of(before, ending_at(0)), asked)

  // The row's scan time stays the same, since it comes out of the others' allowance.
  var after = Tree.new()
  for id in 1..before.folders.size {
    var folder = copy before.folders[id]
    if advice.chosen.plan.owners[id] == advice.chosen.plan.owners[root] {
      folder.changed = work.changes()
    }

    if id == root { folder.scan_micros -= new_folders }
    _ = after.add(folder)
  }

  for _ in 0..new_folders {
    _ = after.add(Folder { name: "new", parent: root, changed: work.changes() })
  }

  expect apart_from(root, advise(Estimate.of(after, ending_at(0)), asked))
    == apart_from(root, advice)
}

// The search seldom does worse with more watches, so this takes many trees, with few parts each.
test "a survey at a listed limit is no slower than its row, unless that says OVER" {
  var rng = random.new(1)
  for _ in 0..300 {
    var tree = tree_of(List.filled_by(4 + rng.below(16), _ => WorkedFolder {
      parent: u8(rng.below(4)),
      rule: Ruling.all.get(rng.below(30)).map(rule => rule),
      work: Work { age: 0, days: rng.below(29), hours_a_day: rng.below(7) },
      slowness: rng.below(7),
    }))

    for _ in 0..rng.below(4) { tree.set_remote(rng.below(tree.folders.size), true) }
    reserves: List<Reserve> = [:watches(0), :watches(1), :percent(10)]
    check_promises(Estimate.of(tree, ending_at(0)), Terms {
      limit: 1 + rng.below(8),
      reserve: reserves[rng.below(3)],
      scan_load: ScanLoad { percent: F64(0.1).powi(rng.below(5)) },
      max_parts: 2 + rng.below(5),
      min_interval: 1 + 14 * rng.below(2),
    })
  }
}

test "a half of the limit that the reserve or the rules would refuse is passed over" {
  var tree = Tree.new()
  for n in 0..8 {
    _ = tree.add(Folder { name: "", parent: 0, rule: if n < 3 { :watch } else { none } })
  }

  (estimate, asked) = (Estimate.of(tree, ending_at(0)), terms_at(8, :watches(3)))
  expect parts.watches_used(advise(estimate, asked).chosen.plan.parts) == 5
  check_promises(estimate, asked)
}

fn check_promises(estimate: Estimate, asked: Terms) {
  raises = advise(estimate, asked).raises
  for raise in raises {
    raised = advise(estimate, Terms { ..asked, limit: raise.limit })
    expect raise.best.is_over or raised.chosen.delay <= raise.best.delay
  }

  // A report that listed nothing would keep that rule.
  enough = least_limit(watchable_folders(estimate), asked.reserve)
  for limit in [2 * asked.limit, 4 * asked.limit] {
    expect limit > enough or raises.any(raise => raise.limit == limit)
  }
}
