import ./change { Change }
import ./helpers { ending_at, hours }
import ./tree { Folder, Tree, top }

test "a small branch is kept if it's lively or slow" {
  var tree = Tree.new()
  for _ in 0..100 { _ = tree.add(Folder { name: "dull", parent: top }) }
  lively = tree.add(Folder { name: "lively", parent: 7, changed: hours(0, 1) })
  slow = tree.add(Folder { name: "slow", parent: top, scan_micros: 50 })
  expect outline(Estimate.of(tree, ending_at(0)), min_interval: 1, max_branches: 4)
      .map(kept => (kept.folder, kept.parent, kept.totals.folders))
    == [(top, 0, 103), (7, 0, 2), (lively, 1, 1), (slow, 0, 1)]
}

test "every branch comes with its parent" (folders: List<(u8, u16, Bool)>, extra: u8) {
  var tree = Tree.new()
  for n, (parent, scan_micros, has_changed) in folders {
    id = tree.add(Folder { name: "", parent: Int(parent) % (n + 1), scan_micros })
    if has_changed { tree.note_change(id, Change { hour: 0 }) }
  }

  branches = outline(Estimate.of(tree, ending_at(0)), min_interval: 1, max_branches: 1 + Int(extra))
  expect branches[0].folder == top and branches[0].totals.folders == tree.folders.size
  expect branches.all(kept => branches[kept.parent].folder == tree.folders[kept.folder].parent)
}

test "every rule that leaves a choice is a root, and the others' folders take no room" {
  var tree = Tree.new()
  cache = tree.add(Folder { name: "cache", parent: top, rule: :background })
  for _ in 0..100 {
    _ = tree.add(Folder { name: "", parent: cache, scan_micros: 900, changed: hours(0, 1) })
  }

  releases = tree.add(Folder { name: "releases", parent: cache + 1, rule: :auto })
  latest = tree.add(Folder { name: "latest", parent: releases })
  _ = tree.add(Folder { name: "news", parent: top, rule: :watch })
  legal = tree.add(Folder { name: "legal", parent: top, rule: :within(20) })
  estimate = Estimate.of(tree, ending_at(0))
  expect outline(estimate, min_interval: 1, max_branches: 2)
      .map(kept => (kept.folder, kept.parent, kept.totals.folders))
    == [(top, 0, 1), (releases, 1, 2), (latest, 1, 1), (legal, 3, 1)]

  expect spare_supply(estimate, Supply { watches: 5, scan_micros_per_day: 100_000 })
    == Supply { watches: 4, scan_micros_per_day: 9_999 }
}
