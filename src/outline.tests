import ./tree { Folder, Tree, top }

test "a small branch is kept if it's lively or slow" {
  var tree = Tree.new()
  for _ in 0..100 { _ = tree.add(Folder { name: "dull", parent: top }) }
  lively = tree.add(Folder { name: "lively", parent: 7, changed: [0] })
  slow = tree.add(Folder { name: "slow", parent: top, scan_micros: 50 })
  expect outline(Estimate.of(tree, 0), 4)
      .map(kept => (kept.folder, kept.parent, kept.totals.folders))
    == [(top, 0, 103), (7, 0, 2), (lively, 1, 1), (slow, 0, 1)]
}

test "every branch comes with its parent" (folders: List<(u8, u16, Bool)>, extra: u8) {
  var tree = Tree.new()
  for n, (parent, scan_micros, has_changed) in folders {
    id = tree.add(Folder { name: "", parent: Int(parent) % (n + 1), scan_micros })
    if has_changed { tree.note_change(id, 0) }
  }

  branches = outline(Estimate.of(tree, 0), 1 + Int(extra))
  expect branches[0].folder == top and branches[0].totals.folders == tree.folders.size
  expect branches.all(kept => branches[kept.parent].folder == tree.folders[kept.folder].parent)
}
