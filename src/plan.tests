import ./tree { Folder }

test "any proposal gives each folder to the nearest part above it, within the supply" (
  parents: List<u8>,
  cuts: List<(u8, Bool)>,
  watches: u8,
) {
  var tree = Tree.new()
  for n, parent in parents {
    _ = tree.add(Folder { name: "{n}", parent: Int(parent) % (n + 1) })
  }

  size = tree.folders.size
  proposal = Map.of(cuts, ((id, is_watched)) => (Size(Int(id) % size), is_watched))
  plan = Plan.of(Estimate.of(tree, 0), proposal, Supply { watches, scan_micros_per_day: 500 })

  var counts = Map<Int, Int>()
  for id in 0..size {
    var root = id
    while root != top and not proposal.has(root) { root = tree.folders[root].parent }
    expect plan.parts.count(part => part.root == root) == 1
    expect plan.parts[plan.owners[id]].root == root
    counts.increment(root)
  }

  expect plan.parts.all(part => counts.get(part.root) == part.totals.folders)
  expect plan.owners.count(owner => plan.parts[owner].treatment == :watched) <= watches
}

test "a part's pace leaves out the parts below it" {
  var tree = Tree.new()
  news =
    tree.add(Folder { name: "news", parent: top, changed: List.filled_by(20, day => -24 * day) })
  estimate = Estimate.of(tree, 0)
  supply = Supply { watches: 0, scan_micros_per_day: 0 }
  expect Plan.of(estimate, Map(), supply).paces(estimate) == [:busy]
  expect Plan.of(estimate, Map.of_pairs([(news, false)]), supply).paces(estimate) == [:quiet, :busy]
}
