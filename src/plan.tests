import ./change { Change }
import ./helpers { ending_at, grow, hours }
import ./tree { Tree }

test "any proposal gives each folder to the nearest part above it, within the supply" (
  parents: List<u8>,
  cuts: List<(u8, Bool)>,
  watches: u8,
) {
  var tree = Tree.new()
  for n, parent in parents {
    _ = tree.add(Folder { name: "{n}", parent: Int(parent) % (n + 1) })
  }

  size = tree.folders.size
  proposal = Map.of(cuts, ((id, is_watched)) => (Size(Int(id) % size), is_watched))
  plan = Plan.of(
    Estimate.of(tree, ending_at(0)),
    proposal,
    Supply { watches, scan_micros_per_day: 500 },
    size,
  )

  var counts = Map<Int, Int>()
  for id in 0..size {
    var root = id
    while root != top and not proposal.has(root) { root = tree.folders[root].parent }
    expect plan.parts.count(part => part.root == root) == 1
    expect plan.parts[plan.owners[id]].root == root
    counts.increment(root)
  }

  expect plan.parts.all(part => counts.get(part.root) == part.totals.folders)
  expect plan.owners.count(owner => plan.parts[owner].treatment == :watched) <= watches
}

test "a part's pace leaves out the parts below it" {
  var tree = Tree.new()
  news = tree.add(Folder { name: "news", parent: top, changed: hours(0, 20, 24) })
  estimate = Estimate.of(tree, ending_at(0))
  supply = Supply { watches: 0, scan_micros_per_day: 0 }
  expect Plan.of(estimate, Map(), supply, 2).paces == [:busy]
  expect Plan.of(estimate, Map.of_pairs([(news, false)]), supply, 2).paces == [:quiet, :busy]
}

const no_supply = Supply { watches: 0, scan_micros_per_day: 0 }

// Returns the pace of each part, and the changes that it counts for.
fn weighed(take tree: Tree, roots: [Size]) -> List<(Pace, F64)> {
  proposal = Map.of(roots, root => (root, false))
  plan = Plan.of(Estimate.of(tree, ending_at(0)), proposal, no_supply, 1 + roots.size)
  List.filled_by(plan.parts.size, at => (plan.paces[at], plan.parts[at].totals.changes))
}

test "an import isn't made busy by neighbors that are only busy together" {
  var tree = Tree.new()
  weeks = [0, 1, 2, 3].map(week => grow(edit tree, top, changed: hours(168 * week, 168)))
  for n in 0..200 { _ = grow(edit tree, top, changed: hours(n * 192 / 200, 1)) }
  expect weighed(tree, weeks)[0] == (:occasional, 9.0)
}

test "watches go by what the rows count for, and not by their folders' shares" {
  var tree = Tree.new()
  for hour in 0..192 { tree.note_change(top, Change { hour: -hour }) }
  neighbors = List.filled_by(100, n => grow(edit tree, top, changed: hours(192 + 24 * (n % 20), 1)))
  wiki = grow(edit tree, top, changed: hours(0, 28, 24))
  proposal = Map.of(neighbors + [wiki], root => (root, false))
  plan = Plan.of(Estimate.of(tree, ending_at(0)), proposal, Supply { ..no_supply, watches: 1 }, 102)
  expect plan.parts.filter(part => part.treatment == :watched).map(part => part.root) == [wiki]
}

test "a busy part counts for each of its days, though an import diluted its folders' shares" {
  var tree = Tree.new()
  for day in 9..14 { tree.note_change(top, Change { hour: -24 * day }) }
  _ = grow(edit tree, top, changed: hours(0, 9, 24))
  imported = List.filled_by(100, _ => grow(edit tree, top, changed: hours(0, 9, 24)))
  expect weighed(tree, imported)[0] == (:busy, 14.0)
}

test "an import counts for two ordinary days of its part, not of the branch around it" {
  var tree = Tree.new()
  for day in 0..28 { tree.note_change(top, Change { hour: -24 * day }) }
  weeks = [0, 1, 2, 3].map(week => grow(edit tree, top, changed: hours(168 * week, 168)))
  for _ in 0..200 { _ = grow(edit tree, top, changed: hours(0, 1)) }
  expect weighed(tree, weeks)[0] == (:busy, 30.0)
}

test "a part that never changed still counts for its share of the unseen change" {
  var tree = Tree.new()
  expect weighed(tree, []) == [(:quiet, 1.0)]
  idle = grow(edit tree, top)
  expect weighed(tree, [idle]) == [(:quiet, 0.5), (:quiet, 0.5)]
}

test "a background rule inside a background branch gets a share, and makes no other smaller" {
  var tree = Tree.new()
  outer = grow(edit tree, top, size: 3)
  inner = grow(edit tree, outer, size: 3)
  for id in [outer, inner] { tree.set_rule(id, :background) }
  expect weighed(tree, []) == [(:quiet, 0.5), (:quiet, 0.5), (:quiet, 0.5)]
}

test "a proposal that's too long is cut short, and still covers every folder" {
  var tree = Tree.new()
  proposal = Map.of(List.filled_by(4, _ => grow(edit tree, top)), root => (root, false))
  expect Plan.of(Estimate.of(tree, ending_at(0)), proposal, no_supply, 3).owners == [0, 1, 2, 0, 0]
}

test "each rule begins a part that's extra to the limit, and only some rules' branches are divided" {
  var tree = Tree.new()
  rules: List<Rule> = [:watch, :background, :within(20), :auto]
  for rule in rules {
    root = tree.add(Folder { name: "", parent: top, rule })
    _ = tree.add(Folder { name: "", parent: root })
  }

  estimate = Estimate.of(tree, ending_at(0))
  everywhere = Map.of(List.filled_by(9, id => Size(id)), root => (root, false))
  supply = Supply { ..no_supply, watches: 2 }
  expect Plan.of(estimate, everywhere, supply, 1).owners == [0, 1, 1, 2, 2, 3, 3, 4, 4]
  expect Plan.of(estimate, everywhere, supply, 2).owners == [0, 1, 1, 2, 2, 3, 4, 5, 5]
  expect Plan.of(estimate, everywhere, supply, 9).parts.map(part => part.delay() * 2)
    == [24h, 0s, 24h, 15m, 15m, 24h, 24h]
}

test "the nearest rule applies, and the top's takes no extra part" {
  var tree = Tree.new()
  tree.set_rule(top, :background)
  outer = tree.add(Folder { name: "", parent: top, rule: :auto })
  middle = tree.add(Folder { name: "", parent: outer })
  _ = tree.add(Folder { name: "", parent: middle, rule: :within(60) })
  _ = grow(edit tree, top)
  plan = Plan.of(Estimate.of(tree, ending_at(0)), Map.of_pairs([(middle, false)]), no_supply, 1)
  expect plan.owners.map(owner => plan.parts[owner].rule)
    == [:background, :auto, :auto, :within(60), :background]
  expect plan.parts.size == 3
}
