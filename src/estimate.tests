import ./change { Change }
import ./helpers { ending_at, grow, hours }

fn shares_in(tree: Tree) -> List<F64> {
  changes_by_folder(tree, tree.nearest_rules(), ending_at(0))
}

fn is_about(actual: F64, expected: F64) -> Bool { (actual - expected).abs() < 1e-6 }

test "steady work counts in full, and branches add up" {
  var tree = Tree.new()
  hourly = grow(edit tree, top, changed: hours(0, 672))
  daily = grow(edit tree, top, changed: hours(3, 28, 24))
  once = grow(edit tree, top, changed: hours(100, 1))
  changes = shares_in(tree)
  expect [top, hourly, daily, once].map(id => changes[id]) == [0.0, 672.0, 28.0, 1.0]
}

test "a branch that gets a new folder every day is busy, though no folder of it is" {
  var tree = Tree.new()
  for day in 0..28 { _ = grow(edit tree, top, changed: hours(24 * day, 2)) }
  for hour in hours(5, 28, 24) { _ = grow(edit tree, top, changed: [hour]) }
  expect is_about(shares_in(tree).sum(), 56.0)
}

test "an import of 5,000 folders counts once, and takes nothing from a busy neighbor" {
  var tree = Tree.new()
  news = grow(edit tree, top, changed: hours(0, 672))
  archive = grow(edit tree, top)
  for _ in 0..5000 { _ = grow(edit tree, archive, changed: hours(30, 3)) }
  changes = shares_in(tree)
  expect changes[news] == 672.0
  expect is_about(changes[archive..].sum(), 1.0)
}

test "an import into a busy branch counts as two of its ordinary days" {
  var tree = Tree.new()
  _ = grow(edit tree, top, changed: hours(0, 28, 24))
  for _ in 0..5000 { _ = grow(edit tree, top, changed: hours(30, 1)) }
  expect is_about(shares_in(tree).sum(), 29.0)
}

test "an import beside busy branches counts once a day, and takes nothing from them" {
  var tree = Tree.new()
  news = grow(edit tree, top, changed: hours(0, 672))
  wiki = grow(edit tree, top, changed: hours(0, 28, 24))
  for n in 0..200 { _ = grow(edit tree, top, changed: hours(n * 192 / 200, 1)) }
  changes = shares_in(tree)
  expect changes[news] == 672.0 and changes[wiki] == 28.0
  expect is_about(changes[wiki + 1..].sum(), 8.0)
}

type Age = Int where 0 <= it < 700
type Length = Int where 1 <= it <= 193  // An import of 8 days can touch this many hours.

test "no import makes a quiet branch count as much as one that changes every other day" (
  parents: List<u8>,
  earlier: [Age; 4],
  start: Age,
  length: Length,
) {
  var tree = Tree.new()
  busy = grow(edit tree, top, changed: hours(0, 672))
  branch = grow(edit tree, top)
  for parent in parents {
    _ = grow(edit tree, branch + Int(parent) % (tree.folders.size - branch))
  }

  var daily = no_changes
  for id in branch..tree.folders.size {
    for age in earlier { tree.note_change(id, Change { hour: -age }) }
    for hour in hours(start, length) { tree.note_change(id, hour) }
    add_changes(edit daily, tree.folders[id].changed, ending_at(0))
  }

  changes = shares_in(tree)
  expect pace(daily) != :busy
  expect changes[branch..].sum() < 13.001
  expect changes[busy] == 672.0
}

test "wherever busy folders lie in an import, the rest of it counts for one change a day" (
  folders: List<(u8, Bool)>,
  start: Age,
  length: Length,
) {
  var tree = Tree.new(), parents: List<Size> = [top], imported = List<Size>(), busy = List<Size>()
  for (choice, is_busy) in folders {
    parent = parents[Int(choice) % parents.size]
    if is_busy {
      busy.push(grow(edit tree, parent, changed: hours(0, 672)))
    } else {
      imported.push(grow(edit tree, parent, changed: hours(start, length)))
      parents.push(tree.folders.size - 1)
    }
  }

  changes = shares_in(tree)
  expect imported.sum(id => changes[id]) < 9.001
  expect busy.all(id => changes[id] == 672.0)
}

test "a background branch's changes are capped as any other's, and by its own days alone" {
  var tree = Tree.new()
  project = grow(edit tree, top, changed: hours(0, 13, 48))
  build = grow(edit tree, project, changed: hours(0, 672))
  cache = grow(edit tree, project)
  for _ in 0..100 { _ = grow(edit tree, cache, changed: hours(0, 3)) }
  for id in [build, cache] { tree.set_rule(id, :background) }

  changes = shares_in(tree)
  expect changes[project] == 13.0 and changes[build] == 672.0
  expect is_about(changes[cache..].sum(), 1.0)
}
