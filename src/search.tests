import random
import ./change { Change }
import ./estimate { Estimate }
import ./helpers { ending_at, grow, hours }
import ./outline { outline, spare_supply }
import ./parts { scan_micros_per_day }
import ./plan { Plan }
import ./rule { Minutes, Rule }
import ./tree { Folder, Tree, top }

fn every_nth_hour(step: Int) -> List<Change> { hours(0, 672 / step, step) }

fn planned(estimate: Estimate, supply: Supply, max_parts: Size) -> Plan {
  // The plan is given room for any proposal, so that it can't hide one that's too long.
  branches = outline(estimate, supply.min_interval)
  proposal = propose(branches, spare_supply(estimate, supply), max_parts)
  Plan.of(estimate, proposal, supply, Int.max_value())
}

fn described(
  take tree: Tree,
  watches: u16,
  max_parts: Size = 20,
  min_interval: Minutes = 1,
) -> List<Text> {
  estimate = Estimate.of(tree, ending_at(0))
  supply = Supply { watches, scan_micros_per_day: 10_000_000, min_interval }
  plan = planned(estimate, supply, max_parts)
  plan.parts.map(part => "{estimate.tree.path(part.root)} {part.delay() * 2}")
}

test "a tree that fits is one watched part" {
  var tree = Tree.new()
  _ = grow(edit tree, top, "news", 5, every_nth_hour(1))
  _ = grow(edit tree, top, "archive", 5)
  expect described(tree, 11) == [". 0s"]
}

test "the busiest branch is watched, and the others are rescanned as they deserve" {
  var tree = Tree.new()
  _ = grow(edit tree, top, "archive", 2000)
  _ = grow(edit tree, top, "news", 10, every_nth_hour(1))
  _ = grow(edit tree, top, "wiki", 20, every_nth_hour(24))
  expect described(tree, 10, 3) == [". 300s", "archive 43200s", "news 0s"]
}

test "a busy branch is watched without the archives in it" {
  var tree = Tree.new()
  team = grow(edit tree, top, "team", 30, every_nth_hour(2))
  for name in ["old", "older"] { _ = grow(edit tree, team, name, 500) }
  expect described(tree, 31, 3).map(line => line.ends_with(" 0s")) == [true, false, false]
}

test "one busy folder is watched without any of its large subfolders" {
  var tree = Tree.new()
  inbox = grow(edit tree, top, "inbox", 1, every_nth_hour(1))
  for year in 2020..2026 { _ = grow(edit tree, inbox, "{year}", 100) }
  expect described(tree, 2)[0] == ". 0s"
}

test "two small branches beat one that takes every watch" {
  var tree = Tree.new()
  _ = grow(edit tree, top, "archive", 500)
  _ = grow(edit tree, top, "large", 20, every_nth_hour(3))
  for name in ["a", "b"] { _ = grow(edit tree, top, name, 10, every_nth_hour(2)) }
  expect described(tree, 20, 4).filter(line => line.ends_with(" 0s")) == ["a 0s", "b 0s"]
}

test "a bulk import doesn't take the watches of a branch that's in use" {
  var tree = Tree.new()
  _ = grow(edit tree, top, "imported", 100, hours(0, 72))
  wiki = grow(edit tree, top, "wiki", 100)
  for day in 0..20 { tree.note_change(wiki + day, Change { hour: -24 * day }) }
  expect described(tree, 100, 2).has("wiki 0s")
}

test "nor does an import that's spread among the top's own subfolders" {
  var tree = Tree.new()
  _ = grow(edit tree, top, "news", 1, every_nth_hour(1))
  wiki = grow(edit tree, top, "wiki", 200)
  for hour in every_nth_hour(24) { tree.note_change(wiki, hour) }
  for n in 0..200 {
    _ = grow(edit tree, top, "idle{n}", 1, hours(n * 192 / 200, 1))
  }

  expect described(tree, 202, 3).filter(line => line.ends_with(" 0s")) == ["news 0s", "wiki 0s"]
}

test "everything around the remote mounts is watched, and they aren't" {
  var tree = Tree.new()
  _ = grow(edit tree, top, "local", 11_000, every_nth_hour(300))
  for name in ["a", "b", "c"] { _ = tree.add(Folder { name, parent: top, is_remote: true }) }
  expect described(tree, 20_000) == [". 0s", "a 60s", "b 60s", "c 60s"]
}

test "a background cache leaves the watches to the branches that count" {
  var tree = Tree.new()
  tree.set_rule(grow(edit tree, top, "cache", 10, every_nth_hour(1)), :background)
  _ = grow(edit tree, top, "archive", 500)
  _ = grow(edit tree, top, "wiki", 10, every_nth_hour(24))
  expect described(tree, 10, 2) == [". 7200s", "cache 86400s", "wiki 0s"]
}

test "the search only spends the watches that the watch rules leave" {
  var tree = Tree.new()
  tree.set_rule(grow(edit tree, top, "vital", 10), :watch)
  _ = grow(edit tree, top, "large", 15, every_nth_hour(1))
  _ = grow(edit tree, top, "small", 5, every_nth_hour(2))
  _ = grow(edit tree, top, "archive", 500)
  expect described(tree, 15, 3).filter(line => line.ends_with(" 0s")) == ["vital 0s", "small 0s"]
}

test "a within branch is divided, to watch what's busy in it" {
  var tree = Tree.new()
  tree.set_rule(top, :background)
  legal = grow(edit tree, top, "legal", 500)
  tree.set_rule(legal, :within(20))
  _ = grow(edit tree, legal, "open", 5, every_nth_hour(1))
  expect described(tree, 5, 2) == [". 86400s", "legal 900s", "legal/open 0s"]
}

test "some of a within branch is watched, if its rescans would leave no time for the others" {
  var tree = Tree.new()
  legal = grow(edit tree, top, "legal", 1)
  tree.set_rule(legal, :within(1))
  _ = grow(edit tree, legal, "old", 5)
  _ = grow(edit tree, legal, "older", 5)
  _ = grow(edit tree, top, "news", 5, every_nth_hour(1))
  _ = grow(edit tree, top, "wiki", 30, every_nth_hour(1))
  expect described(tree, 5, 2).any(line => line is "legal/old 0s" | "legal/older 0s")
}

test "there's nothing to search for if the rules decide everything" {
  var tree = Tree.new()
  tree.set_rule(top, :watch)
  tree.set_rule(grow(edit tree, top, "cache", 10), :background)
  expect described(tree, 1) == [". 0s", "cache 86400s"]
}

test "the search only spends the watches that a within rule with no interval leaves" {
  var tree = Tree.new()
  tree.set_rule(grow(edit tree, top, "vital", 10), :within(5))
  _ = grow(edit tree, top, "large", 15, every_nth_hour(1))
  _ = grow(edit tree, top, "small", 5, every_nth_hour(2))
  _ = grow(edit tree, top, "archive", 500)
  expect described(tree, 15, 3, min_interval: 15).filter(line => line.ends_with(" 0s"))
    == ["vital 0s", "small 0s"]
}

test "a branch gets no row for rescans that it can't have" {
  var tree = Tree.new()
  _ = grow(edit tree, top, "archive", 90)
  _ = grow(edit tree, top, "news", 5, every_nth_hour(1))
  expect described(tree, 0).size > 1
  expect described(tree, 0, min_interval: 15) == [". 900s"]
}

test "the watches go to the livelier branch, once rescans can't keep up with it" {
  var tree = Tree.new()
  _ = grow(edit tree, top, "news", 1, every_nth_hour(1))
  tree.add_scan_time(grow(edit tree, top, "slow", 1, every_nth_hour(3)), 90_000)
  expect described(tree, 1).has("slow 0s")
  expect described(tree, 1, min_interval: 15) == [". 900s", "news 0s"]
}

fn random_estimate(edit rng: random.Rng, size: Size) -> Estimate {
  var tree = Tree.new()
  for id in 1..size {
    changed = if rng.below(2) == 0 { [] } else { every_nth_hour(1 << rng.below(8)) }
    _ = tree.add(Folder {
      name: "",
      parent: rng.below(id),
      scan_micros: 10 << rng.below(8),
      changed,
    })
  }

  Estimate.of(tree, ending_at(0))
}

test "every plan is short, and its rescans fit or are daily" (
  seed: u64,
  size: u8,
  watches: u8,
  extra_parts: u8,
  allowance: u32,
) {
  var rng = random.new(seed)
  estimate = random_estimate(edit rng, 1 + Int(size) % 40)
  max_parts = 1 + Int(extra_parts)
  plan = planned(estimate, Supply { watches, scan_micros_per_day: allowance }, max_parts)
  expect plan.parts.size <= max_parts
  expect watches_used(plan.parts) <= watches
  expect scan_micros_per_day(plan.parts) <= allowance
    or plan.parts.all(part => part.treatment is :watched | :rescanned(:daily))
}

// Tries every way to divide the tree, and every choice of parts to watch.
fn least_delay(estimate: Estimate, supply: Supply, max_parts: Size) -> F64 {
  size = estimate.tree.folders.size
  var least = F64.infinity()
  for choice in 0..Int(3).pow(size) {
    var proposal: Proposal = Map(), digits = choice
    for id in 0..size {
      if digits % 3 > 0 { proposal[id] = digits % 3 == 2 }
      digits /= 3
    }

    counted = proposal.count((id, _) => id == top or estimate.tree.folders[id].rule is none)
    if proposal.has(top) and counted <= max_parts {
      least = min(least, expected_delay(Plan.of(estimate, proposal, supply, size).parts))
    }
  }

  least
}

// Returns, for each of 200 problems that `draw` makes, how many times the least delay the search's
// is. `draw` gets the problem's number.
fn ratios_to_least(draw: fn(edit random.Rng, Int) -> (Estimate, Supply)) -> List<F64> {
  var rng = random.new(1), ratios = List<F64>()
  for n in 0..200 {
    (estimate, supply) = draw(edit rng, n)
    found = expected_delay(planned(estimate, supply, 4).parts)
    least = least_delay(estimate, supply, 4)
    ratios.push(if found == 0.0 and least == 0.0 { 1.0 } else { found / least })
  }

  ratios
}

test "on small trees the search comes close to trying everything" {
  ratios = ratios_to_least((edit rng, _) => {
    estimate = random_estimate(edit rng, 8)
    (estimate, Supply { watches: rng.below(7), scan_micros_per_day: 20_000 << rng.below(9) })
  })

  expect ratios.count(ratio => ratio <= brevity_margin) >= 150
  expect ratios.count(ratio => ratio <= 1.5) >= 180
}

fn with_random_rules(edit rng: random.Rng, estimate: Estimate) -> Estimate {
  rules: List<Rule> = [:within(1), :within(5), :within(20), :within(120), :background, :auto]
  var tree = copy estimate.tree
  for _ in 0..3 {
    tree.set_rule(rng.below(tree.folders.size), rules[rng.below(rules.size)])
  }

  Estimate.of(tree, ending_at(0))
}

test "with rules too, the search comes close to trying everything" {
  ratios = ratios_to_least((edit rng, _) => {
    estimate = with_random_rules(edit rng, random_estimate(edit rng, 8))
    (estimate, Supply { watches: rng.below(7), scan_micros_per_day: 20_000 << rng.below(7) })
  })

  expect ratios.count(ratio => ratio <= brevity_margin) >= 170
  expect ratios.count(ratio => ratio <= 1.5) >= 190
}

test "with a least interval too, the search comes close to trying everything" {
  times: List<Minutes> = [5, 15, 20, 90, 1440]
  ratios = ratios_to_least((edit rng, n) => {
    estimate = random_estimate(edit rng, 8)
    supply = Supply {
      watches: rng.below(7),
      scan_micros_per_day: 2500 << rng.below(10),
      min_interval: times[n % times.size],
    }

    (estimate, supply)
  })

  expect ratios.count(ratio => ratio <= brevity_margin) >= 160
  expect ratios.count(ratio => ratio <= 1.5) >= 185
}
