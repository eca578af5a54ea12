import codec
import ./advice { advise }
import ./budget { ScanLoad, Watches }
import ./helpers { ending_at, hours }
import ./rulebook { Rulebook }
import ./tree { Folder, Tree, top }

// Reads a path back from a table's last column, as someone who can't see its padding would.
fn read_back(path: Str) -> List<u8> {
  line = unicode.format_table([["", path_text(path)]], [])
  var bytes = List<u8>()
  for at, piece in line.trim().split_text(`\x`) {
    if at == 0 {
      bytes.extend(piece)
    } else {
      bytes.append(codec.from_hex(piece[..2]) else panic("an escape has two digits"))
      bytes.extend(piece[2..])
    }
  }

  bytes
}

test "a printed path gives back the path's bytes" (bytes: List<u8>) {
  expect read_back(system.decode_file_name(bytes)) == bytes
}

test "a printed path names its folder in a rule" (drawn: List<u8>, end: Char) {
  bytes = concat([drawn.filter(byte => byte != '/'), each("", " ", "\u{a0}", `\x20`, "{end}")])
  name = system.decode_file_name(bytes)
  if name is "" | "." | ".." or name.has('/') { return }  // No folder has such a name.

  var tree = Tree.new()
  outer = tree.add(Folder { name, parent: top })
  inner = tree.add(Folder { name, parent: outer })
  rules = "watch {path_text(tree.path(outer))}\nauto {path_text(tree.path(inner))}\n"
  expect Rulebook.parse(rules).mark(edit tree).is_empty()
  expect tree.folders.map(folder => folder.rule) == [none, :watch, :auto]
}

test "no character is lost or replaced in print" {
  for code in 1..0x1_0000 {
    char = Char.of(u32(code)) else continue
    expect read_back(system.decode_file_name("{char}")) == "{char}".bytes
  }
}

// The simulated disk lists every folder at once, so main's tests can't tell these times apart.
test "the times are those of each row's folders, and of the whole tree" {
  var tree = Tree.new()
  tree.add_scan_time(top, 1_000_000)
  _ = tree.add(Folder { name: "archive", parent: top, scan_micros: 20_000_000 })
  hourly = hours(0, 672)
  _ = tree.add(Folder { name: "news", parent: top, scan_micros: 4_000_000, changed: hourly })

  estimate = Estimate.of(tree, ending_at(0))
  terms = Terms {
    limit: 1,
    reserve: :watches(0),
    scan_load: ScanLoad { percent: 0.01 },
    max_parts: 2,
  }

  expect report("site", estimate, [], terms, advise(estimate, terms)) == """
    Surveyed 3 folders in site. A full scan takes 25 s.

    Action             Folders  Scan  Changes/day  Pace   Branch
    rescan every 24 h        2  21 s         <0.1  quiet  .
    watch                    1   4 s           24  busy   news
    Each folder belongs to the nearest listed branch at or above it.

    Watches: 1 of 1, with 0 set aside for growth.
    Rescans: 21 s a day, OVER the 8.6 s allowed, though none is more than daily.
    Expected delay: 42.8 s until a change is noticed.

    Raised limit  Expected delay    Gain
               2          21.4 s  21.4 s  with rescans OVER the time allowed
               3             0 s  42.8 s

    """
}

// Returns the lines of a report's table of raised limits.
fn raised_rows(estimate: Estimate, terms: Terms) -> List<Text> {
  text = report("site", estimate, [], terms, advise(estimate, terms))
  table_text = text.cut_text("Raised limit").1 else return []
  table_text.lines()[1..].map(line => copy line.trim())
}

// The rescans may take 8.64 s a day.
fn tight_terms(limit: Watches) -> Terms {
  Terms { limit, reserve: :watches(0), scan_load: ScanLoad { percent: 0.01 }, max_parts: 20 }
}

test "a gain that takes more rescanning than is allowed says so" {
  var tree = Tree.new()
  _ = tree.add(Folder { name: "archive", parent: top, scan_micros: 20_000_000 })
  hourly = hours(0, 672)
  for name in ["a", "b", "c", "d"] {
    _ = tree.add(Folder { name, parent: top, scan_micros: 500_000, changed: hourly })
  }

  // With one watch or two the archive has one. With four they all go to the others.
  estimate = Estimate.of(tree, ending_at(0))
  terms = tight_terms(1)
  expect report("site", estimate, [], terms, advise(estimate, terms)).contains(" a day, within ")
  expect raised_rows(estimate, terms).map(line => line.contains("OVER")) == [false, true, false]
}

data TimedFolder { parent: u8, slowness: u8, changes: u8 }

type TimedTree = List<TimedFolder> where it.size <= 12

test "each raised limit has the delay and the verdict of a plan that fits it" (
  drawn: TimedTree,
  limit: u8,
) {
  var tree = Tree.new()
  for n, folder in drawn {
    _ = tree.add(Folder {
      name: "{n}",
      parent: Int(folder.parent) % (n + 1),
      scan_micros: 100_000 << (folder.slowness % 9),
      changed: hours(0, folder.changes, 2),
    })
  }

  (estimate, terms) = (Estimate.of(tree, ending_at(0)), tight_terms(Int(limit) % 5))
  raises = advise(estimate, terms).raises
  limits = [terms.limit] + raises.map(raise => raise.limit)
  for at, line in raised_rows(estimate, terms) {
    expect limits[..at + 2].any(lower => {
      advice = advise(estimate, tight_terms(lower))
      is_over = scan_micros_per_day(advice.chosen.plan.parts) > 8_640_000
      advice.chosen.delay == raises[at].best.delay and is_over == line.contains("OVER")
    })
  }
}

// No plan for two watches may be OVER, and the one that fits is slower.
test "a raised limit shows no longer delay, even where its own plan has to fit" {
  var tree = Tree.new()
  hourly = hours(0, 672)
  _ = tree.add(Folder { name: "news", parent: top, scan_micros: 4_000_000, changed: hourly })
  legal = tree.add(Folder { name: "legal", parent: top, scan_micros: 500_000, rule: :within(1) })
  _ = tree.add(Folder { name: "old", parent: legal, scan_micros: 500_000 })

  estimate = Estimate.of(tree, ending_at(0))
  (now, raised) = (advise(estimate, tight_terms(1)), advise(estimate, tight_terms(2)))
  expect scan_micros_per_day(raised.chosen.plan.parts) <= 8_640_000
    and raised.chosen.delay > now.chosen.delay
  expect now.raises.map(raise => (raise.limit, raise.best.delay, raise.best.is_over))
    == [(2, now.chosen.delay, true), (4, 0s, false)]
}
