import codec
import file_details
import system { FakeDisk }
import ./activity { add_changes, no_changes, pace }
import ./change { hour_of }
import ./helpers { ending_at, in_hours, zone_of }
import ./survey { Dates, Gap }
import ./tree { Folder }

with Fs, Disk, FileInfo, FileControl = FakeDisk.new()

// Merges a survey of these top-level folders, and returns what's then known of each.
fn merged(
  folders: [(Str, List<Hour>)],
  now: Hour,
  dates: Dates = :changed,
  take gaps: List<Gap> = [],
) -> List<List<Hour>> {
  var tree = Tree.new()
  for (name, changed) in folders {
    _ = tree.add(Folder { name, parent: top, changed: in_hours(changed) })
  }

  var found = Survey { dates, started: now, tree, gaps }
  merge("history", "/site", edit found, ending_at(now))
  found.tree.folders[1..].map(folder => folder.changed.map(change => change.hour).sorted())
}

test "each folder gets its own earlier changes, once each" {
  _ = merged([("a", [1, 2]), ("b", [3])], 10)
  expect merged([("new", []), ("b", []), ("a", [2, 20])], 20) == [[], [3], [1, 2, 20]]
}

test "a folder keeps its history while it's missing, but nothing outlasts 29 days" {
  _ = merged([("a", [1, 2])], 10)
  _ = merged([], 20)
  expect merged([("a", [])], 697) == [[2]]
  _ = merged([], 698)
  expect io.read("history") == bytes.encode(History { root: "/site", surveyed: 698 })
}

// The hours until the next survey, and how long before it someone worked.
data Wait { hours: UpToAWeek, worked: List<u8> }

type UpToAWeek = Int where 1 <= it <= 168
type Waits = List<Wait> where 1 <= it.size <= 12

test "surveyed at least weekly, all work counts, and no import is busy whatever its ctimes" (
  waits: Waits,
  arrival: u8,
) {
  var now: Hour = 0, worked: List<Hour> = [-600, -30], imported = List<Hour>()
  _ = merged([("work", worked), ("archive", [])], now)
  for at, wait in waits {
    now += wait.hours
    for before in wait.worked { worked.push_unique(now - Int(before) % (wait.hours + 1)) }
    if at == Int(arrival) % waits.size { imported = List.filled_by(672, age => now - age) }

    // A survey only reads the dates of the last 29 days.
    recent = worked.filter(hour => now - hour < 696)
    known = merged([("work", recent), ("archive", imported.filter(hour => now - hour < 696))], now)
    var daily = no_changes
    add_changes(edit daily, in_hours(known[1]), ending_at(now))
    expect known[0] == recent.sorted()
    expect daily.count(changes => changes > 0) <= 9 and pace(daily) != :busy
  }
}

test "a ctime that the last survey missed is believed if it's at most a day older" {
  _ = merged([], 500)
  expect merged([("a", [475, 476, 501])], 510) == [[476, 501]]
}

test "a late mtime is believed, and a survey by mtime vouches for no ctime" {
  _ = merged([], 500, :modified)
  expect merged([("a", [100])], 510, each(Dates.all)) == [[100]]
}

test "what an error hid from one survey counts in the next" {
  _ = merged([], 100)
  _ = merged([], 500, gaps: [Gap { path: "a", reason: :other }])
  expect merged([("a", [200])], 510) == [[200]]
}

fn error_at(path: Str, may_be_file: Bool = false) -> Gap {
  Gap { path, reason: :other, may_be_file }
}

test "an error excuses only its own branch, for as long as it lasts" {
  _ = merged([], 100)
  for now in [300, 500] { _ = merged([], now, gaps: [error_at("a")]) }
  expect merged([("a", [50, 200]), ("b", [200])], 510) == [[200], []]
  expect merged([("a", [400])], 520) == [[200]]
}

test "an error in the first survey excuses every date of its branch" {
  _ = merged([], 500, gaps: [error_at("a")])
  expect merged([("a", [50]), ("b", [50])], 510) == [[50], []]
}

test "a branch that was denied starts afresh" {
  _ = merged([], 100)
  _ = merged([], 500, gaps: [Gap { path: "a", reason: :denied }])
  expect merged([("a", [200])], 510) == [[]]
}

// Returns when the top, `a`, `a/b` and `a/b/c` were last read, after surveys at 100, 200 and so on.
fn read_after(surveys: [List<Gap>]) -> List<Int> {
  var tree = Tree.new(), history = History { root: "/site", surveyed: 0 }
  for parent, name in ["a", "b", "c"] { _ = tree.add(Folder { name, parent }) }
  for at, gaps in surveys {
    var found = Survey { dates: :changed, started: 100 * (at + 1), tree: Tree.new(), gaps }
    history.merge(edit found, ending_at(found.started))
  }

  history.last_reads().by_folder(tree).filter_map(hour => hour.map(known => Int(known)))
}

test "each folder goes by the last survey that no error hid it from" {
  expect read_after([[error_at("a/b")], [error_at("a")]]) == [200, 100, 0, 0]
  expect read_after([[error_at("a")], [error_at("a/b")]]) == [200, 200, 0, 0]
  expect read_after([[error_at("a/b")], [], [error_at("a")]]) == [300, 200, 200, 200]
  expect read_after([[error_at("file", true), error_at("a/b/file", true)]]) == [0, 100, 0, 100]
}

test "what changes behind a long survey counts in the next" {
  var found = Survey { dates: :changed, started: 400, tree: Tree.new(), gaps: [] }
  merge("history", "/site", edit found, ending_at(500))
  expect merged([("a", [401])], 510) == [[401]]
}

test "a survey from the future hides no change" {
  _ = merged([], 5000)
  expect merged([("a", [100])], 500) == [[100]]
}

test "each kind of date has its own history, and both are forgotten in time" {
  _ = merged([("a", [1])], 10, :changed)
  expect merged([("a", [2])], 10, :modified) == [[2]]
  expect merged([("a", [3])], 10, :changed) == [[1, 3]]
  expect merged([("a", [])], 10, :modified) == [[2]]
  (dates, surveyed) = each((Dates.changed, 699), (Dates.modified, 10))
  _ = merged([], 699, dates)
  expect io.read("history") == bytes.encode(History { root: "/site", surveyed })
}

test "a history from before the kinds were kept apart counts as of the default kind" {
  io.save(
    "history",
    codec.from_hex("82b82eb2ae452f73697465621f11d7547e2772990c420102") else panic("it's hex"),
  )
  expect merged([("a", [])], 10, :modified) == [[]]
  expect merged([("a", [])], 10, :changed) == [[1, 2]]
}

// Changing a key's hash or a field's name would strand the histories that are already saved.
test "the bytes of a history stay as they are" {
  _ = merged([("a", [90])], 100)
  _ = merged([("a", [95])], 100, :modified)
  _ = merged([], 200, gaps: [error_at("a/b", may_be_file: true)])
  expect codec.hex(io.read("history"))
    == "860000b82efa5bb2ae77de90e502452f7369746518c8621f11d7547e2772990ca1020c9a5cab185a"
      + "620000621f11d7547e2772990ca1020c9a5cab185f620000641fc78a5f83261d327882fa5b87f118"
      + "64eb03000000000000000011d7547e2772990cc78a5f83261d32781f5184db94617d862d82fa5b87"
      + "f11864eb03000000000000000011d7547e2772990c5184db94617d862d"
}

test "a clock that's set back erases nothing" {
  _ = merged([("a", [5000])], 5000)
  _ = merged([("a", [])], 0)
  expect merged([("a", [])], 5001) == [[5000]]
}

test "folders of the same name are told apart by their parents" {
  var tree = Tree.new()
  _ = tree.add(Folder { name: "a", parent: tree.add(Folder { name: "a", parent: top }) })
  expect Set.of(folder_keys(tree)).size == 3
}

test "checking writes nothing" {
  check("history", "/site")
  expect not io.exists("history")
}

test "checking finds out that the history can't be saved" {
  io.make_folders("locked")
  file_details.chmod("locked", 0o500)
  expect check(each("locked/history", "nowhere/history"), "/site") fails io.Error { .. }
}

test "a history that's cut short is refused, and left as it is" {
  _ = merged([("a", [1, 2])], 10)
  whole = io.read("history")
  damaged = whole[..each(1..whole.size)]
  io.save("history", damaged)
  expect merged([], 10) fails Refusal.damaged
  expect io.read("history") == damaged
}

// Merges a survey of the top alone, and returns what's then known of it.
fn merged_top(changed: [Change], window: Window, dates: Dates = :changed) -> List<Change> {
  var found = Survey { dates, started: window.now, tree: Tree.new(), gaps: [] }
  for change in changed { found.tree.note_change(top, change) }
  merge("history", "/site", edit found, window)
  found.tree.folders[top].changed.sorted_by(change => change.hour)
}

test "a history of whole hours still counts, and a file's date gives an hour its seconds" {
  hours = Map<FolderKey, List<Hour>>.of_pairs([(0, [100, 200])])
  saved = HistoryV1 { root: "/site", changed: hours, modified: hours, surveyed: 500 }
  io.save("history", bytes.encode(saved))

  (dates, exact) = (each(Dates.all), Change { hour: 100, seconds: (2400, 2400) })
  expect merged_top([exact], ending_at(510), dates) == [exact, Change { hour: 200 }]
  expect merged_top([], ending_at(520), dates) == [exact, Change { hour: 200 }]
  expect merged([("moved", [300])], 530, :changed) == [[]]
}

test "a folder that's moved in between weekly surveys counts for nine dates, in any zone" {
  local = zone_of(each("UTC0", "IST-5:30", "EST5EDT,M3.2.0,M11.1.0"))
  for step in 0..4 * 24 * 10 {
    earlier = Moment.from_seconds(1_804_291_200) + step * 15m  // from 6 March 2027
    week_on = local.to_local(earlier).plus(7 * 24h) else panic("it's in 2027")
    :unique(now) = local.to_moment(week_on) else continue

    var history = History { root: "/site", surveyed: hour_of(earlier) }
    var found = Survey { dates: :changed, started: hour_of(now), tree: Tree.new(), gaps: [] }
    for age in 0..2 * 24 * 10 { found.tree.note_change(top, Change.at(now - age * 30m)) }

    window = Window.of(local, now)
    history.merge(edit found, window)
    var daily = no_changes
    add_changes(edit daily, found.tree.folders[top].changed, window)
    expect daily.count(changes => changes > 0) <= 9
    expect found.tree.folders[top].changed.any(change => change.hour == hour_of(earlier) - 22)
  }
}
