import codec
import file_details
import system { FakeDisk }
import ./tree { Folder }

with Fs, Disk, FileInfo, FileControl = FakeDisk.new()

// Merges a survey of these top-level folders, and returns what's then known of each.
fn merged(folders: [(Str, List<Hour>)], now: Hour, dates: Dates = :changed) -> List<List<Hour>> {
  var tree = Tree.new()
  for (name, changed) in folders { _ = tree.add(Folder { name, parent: top, changed }) }
  var found = Survey { dates, tree, gaps: [] }
  merge("history", "/site", edit found, now)
  found.tree.folders[1..].map(folder => folder.changed.sorted())
}

test "each folder gets its own earlier changes, once each" {
  _ = merged([("a", [1, 2]), ("b", [3])], 10)
  expect merged([("new", []), ("b", []), ("a", [2, 20])], 20) == [[], [3], [1, 2, 20]]
}

test "a folder keeps its history while it's missing, but nothing outlasts the window" {
  _ = merged([("a", [1, 2])], 10)
  _ = merged([], 20)
  expect merged([("a", [])], 673) == [[2]]
  _ = merged([], 674)
  expect io.read("history") == bytes.encode(History { root: "/site" })
}

test "each kind of date has its own history, and both are forgotten in time" {
  _ = merged([("a", [1])], 10, :changed)
  expect merged([("a", [2])], 10, :modified) == [[2]]
  expect merged([("a", [3])], 10, :changed) == [[1, 3]]
  expect merged([("a", [])], 10, :modified) == [[2]]
  _ = merged([], 675, each(Dates.all))
  expect io.read("history") == bytes.encode(History { root: "/site" })
}

test "a history from before the kinds were kept apart counts as of the default kind" {
  io.save(
    "history",
    codec.from_hex("82b82eb2ae452f73697465621f11d7547e2772990c420102") else panic("it's hex"),
  )
  expect merged([("a", [])], 10, :modified) == [[]]
  expect merged([("a", [])], 10, :changed) == [[1, 2]]
}

test "a clock that's set back erases nothing" {
  _ = merged([("a", [5000])], 5000)
  _ = merged([("a", [])], 0)
  expect merged([("a", [])], 5001) == [[5000]]
}

test "folders of the same name are told apart by their parents" {
  var tree = Tree.new()
  _ = tree.add(Folder { name: "a", parent: tree.add(Folder { name: "a", parent: top }) })
  expect Set.of(folder_keys(tree)).size == 3
}

test "checking writes nothing" {
  check("history", "/site")
  expect not io.exists("history")
}

test "checking finds out that the history can't be saved" {
  io.make_folders("locked")
  file_details.chmod("locked", 0o500)
  expect check(each("locked/history", "nowhere/history"), "/site") fails io.Error { .. }
}

test "a history that's cut short is refused, and left as it is" {
  _ = merged([("a", [1, 2])], 10)
  whole = io.read("history")
  damaged = whole[..each(1..whole.size)]
  io.save("history", damaged)
  expect merged([], 10) fails Refusal.damaged
  expect io.read("history") == damaged
}
