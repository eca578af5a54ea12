import file_details
import system { FakeDisk, FileTime }
import tasks
import ./helpers { backdate }

fn disk_with(files: [Str]) -> FakeDisk {
  var disk = FakeDisk.new()
  for file in files { disk.files["site/{file}"] = [] }
  disk
}

with Fs, Disk, FileInfo, FileControl = disk_with(["a/b/file", "a/c/file", "d/file", "file"])

fn Survey.paths(self) -> List<Text> { List.filled_by(@tree.folders.size, id => @tree.path(id)) }

test "every folder is found once" {
  found = survey("site")
  expect found.paths() == [".", "a", "a/b", "a/c", "d"]
  expect found.gaps.is_empty()
}

test "a link is followed only if it's the top" {
  file_details.make_symlink("/here/site", "site/a/loop")
  file_details.make_symlink("/here/site/a", "shortcut")
  expect survey("shortcut").paths() == [".", "b", "c"]
}

test "a folder that can't be listed is left out, and named" {
  file_details.chmod("site/a/b", 0)
  found = survey("site")
  expect found.paths() == [".", "a", "a/c", "d"]
  expect found.gaps == [Gap { path: "a/b", reason: :denied }]
  expect found.is_complete()
}

test "a folder that can be listed but not entered is kept, without its subfolders" {
  Fs.files["site/a/a/file"] = []
  file_details.chmod("site/a", 0o400)
  found = survey("site")
  expect found.paths() == [".", "a", "d"]
  expect found.gaps.map(gap => gap.path) == ["a/a", "a/b", "a/c"]
}

test "a top that can't be listed fails the survey" {
  file_details.chmod("site", each(0, 0o300))
  expect survey("site") fails io.Error { reason: :denied, .. }
}

test "whichever call fails, no folder is lost in silence" {
  Fs.failing_calls = [each(0..60)]
  found = survey("site") catch _ { return }
  expect found.paths() == [".", "a", "a/b", "a/c", "d"] or not found.is_complete()
}

// The disk's calls don't let another task run, so this removes things from inside the walk.
test "what's removed during the survey is no error, and all that stays is found" {
  var walk = Walk { dates: :changed, tree: Tree.new(), timed_until: Clock.monotonic() }
  var events_left = each(0..12)
  file_trees.walk_in(io.Folder.open_to_read("site"), entry => {
    if events_left == 0 {
      io.remove("site/file")
      io.remove_tree("site/a/b")
    }

    events_left -= 1
    walk.visit(entry)
  })

  found = Survey { dates: :changed, started: 0, tree: walk.tree, gaps: walk.gaps }
  expect found.paths().filter(path => path != "a/b") == [".", "a", "a/c", "d"]
  expect found.gaps.is_empty()
}

// Other people, who add a file to each of these folders now and then while a survey runs. They act
// when it reads the clock, which it does for each date.
type Colleagues { folders: List<Text>, readings: Int = 0 }

Colleagues is Clock {
  fn now(edit self) -> Moment {
    @readings += 1
    if @readings % 25 == 0 {
      for folder in @folders { Fs.write_file("site/{folder}/new{@readings}", "") }
    }

    Clock.now()
  }

  forward monotonic, monotonic_micros
}

test "a new file above a deep branch doesn't hide that branch's neighbors" {
  Fs.write_file("site/a/b{"/deep".repeat(100)}/file", "")
  found = with Clock = Colleagues { folders: ["a"] } { survey("site") }
  expect found.paths().has("a/c") and found.tree.folders.size == 105
  expect found.gaps.is_empty()
}

// A chain of folders, which starts from one that was drawn before it.
data Chain { start: u16, length: ChainLength, ends_denied: Bool }

type ChainLength = Int where 1 <= it <= 110
type Chains = List<Chain> where it.size <= 4

test "each readable folder is found once, at any depth and whatever is added meanwhile" (
  chains: Chains,
) {
  var readable: List<Text> = [".", "a", "a/b", "a/c", "d"]
  var denied = List<Text>(), forks = List<Text>()
  for n, chain in chains {
    var path = copy readable[1 + Int(chain.start) % (readable.size - 1)]
    forks.push(path)
    for _ in 0..chain.length {
      path.add("/{n}")
      readable.push(path)
    }

    Fs.write_file("site/{path}/file", "")
    if chain.ends_denied {
      Fs.denied.push("site/{path}")
      denied.push(readable.pop() else panic("it was just added"))
    }
  }

  found = with Clock = Colleagues { folders: forks } { survey("site") }
  expect found.paths().sorted() == readable.sorted()
  expect found.gaps.map(gap => gap.path).sorted() == denied.sorted()
  expect found.gaps.all(gap => gap.reason == :denied)
}

// The folder that holds the tops of a second stage.
const seam = "d" + "/d".repeat(stage_depth - 2)

test "the top of a stage has its dates, and is left out only if it can't be listed" {
  _ = tasks.sleep(1000h)
  for name in ["dated", "denied", "sealed"] { Fs.write_file("site/{seam}/{name}/below/file", "") }
  _ = tasks.sleep(5h)
  Fs.write_file("site/{seam}/dated/file", "")
  deep = io.Folder.open_to_edit("site").subfolder(seam)
  file_details.set_metadata(deep, "denied", mode: each(0, 0o300))
  file_details.set_metadata(deep, "sealed", mode: 0o400)

  found = survey("site")
  var ages = List<(Text, List<Int>)>()
  for id, path in found.paths() {
    if path.strip_prefix("{seam}/") is some(below) { ages.push((copy below, found.ages()[id])) }
  }

  expect ages.sorted() == [("dated", [0]), ("dated/below", [5]), ("sealed", [0])]
  expect found.gaps.map(gap => gap.path).sorted() == ["{seam}/denied", "{seam}/sealed"]
}

test "whichever call fails, a later stage loses no folder in silence, and makes none up" {
  for name in ["one", "two"] { Fs.write_file("site/{seam}/{name}/below/file", "") }
  Fs.mount("site/{seam}/two/below")
  all = survey("site").paths()
  Fs.failing_calls = [each(0..400)]
  found = survey("site") catch _ { return }
  expect found.paths().all(path => all.has(path))
  expect all.all(path => {
    found.paths().has(path) or found.gaps.any(gap => path.starts_with(gap.path))
  })
}

// Returns how many hours ago each folder changed.
fn Survey.ages(self) -> List<List<Int>> {
  now = hour_of(Clock.now())
  @tree.folders.map(folder => folder.changed.map(change => now - change.hour).sorted())
}

test "a change counts for the folder that it's in, once an hour" {
  _ = tasks.sleep(1000h)
  io.save("site/a/b/one", "")
  io.save("site/a/b/two", "")
  _ = tasks.sleep(5h)
  io.save("site/a/b/three", "")
  io.remove("site/d/file")
  expect survey("site").ages() == [[], [], [0, 5], [], [0]]
}

test "whichever call fails, no date is lost in silence" {
  _ = tasks.sleep(1000h)
  io.save("site/a/b/one", "")
  _ = tasks.sleep(5h)
  io.remove("site/a/b/file")
  Fs.failing_calls = [each(0..60)]
  found = survey("site") catch _ { return }
  expect found.ages() == [[], [], [0, 5], [], []] or not found.is_complete()
}

test "whichever call fails, an error on a file is never taken for one on a folder" {
  Fs.failing_calls = [each(0..60)]
  found = survey("site") catch _ { return }
  expect found.gaps.all(gap => gap.may_be_file or not gap.path.ends_with("file"))
}

test "a file's own date is only believed on request" {
  _ = tasks.sleep(1000h)
  backdate("site/d/file", 72h)
  expect survey("site").ages() == [[], [], [], [], [0]]
  expect survey("site", :modified).ages() == [[], [], [], [], [72]]
}

test "a date far in the past or the future is ignored" {
  _ = tasks.sleep(1000h)
  date = FileTime.from_seconds(each(-(1 << 62), 0, 1 << 33, 1 << 62))
  file_details.set_times("site/d/file", date, date)
  expect survey("site", :modified).ages() == [[], [], [], [], []]
}

test "the walk enters other file systems, and knows the remote ones" {
  Fs.mount("site/a")
  Fs.mount("site/a/c")
  device = file_details.metadata("site/a", false)?.device else panic("it exists")
  Fs.write_file("/proc/self/mountinfo", "36 25 0:{device} / /here/site/a rw - cifs //server/a rw\n")
  expect survey("site").tree.folders.map(folder => folder.is_remote)
    == [false, true, true, false, false]
}

test "whichever call fails, no remote folder passes for a local one" {
  device = file_details.metadata("site", false)?.device else panic("it exists")
  Fs.write_file("/proc/self/mountinfo", "36 25 0:{device} / /here rw - nfs4 server:/ rw\n")
  Fs.failing_calls = [each(0..60)]
  found = survey("site") catch _ { return }
  expect found.tree.folders.all(folder => folder.is_remote)
}
