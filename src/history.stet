// What earlier surveys saw. A file's date only shows its last change, so a file that's rewritten
// every day looks quiet to any one survey.
import bytes { Bytes }
import io
import siphash { siphash13 }
import ./survey { Survey }
import ./tree { Tree, top }
import ./window { Hour, window_days }

// A hash of a folder's path from the top. So the file holds none of the tree's names, and a deep
// folder takes no more room than any other.
type FolderKey = u64

type Seen = Map<FolderKey, List<Hour>>

// The two kinds of date are kept apart. An import can bring weeks of old `modified` dates with it,
// which mustn't reach a survey that goes by `changed`.
data History {
  root: Text,  // the real path of the tree's top
  changed: Seen = Map(),
  modified: Seen = Map(),
  surveyed: Hour? = none,  // when the last complete survey by `changed` started
}

History is Bytes { is_saved = true }

// How far a file server's clock may be behind this machine's.
const slack_hours = 24

pub table Refusal | message: Str {
  damaged         | "isn't a history file, or is damaged"
  other_tree      | "is the history of another folder"
}

data Checked {}

// Fails if `merge` would, so that nobody waits for a long survey to find that out.
pub fn check(file: Path, root: Str) {
  io.update(file, saved => {
    _ = decode(saved, root)
    fail Checked {}  // This leaves the file as it was.
  }) catch Checked(_) {}
}

// Adds the history's changes to the survey, and the survey's to the history.
pub fn merge(file: Path, root: Str, edit found: Survey, now: Hour) {
  io.update(file, saved => {
    var history = decode(saved, root)
    history.merge(edit found, now)
    bytes.encode(history)
  })
}

fn decode(saved: [u8]?, root: Str) -> History {
  contents = saved else []
  if contents.is_empty() { return History { root } }

  history = bytes.try_decode<History>(contents) else fail Refusal.damaged
  if history.root != root { fail Refusal.other_tree }
  history
}

spec fn holds(seen: Seen, key: FolderKey, hour: Hour) -> Bool {
  seen.get(key) is some(hours) and hours.has(hour)
}

// Whether `after` has all that `before` had from this hour on.
spec fn keeps(before: Seen, after: Seen, since: Int) -> Bool {
  every key: FolderKey {
    every hour: Hour {
      hour < since or not holds(before, key, hour) or holds(after, key, hour)
    }
  }
}

fn History.merge(edit self, edit found: Survey, now: Hour) {
  // Nothing that's less than 28 days old is lost.
  claim keeps(old @changed, @changed, now - 671) and keeps(old @modified, @modified, now - 671)

  // No mtime is saved as a ctime.
  claim if old found.dates == :modified { keeps(@changed, old @changed, Int.min_value()) }

  forget_old(edit @changed, now)
  forget_old(edit @modified, now)
  match found.dates {
    :changed => {
      @drop_imported(edit found, now)
      exchange(edit @changed, edit found.tree)
    }
    :modified => exchange(edit @modified, edit found.tree)
  }
}

// Only for the proof: a survey by ctime comes out the same whatever mtimes the history holds.
pub fn ctimes_ignore_mtimes(
  history: History,
  other_mtimes: Seen,
  found: Survey,
  now: Hour,
) -> ProofOnly<Bool> {
  require found.dates == :changed
  claim result

  var one = copy history, one_found = copy found
  var other = History { ..history, modified: other_mtimes }, other_found = copy found
  one.merge(edit one_found, now)
  other.merge(edit other_found, now)
  proof_only(identical(one_found, other_found) and identical(one.changed, other.changed))
}

// A folder that's moved in keeps its files' ctimes, which can look like weeks of work. But the last
// survey saw all that had happened here before it started, so earlier dates come from the history
// alone. That won't do for mtimes, which a nightly mirror always delivers late.
fn History.drop_imported(edit self, edit found: Survey, now: Hour) {
  if @surveyed is some(hour) and hour <= now {  // It's only later if the clock was set back.
    found.tree.drop_changes_before(hour - slack_hours)
  }

  if found.is_complete() { @surveyed = found.started }
}

// Age is the only reason to forget. A folder that's missing may just be unmounted today.
fn forget_old(edit seen: Seen, now: Hour) {
  claim keeps(old seen, seen, now - 671) and keeps(seen, old seen, Int.min_value())

  for _, edit hours in seen { hours.retain(hour => now - hour < 24 * window_days) }
  seen.retain((_, hours) => not hours.is_empty())
}

// This is a union, so a change that several surveys saw still counts once.
fn exchange(edit seen: Seen, edit tree: Tree) {
  claim keeps(old seen, seen, Int.min_value())

  for id, key in folder_keys(tree) {
    if seen.get(key) is some(hours) {
      for at, hour in hours {
        invariant every noted in hours[..at] {
          id < tree.folders.size and tree.folders[id].changed.has(noted)
        }

        tree.note_change(id, hour)
      }
    }

    if not tree.folders[id].changed.is_empty() { seen[key] = tree.folders[id].changed.sorted() }
  }
}

fn folder_keys(tree: Tree) -> List<FolderKey> {
  var keys = List<FolderKey>()
  for id, folder in tree.folders {
    keys.push(if id == top { 0 } else { siphash13([0; 16], keys[folder.parent], folder.name) })
  }

  keys
}
