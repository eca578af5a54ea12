// What earlier surveys saw. A file's date only shows its last change, so a file that's rewritten
// every day looks quiet to any one survey.
import bytes { Bytes }
import io
import siphash { siphash13 }
import ./survey { Dates, Survey }
import ./tree { Tree, top }
import ./window { Hour, window_days }

// A hash of a folder's path from the top. So the file holds none of the tree's names, and a deep
// folder takes no more room than any other.
type FolderKey = u64

type Seen = Map<FolderKey, List<Hour>>

// The two kinds of date are kept apart. An import can bring weeks of old `modified` dates with it,
// which mustn't reach a survey that goes by `changed`.
data History {
  root: Text,  // the real path of the tree's top
  changed: Seen = Map(),
  modified: Seen = Map(),
}

History is Bytes { is_saved = true }

pub table Refusal | message: Str {
  damaged         | "isn't a history file, or is damaged"
  other_tree      | "is the history of another folder"
}

data Checked {}

// Fails if `merge` would, so that nobody waits for a long survey to find that out.
pub fn check(file: Path, root: Str) {
  io.update(file, saved => {
    _ = decode(saved, root)
    fail Checked {}  // This leaves the file as it was.
  }) catch Checked(_) {}
}

// Adds the history's changes to the survey, and the survey's to the history.
pub fn merge(file: Path, root: Str, edit found: Survey, now: Hour) {
  io.update(file, saved => {
    var history = decode(saved, root)
    history.merge(edit found.tree, found.dates, now)
    bytes.encode(history)
  })
}

fn decode(saved: [u8]?, root: Str) -> History {
  contents = saved else []
  if contents.is_empty() { return History { root } }

  history = bytes.try_decode<History>(contents) else fail Refusal.damaged
  if history.root != root { fail Refusal.other_tree }
  history
}

fn History.merge(edit self, edit tree: Tree, dates: Dates, now: Hour) {
  forget_old(edit @changed, now)
  forget_old(edit @modified, now)
  match dates {
    :changed => exchange(edit @changed, edit tree)
    :modified => exchange(edit @modified, edit tree)
  }
}

// Age is the only reason to forget. A folder that's missing may just be unmounted today.
fn forget_old(edit seen: Seen, now: Hour) {
  for _, edit hours in seen { hours.retain(hour => now - hour < 24 * window_days) }
  seen.retain((_, hours) => not hours.is_empty())
}

// This is a union, so a change that several surveys saw still counts once.
fn exchange(edit seen: Seen, edit tree: Tree) {
  for id, key in folder_keys(tree) {
    if seen.get(key) is some(hours) {
      for hour in hours { tree.note_change(id, hour) }
    }

    if not tree.folders[id].changed.is_empty() { seen[key] = tree.folders[id].changed.sorted() }
  }
}

fn folder_keys(tree: Tree) -> List<FolderKey> {
  var keys = List<FolderKey>()
  for id, folder in tree.folders {
    keys.push(if id == top { 0 } else { siphash13([0; 16], keys[folder.parent], folder.name) })
  }

  keys
}
