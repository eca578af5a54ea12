// What earlier surveys saw. A file's date only shows its last change, so a file that's rewritten
// every day looks quiet to any one survey.
import bytes { Bytes }
import io
import siphash { siphash13 }
import ./tree { Tree, top }
import ./window { Hour, window_days }

// A hash of a folder's path from the top. So the file holds none of the tree's names, and a deep
// folder takes no more room than any other.
type FolderKey = u64

data History {
  root: Text,  // the real path of the tree's top
  changed: Map<FolderKey, List<Hour>> = Map(),
}

History is Bytes { is_saved = true }

pub table Refusal | message: Str {
  damaged         | "isn't a history file, or is damaged"
  other_tree      | "is the history of another folder"
}

data Checked {}

// Fails if `merge` would, so that nobody waits for a long survey to find that out.
pub fn check(file: Path, root: Str) {
  io.update(file, saved => {
    _ = decode(saved, root)
    fail Checked {}  // This leaves the file as it was.
  }) catch Checked(_) {}
}

// Adds the history's changes to the tree, and the tree's to the history.
pub fn merge(file: Path, root: Str, edit tree: Tree, now: Hour) {
  io.update(file, saved => {
    var history = decode(saved, root)
    history.forget_old(now)
    history.exchange(edit tree)
    bytes.encode(history)
  })
}

fn decode(saved: [u8]?, root: Str) -> History {
  contents = saved else []
  if contents.is_empty() { return History { root } }

  history = bytes.try_decode<History>(contents) else fail Refusal.damaged
  if history.root != root { fail Refusal.other_tree }
  history
}

// Age is the only reason to forget. A folder that's missing may just be unmounted today.
fn History.forget_old(edit self, now: Hour) {
  for _, edit hours in @changed { hours.retain(hour => now - hour < 24 * window_days) }
  @changed.retain((_, hours) => not hours.is_empty())
}

// This is a union, so a change that several surveys saw still counts once.
fn History.exchange(edit self, edit tree: Tree) {
  for id, key in folder_keys(tree) {
    if @changed.get(key) is some(hours) {
      for hour in hours { tree.note_change(id, hour) }
    }

    if not tree.folders[id].changed.is_empty() { @changed[key] = tree.folders[id].changed.sorted() }
  }
}

fn folder_keys(tree: Tree) -> List<FolderKey> {
  var keys = List<FolderKey>()
  for id, folder in tree.folders {
    keys.push(if id == top { 0 } else { siphash13([0; 16], keys[folder.parent], folder.name) })
  }

  keys
}
