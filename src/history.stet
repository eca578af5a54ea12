// What earlier surveys saw. A file's date only shows its last change, so a file that's rewritten
// every day looks quiet to any one survey.
import bytes { Bytes }
import io
import siphash { siphash13 }
import ./change { Change, Hour, kept_hours }
import ./survey { Gap, Survey }
import ./tree { Tree, top }
import ./window { Window }

// A hash of a folder's path from the top. So the file holds none of the tree's names, and a deep
// folder takes no more room than any other.
type FolderKey = u64

const top_key: FolderKey = 0

type Seen = Map<FolderKey, List<Change>>

// The two kinds of date are kept apart. An import can bring weeks of old `modified` dates with it,
// which mustn't reach a survey that goes by `changed`.
data History {
  root: Text,  // the real path of the tree's top
  changed: Seen = Map(),
  modified: Seen = Map(),
  surveyed: Hour? = none,                  // when the last survey by `changed` started
  unread: Map<FolderKey, Unread> = Map(),  // what errors hid from that survey
}

// A branch, or one folder's files, and the start of the last survey that could read it. `keys` lead
// to it from the top.
data Unread { keys: List<FolderKey>, surveyed: Hour? }

// No folder has this name, so it stands for the files that are directly in one.
const own_files = ""

History is Bytes {
  is_saved = true
  version = 2

  fn upgrade(take old: HistoryV1) -> History {
    History {
      root: old.root,
      changed: as_changes(old.changed),
      modified: as_changes(old.modified),
      surveyed: old.surveyed,
    }
  }
}

data HistoryV1 {
  root: Text,
  changed: Map<FolderKey, List<Hour>> = Map(),
  modified: Map<FolderKey, List<Hour>> = Map(),
  surveyed: Hour? = none,
}

HistoryV1 is Bytes

fn as_changes(by_hour: Map<FolderKey, List<Hour>>) -> Seen {
  var seen: Seen = Map()
  for key, hours in by_hour { seen[key] = hours.map(hour => Change { hour }) }
  seen
}

// How far a file server's clock may be behind this machine's.
const slack_hours = 24

pub table Refusal | message: Str {
  damaged         | "isn't a history file, or is damaged"
  other_tree      | "is the history of another folder"
}

data Checked {}

// Fails if `merge` would, so that nobody waits for a long survey to find that out.
pub fn check(file: Path, root: Str) {
  io.update(file, saved => {
    _ = decode(saved, root)
    fail Checked {}  // This leaves the file as it was.
  }) catch Checked(_) {}
}

// Adds the history's changes to the survey, and the survey's to the history.
pub fn merge(file: Path, root: Str, edit found: Survey, window: Window) {
  io.update(file, saved => {
    var history = decode(saved, root)
    history.merge(edit found, window)
    bytes.encode(history)
  })
}

fn decode(saved: [u8]?, root: Str) -> History {
  contents = saved else []
  if contents.is_empty() { return History { root } }

  history = bytes.try_decode<History>(contents) else fail Refusal.damaged
  if history.root != root { fail Refusal.other_tree }
  history
}

spec fn holds(seen: Seen, key: FolderKey, change: Change) -> Bool {
  seen.get(key) is some(changes) and any known in changes { known.includes(change) }
}

// Whether `after` has all that `before` had from this hour on.
spec fn keeps(before: Seen, after: Seen, since: Int) -> Bool {
  every key: FolderKey {
    every change: Change {
      change.hour < since or not holds(before, key, change) or holds(after, key, change)
    }
  }
}

fn History.merge(edit self, edit found: Survey, window: Window) {
  // Nothing that's less than 29 days old is lost.
  claim keeps(old @changed, @changed, window.now - 695)
    and keeps(old @modified, @modified, window.now - 695)

  // No mtime is saved as a ctime.
  claim if old found.dates == :modified { keeps(@changed, old @changed, Int.min_value()) }

  forget_old(edit @changed, window.now)
  forget_old(edit @modified, window.now)
  match found.dates {
    :changed => {
      drop_imported(edit found.tree, @changed, last_read(found.tree, @surveyed, @unread), window)
      @unread = left_unread(found.gaps, @surveyed, @unread)
      @surveyed = found.started
      exchange(edit @changed, edit found.tree)
    }
    :modified => exchange(edit @modified, edit found.tree)
  }
}

// Only for the proof: a survey by ctime comes out the same whatever mtimes the history holds.
pub fn ctimes_ignore_mtimes(
  history: History,
  other_mtimes: Seen,
  found: Survey,
  window: Window,
) -> ProofOnly<Bool> {
  require found.dates == :changed
  claim result

  var one = copy history, one_found = copy found
  var other = History { ..history, modified: other_mtimes }, other_found = copy found
  one.merge(edit one_found, window)
  other.merge(edit other_found, window)
  proof_only(identical(one_found, other_found) and identical(one.changed, other.changed))
}

// A folder that's moved in keeps its files' ctimes, which can look like weeks of work. But the last
// survey to read a folder saw all that had happened there before it started, so earlier dates come
// from the history alone. That won't do for mtimes, which a nightly mirror always delivers late.
fn drop_imported(edit tree: Tree, seen: Seen, surveyed: [Hour?], window: Window) {
  for id, key in folder_keys(tree) {
    first = first_believed(surveyed[id], window) else continue
    tree.retain_changes(id, change => {
      // A ctime may also give the seconds of an hour that an old history kept.
      change.hour >= first or seen.get(key)?.has(Change { hour: change.hour }) == true
    })
  }
}

// Returns the first hour whose ctimes the last survey may have missed, or none if that's any hour.
fn first_believed(surveyed: Hour?, window: Window) -> Int? {
  hour = try surveyed
  if hour > window.now { return none }  // The clock was set back.

  // If the slack reached back two dates, a week's ctimes could fall on ten, and look busy.
  first = hour - slack_hours
  max(first, window.start_of_eve(hour) else first)
}

// Returns, for each folder, the start of the last survey that could have read its dates.
fn last_read(tree: Tree, surveyed: Hour?, unread: Map<FolderKey, Unread>) -> List<Hour?> {
  var branches = List<Hour?>(), folders = List<Hour?>()
  for id, key in folder_keys(tree) {
    above = if id == top { surveyed } else { branches[tree.folders[id].parent] }
    branches.push(last_read_at(key, above, unread))
    folders.push(last_read_at(key_below(key, own_files), branches[id], unread))
  }

  folders
}

// A path was last read when its parent was, unless an error hid it.
fn last_read_at(key: FolderKey, above: Hour?, unread: Map<FolderKey, Unread>) -> Hour? {
  if unread.get(key) is some(hidden) { hidden.surveyed } else { above }
}

// Returns what's unread after a survey with these gaps.
fn left_unread(
  gaps: [Gap],
  surveyed: Hour?,
  before: Map<FolderKey, Unread>,
) -> Map<FolderKey, Unread> {
  var unread = Map<FolderKey, Unread>()
  for names in gaps.flat_map(hidden_paths) {
    var keys: List<FolderKey> = [top_key], last = last_read_at(top_key, surveyed, before)
    for at, name in names {
      keys.push(key_below(keys[at], name))
      last = last_read_at(keys[at + 1], last, before)
    }

    key = keys[names.size]
    unread[key] = Unread { keys, surveyed: last }
  }

  // A branch may have been unread for longer than the one around it.
  for key, hidden in before {
    if hidden.keys.any(above => unread.has(above)) { unread[key] = hidden }
  }

  unread
}

// Returns the names that lead to each thing that a gap may have hidden.
fn hidden_paths(gap: Gap) -> List<List<Text>> {
  if not gap.is_error() { return [] }

  names = gap.path.split('/').filter(name => not name.is_empty()).map(name => copy name)
  if not gap.may_be_file or names.is_empty() { return [names] }

  [names[..names.size - 1] + [own_files], names]
}

// Age is the only reason to forget. A folder that's missing may just be unmounted today.
fn forget_old(edit seen: Seen, now: Hour) {
  claim keeps(old seen, seen, now - 695) and keeps(seen, old seen, Int.min_value())

  for _, edit changes in seen { changes.retain(change => now - change.hour < kept_hours) }
  seen.retain((_, changes) => not changes.is_empty())
}

// This is a union, so a change that several surveys saw still counts once.
fn exchange(edit seen: Seen, edit tree: Tree) {
  claim keeps(old seen, seen, Int.min_value())

  for id, key in folder_keys(tree) {
    if seen.get(key) is some(changes) {
      for at, change in changes {
        invariant every noted in changes[..at] {
          id < tree.folders.size and any known in tree.folders[id].changed { known.includes(noted) }
        }

        tree.note_change(id, change)
      }
    }

    if not tree.folders[id].changed.is_empty() {
      seen[key] = tree.folders[id].changed.sorted_by(change => change.hour)
    }
  }
}

fn key_below(parent: FolderKey, name: Str) -> FolderKey { siphash13([0; 16], parent, name) }

fn folder_keys(tree: Tree) -> List<FolderKey> {
  var keys = List<FolderKey>()
  for id, folder in tree.folders {
    keys.push(if id == top { top_key } else { key_below(keys[folder.parent], folder.name) })
  }

  keys
}
