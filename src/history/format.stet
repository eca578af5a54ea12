// What a history file holds. Those that are already saved depend on these fields' names, and on the
// keys' hashes.
part of history

// The two kinds of date are kept apart. An import can bring weeks of old `modified` dates with it,
// which mustn't reach a survey that goes by `changed`.
data History {
  root: Text,  // the real path of the tree's top
  changed: Seen = Map(),
  modified: Seen = Map(),
  surveyed: Hour? = none,                 // when the last survey by `changed` started
  unread: Map<PlaceKey, Unread> = Map(),  // what errors hid from that survey
}

type Seen = Map<FolderKey, List<Change>>

// A place that an error hid.
data Unread {
  keys: List<PlaceKey>,  // the branches that lead to it from the top, and then itself
  surveyed: Hour?,       // when the last survey that could read it started
}

History is Bytes {
  is_saved = true
  version = 2

  fn upgrade(take old: HistoryV1) -> History {
    History {
      root: old.root,
      changed: as_changes(old.changed),
      modified: as_changes(old.modified),
      surveyed: old.surveyed,
    }
  }
}

// Version 1 kept only the hour of each change.
data HistoryV1 {
  root: Text,
  changed: Map<FolderKey, List<Hour>> = Map(),
  modified: Map<FolderKey, List<Hour>> = Map(),
  surveyed: Hour? = none,
}

HistoryV1 is Bytes

fn as_changes(by_hour: Map<FolderKey, List<Hour>>) -> Seen {
  var seen: Seen = Map()
  for key, hours in by_hour { seen[key] = hours.map(hour => Change { hour }) }
  seen
}

// A hash of a folder's path from the top. So the file holds none of the tree's names, and a deep
// folder takes no more room than any other.
type FolderKey = u64

const top_key: FolderKey = 0

fn key_below(parent: FolderKey, name: Str) -> FolderKey { siphash13([0; 16], parent, name) }

fn folder_keys(tree: Tree) -> List<FolderKey> {
  var keys = List<FolderKey>()
  for id, folder in tree.folders {
    keys.push(if id == top { top_key } else { key_below(keys[folder.parent], folder.name) })
  }

  keys
}

// What an error can hide: a whole branch, or only the files that are directly in one folder.
type Place = branch(FolderKey) | files_in(FolderKey)

// A place as it's saved.
type PlaceKey = u64

fn Place.key(self) -> PlaceKey {
  match self {
    :branch(folder) => folder
    // Nothing is hashed after the folder's key, so this differs from each of its subfolders' keys.
    :files_in(folder) => siphash13([0; 16], folder, "")
  }
}
