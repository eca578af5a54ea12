// What a survey learns about a tree, as a flat list in which a parent comes before its children.
// A folder's position in that list is its id. Nothing here recurses, so any depth will do.
import ./change { Change }
import ./rule { Rule }

// The id of the folder that the survey starts from.
pub const top = 0

pub data Folder {
  name: Text,
  parent: Size,                // The top is its own parent.
  is_remote: Bool = false,     // whether a watch on it would miss changes
  scan_micros: Size = 0,       // how long it took to list, without its subfolders
  changed: List<Change> = [],  // the hours in which it or a file directly in it changed, once each
  rule: Rule? = none,          // the administrator's rule for this very path
}

pub type Tree { pub readonly folders: List<Folder> }
  claim @folders.size > 0 and @folders[top].parent == top
  claim every id in 1..@folders.size { @folders[id].parent < id }

pub fn Tree.new() -> Tree { Tree { folders: [Folder { name: "", parent: top }] } }

// Returns the new folder's id.
pub fn Tree.add(edit self, take folder: Folder) -> Size {
  require folder.parent < @folders.size

  @folders.push(folder)
  @folders.size - 1
}

pub fn Tree.remove_last(edit self) {
  require @folders.size > 1

  @folders.truncate(@folders.size - 1)
}

pub fn Tree.add_scan_time(edit self, id: Size, micros: Size) { @folders[id].scan_micros += micros }

pub fn Tree.set_remote(edit self, id: Size, is_remote: Bool) { @folders[id].is_remote = is_remote }

pub fn Tree.set_rule(edit self, id: Size, rule: Rule) { @folders[id].rule = rule }

pub fn Tree.treat_as_local(edit self) {
  for edit folder in @folders { folder.is_remote = false }
}

pub fn Tree.note_change(edit self, id: Size, change: Change) {
  edit changed = @folders[id].changed
  match changed.find_where(known => known.hour == change.hour) {
    some(at) => changed[at] = changed[at].joined(change)
    none => changed.push(change)
  }
}

pub fn Tree.retain_changes(edit self, id: Size, is_kept: fn(Change) -> Bool) {
  @folders[id].changed.retain(is_kept)
}

// The rule that a folder follows: go up from it until you meet one.
pub spec fn nearest_rule(folders: [Folder], id: Int) -> Rule {
  decreases id

  if id < 0 or id >= folders.size { return :auto }
  if folders[id].rule is some(rule) { return rule }

  if folders[id].parent < id { nearest_rule(folders, folders[id].parent) } else { :auto }
}

pub fn Tree.nearest_rules(self) -> List<Rule> {
  claim result.size == @folders.size
  claim every id, rule in result { rule == nearest_rule(@folders, id) }

  var rules = List<Rule>()
  for id, folder in @folders {
    rules.push(folder.rule else if id == top { :auto } else { rules[folder.parent] })
  }

  rules
}

// The names that lead from the top to a folder: those that lead to its parent, and then its own.
pub spec fn names_to(folders: [Folder], id: Int) -> [[u8]] {
  decreases id

  if id <= 0 or id >= folders.size or folders[id].parent >= id { return [] }

  names_to(folders, folders[id].parent) + [folders[id].name.bytes]
}

// Returns the folder's path from the top, whose own path is ".".
pub fn Tree.path(self, id: Size) -> Text {
  claim result.bytes == if id == top { ".".bytes } else { names_to(@folders, id).join("/") }

  var names = List<Str>(), at = id
  while at != top {
    invariant names_to(@folders, id) == names_to(@folders, at) + names.reversed()

    names.push(@folders[at].name)
    at = @folders[at].parent
  }

  names.reverse()
  if names.is_empty() { "." } else { names.join("/") }
}

test "a path leads from the top" {
  var tree = Tree.new()
  docs = tree.add(Folder { name: "docs", parent: top })
  drafts = tree.add(Folder { name: "drafts", parent: docs })
  expect tree.path(top) == "."
  expect tree.path(drafts) == "docs/drafts"
}
