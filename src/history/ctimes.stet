// Judges which of a survey's ctimes to believe.
//
// A folder that's moved in keeps its files' ctimes, which can look like weeks of work. But the last
// survey to read a folder saw all that had happened there before it started, so earlier dates come
// from the history alone. That won't do for mtimes, which a nightly mirror always delivers late.
part of history

// How far a file server's clock may be behind this machine's.
const slack_hours = 24

// When each place in the tree was last read. That's the start of the latest survey, unless an error
// hid the place from it. None means never.
type LastReads { latest: Hour?, unread: Map<PlaceKey, Unread> }

fn History.last_reads(self) -> LastReads { LastReads { latest: @surveyed, unread: @unread } }

fn History.set_last_reads(edit self, take reads: LastReads) {
  @surveyed = reads.latest
  @unread = take reads.unread
}

// A place was last read when the branch above it was, unless an error hid it.
fn LastReads.at(self, place: Place, above: Hour?) -> Hour? {
  if @unread.get(place.key()) is some(hidden) { hidden.surveyed } else { above }
}

// Returns when each folder's own dates were last read.
fn LastReads.by_folder(self, tree: Tree) -> List<Hour?> {
  var branches = List<Hour?>(), files = List<Hour?>()
  for id, key in folder_keys(tree) {
    above = if id == top { @latest } else { branches[tree.folders[id].parent] }
    branches.push(@at(:branch(key), above))
    files.push(@at(:files_in(key), branches[id]))
  }

  files
}

// Drops the changes that an earlier survey would have seen, had they happened in this tree.
fn LastReads.drop_imported(self, edit tree: Tree, seen: Seen, window: Window) {
  last_reads = @by_folder(tree)
  for id, key in folder_keys(tree) {
    first = first_believed(last_reads[id], window) else continue
    tree.retain_changes(id, change => {
      // A ctime may also give the seconds of an hour that an old history kept.
      change.hour >= first or seen.get(key)?.has(Change { hour: change.hour }) == true
    })
  }
}

// Returns the first hour whose ctimes that read may have missed, or none if that's any hour.
fn first_believed(last_read: Hour?, window: Window) -> Int? {
  hour = try last_read
  if hour > window.now { return none }  // The clock was set back.

  // If the slack reached back two dates, a week's ctimes could fall on ten, and look busy.
  first = hour - slack_hours
  max(first, window.start_of_eve(hour) else first)
}

// Returns when each place was last read, once this survey is counted.
fn LastReads.after(self, found: Survey) -> LastReads {
  var unread = Map<PlaceKey, Unread>()
  for route in found.gaps.flat_map(routes_to_hidden) {
    var last_read = @latest
    for place in route { last_read = @at(place, last_read) }

    keys = route.map(place => place.key())
    unread[keys[keys.size - 1]] = Unread { keys, surveyed: last_read }
  }

  // A branch may have been unread for longer than the one around it.
  for key, hidden in @unread {
    if hidden.keys.any(above => unread.has(above)) { unread[key] = hidden }
  }

  LastReads { latest: found.started, unread }
}

// Returns a route from the top to each place that a gap may have hidden, which is its last item.
fn routes_to_hidden(gap: Gap) -> List<List<Place>> {
  if not gap.is_error() { return [] }

  var route: List<Place> = [:branch(top_key)], parent = top_key, key = top_key
  for name in gap.path.split('/').filter(name => not name.is_empty()) {
    (parent, key) = (key, key_below(key, name))
    route.push(:branch(key))
  }

  if not gap.may_be_file or route.size == 1 { return [route] }

  [route[..route.size - 1] + [:files_in(parent)], route]
}
