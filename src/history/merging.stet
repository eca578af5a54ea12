// Merges a survey with the history, in memory, so that each has the other's changes.
part of history

spec fn holds(seen: Seen, key: FolderKey, change: Change) -> Bool {
  seen.get(key) is some(changes) and any known in changes { known.includes(change) }
}

// Whether `after` has all that `before` had from this hour on.
spec fn keeps(before: Seen, after: Seen, since: Int) -> Bool {
  every key: FolderKey {
    every change: Change {
      change.hour < since or not holds(before, key, change) or holds(after, key, change)
    }
  }
}

// The first hour that's less than 29 days old. The claims don't take this from `kept_hours`, so
// that they fail if it's made too short.
spec fn oldest_recent_hour(now: Int) -> Int { now - 29 * 24 + 1 }

fn History.merge(edit self, edit found: Survey, window: Window) {
  // Nothing that's less than 29 days old is lost.
  claim keeps(old @changed, @changed, oldest_recent_hour(window.now))
    and keeps(old @modified, @modified, oldest_recent_hour(window.now))

  // No mtime is saved as a ctime.
  claim if old found.dates == :modified { keeps(@changed, old @changed, Int.min_value()) }

  forget_old(edit @changed, window.now)
  forget_old(edit @modified, window.now)
  match found.dates {
    :changed => {
      reads = @last_reads()
      reads.drop_imported(edit found.tree, @changed, window)
      @set_last_reads(reads.after(found))
      exchange(edit @changed, edit found.tree)
    }
    :modified => exchange(edit @modified, edit found.tree)
  }
}

// Only for the proof: a survey by ctime comes out the same whatever mtimes the history holds.
pub fn ctimes_ignore_mtimes(
  history: History,
  other_mtimes: Seen,
  found: Survey,
  window: Window,
) -> ProofOnly<Bool> {
  require found.dates == :changed
  claim result

  var one = copy history, one_found = copy found
  var other = History { ..history, modified: other_mtimes }, other_found = copy found
  one.merge(edit one_found, window)
  other.merge(edit other_found, window)
  proof_only(identical(one_found, other_found) and identical(one.changed, other.changed))
}

// Age is the only reason to forget. A folder that's missing may just be unmounted today.
fn forget_old(edit seen: Seen, now: Hour) {
  claim keeps(old seen, seen, oldest_recent_hour(now)) and keeps(seen, old seen, Int.min_value())

  for _, edit changes in seen { changes.retain(change => now - change.hour < kept_hours) }
  seen.retain((_, changes) => not changes.is_empty())
}

// This is a union, so a change that several surveys saw still counts once.
fn exchange(edit seen: Seen, edit tree: Tree) {
  claim keeps(old seen, seen, Int.min_value())

  for id, key in folder_keys(tree) {
    if seen.get(key) is some(changes) {
      for at, change in changes {
        invariant every noted in changes[..at] {
          id < tree.folders.size and any known in tree.folders[id].changed { known.includes(noted) }
        }

        tree.note_change(id, change)
      }
    }

    if not tree.folders[id].changed.is_empty() {
      seen[key] = tree.folders[id].changed.sorted_by(change => change.hour)
    }
  }
}
