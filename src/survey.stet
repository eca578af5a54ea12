// Walks the real tree: counts its folders and times their listings. It follows no link below the
// top, and opens no file.
import file_trees { WalkEntry }
import io
import system { FsError }
import ./tree { Folder, Tree, top }

// Something that the survey couldn't read.
pub data Gap { path: Text, reason: FsError }

pub data Survey { tree: Tree, gaps: List<Gap> }

// Whether the survey saw all that this user may see.
pub fn Survey.is_complete(self) -> Bool { @gaps.all(gap => gap.reason == :denied) }

type Walk {
  tree: Tree,
  gaps: List<Gap> = [],
  open: List<Size> = [top],  // the folders from the top down to the one that's being listed
  is_opening: Bool = false,  // whether the last event was the finding of a folder
  timed_until: MonotonicTime,
}

pub fn survey(root: Path) -> Survey {
  var walk = Walk { tree: Tree.new(), timed_until: Clock.monotonic() }
  file_trees.walk_in(io.Folder.open_to_read(root), entry => {
    walk.visit(entry)
    :enter
  })

  walk.charge_time()
  Survey { tree: take walk.tree, gaps: take walk.gaps }
}

fn Walk.visit(edit self, entry: WalkEntry) {
  match entry.event {
    :found(:folder) => @enter(entry)
    :found(_) => {}
    :leaving(_) => @return_to_parent(entry)
    :failed(reason) => {
      // A folder that can't be listed is reported twice in a row: as found, and then as failed.
      is_unlisted = @is_opening
        and entry.depth == @open.size - 1
        and system.decode_file_name(entry.name) == @tree.folders[@current()].name
      @return_to_parent(entry)
      if is_unlisted { @tree.remove_last() }
      @note_gap(entry, reason)
    }
  }

  @is_opening = entry.event is :found(:folder)
}

fn Walk.current(self) -> Size { @open[@open.size - 1] }

fn Walk.enter(edit self, entry: WalkEntry) {
  @return_to_parent(entry)
  folder = Folder { name: system.decode_file_name(entry.name), parent: @current() }
  @open.push(@tree.add(folder))
}

// Makes the folder that holds this entry the current one.
fn Walk.return_to_parent(edit self, entry: WalkEntry) {
  @charge_time()
  @open.truncate(max(entry.depth, 1))
}

// Charges the time since the last call to the current folder.
fn Walk.charge_time(edit self) {
  now = Clock.monotonic()
  @tree.add_scan_time(@current(), (now - @timed_until).micros())
  @timed_until = now
}

fn Walk.note_gap(edit self, entry: WalkEntry, reason: FsError) {
  if reason == :missing { return }  // It was removed during the survey, so it needs no cover.

  @gaps.push(Gap { path: system.decode_file_name(entry.relative_path), reason })
}
