// Walks the real tree: counts its folders, times their listings and reads their files' dates. It
// follows no link below the top, and opens no file.
import file_details
import file_trees { WalkAction, WalkEntry }
import io
import system { FsError }
import unix { Metadata }
import ./change { Change, Hour, hour_of, kept_hours }
import ./kernel
import ./tree { Folder, Tree, top }

// Which of a file's dates says when it changed. An import can bring old `modified` dates with it,
// which look like weeks of work, but only the kernel sets `changed` (ctime). Only a folder that's
// moved in brings those along, and the history sees to that.
pub type Dates = changed | modified

// Something that the survey couldn't read.
pub data Gap { path: Text, reason: FsError, may_be_file: Bool = false }

// What this user may not read is out of the indexer's reach too, so it's no error.
pub fn Gap.is_error(self) -> Bool { @reason != :denied }

pub data Survey { dates: Dates, started: Hour, tree: Tree, gaps: List<Gap> }

// Whether the survey saw all that this user may see.
pub fn Survey.is_complete(self) -> Bool { not @gaps.any(gap => gap.is_error()) }

// std's walk keeps about 64 levels open. It has to reopen those above, and drops the rest of any
// that has changed meanwhile. So the tree is walked in stages that are shallower than that.
const stage_depth = 48

// A folder that begins a later stage. `path` leads to it from the top of the stage that found it.
data Postponed { folder: Folder, path: Text }

// The top of a stage that has been walked, and the folders below it that haven't.
data Stage { id: Size, handle: io.Folder, postponed: List<Postponed> }

type Walk {
  dates: Dates,
  tree: Tree,
  gaps: List<Gap> = [],
  open: List<Size> = [top],  // the folders from the stage's top to the one that's being listed
  is_opening: Bool = false,  // whether the last event was the entering of a folder
  postponed: List<Postponed> = [],
  remote_devices: Map<Int, Bool> = Map(),
  timed_until: MonotonicTime,
}

pub fn survey(root: Path, dates: Dates = :changed) -> Survey {
  started = hour_of(Clock.now())
  var walk = Walk { dates, tree: Tree.new(), timed_until: Clock.monotonic() }
  var stages: List<Stage> = [walk.stage(top, io.Folder.open_to_read(root))]
  while not stages.is_empty() {
    var above = stages.remove(stages.size - 1)
    next = above.postponed.pop() else continue
    below = walk.resume(above, next)

    // A finished stage is closed at once, so a chain of any length needs few open folders.
    if not above.postponed.is_empty() { stages.push(above) }
    if take below is some(stage) { stages.push(stage) }
  }

  Survey { dates, started, tree: take walk.tree, gaps: take walk.gaps }
}

fn Walk.stage(edit self, id: Size, take handle: io.Folder) -> Stage {
  @open = [id]
  @timed_until = Clock.monotonic()
  @note_folder(file_details.metadata_of(handle))
  file_trees.walk_in(handle, entry => @visit(entry))
  @charge_time()
  Stage { id, handle, postponed: replace(edit @postponed, []) }
}

// A folder that opens has been found readable, and stays in the tree even if it can't be entered.
fn Walk.resume(edit self, above: Stage, next: Postponed) -> Stage? {
  {
    handle = above.handle.subfolder(next.path)
    @stage(@tree.add(next.folder), handle)
  } catch io.Error(failure) {
    @note_gap(above.id, next.path, failure.reason, may_be_file: false)
    none
  }
}

fn Walk.visit(edit self, entry: WalkEntry) -> WalkAction {
  is_too_deep = entry.depth == stage_depth and entry.event is :found(:folder)
  match entry.event {
    :found(:folder) => if is_too_deep { @postpone(entry) } else { @enter(entry) }
    :found(_) => @examine(entry)
    :leaving(_) => @return_to_parent(entry)
    :failed(reason) => {
      // A folder that can't be listed is reported twice in a row: as found, and then as failed.
      is_unlisted = @is_opening
        and entry.depth == @open.size - 1
        and system.decode_file_name(entry.name) == @tree.folders[@current()].name
      @return_to_parent(entry)
      if is_unlisted { @tree.remove_last() }
      @note_gap(@open[0], path_of(entry), reason, may_be_file: not is_unlisted)
    }
  }

  @is_opening = entry.event is :found(:folder) and not is_too_deep
  if is_too_deep { :skip } else { :enter }
}

fn Walk.current(self) -> Size { @open[@open.size - 1] }

fn Walk.enter(edit self, entry: WalkEntry) {
  @return_to_parent(entry)
  @open.push(@tree.add(@subfolder(entry)))
  if @read_metadata(entry) is some(metadata) { @note_folder(metadata) }
}

fn Walk.postpone(edit self, entry: WalkEntry) {
  @return_to_parent(entry)
  @postponed.push(Postponed { folder: @subfolder(entry), path: path_of(entry) })
}

fn Walk.subfolder(self, entry: WalkEntry) -> Folder {
  Folder {
    name: system.decode_file_name(entry.name),
    parent: @current(),
    is_remote: @tree.folders[@current()].is_remote,
  }
}

// The path from the top of the stage.
fn path_of(entry: WalkEntry) -> Text { system.decode_file_name(entry.relative_path) }

// A rescan has to look at each file as this does, so the time counts as part of the listing.
fn Walk.examine(edit self, entry: WalkEntry) {
  if @open.size > entry.depth { @return_to_parent(entry) }
  if @read_metadata(entry) is some(metadata) { @note_date(metadata) }
}

fn Walk.read_metadata(edit self, entry: WalkEntry) -> Metadata? {
  file_trees.metadata_of(entry) catch e {
    @note_gap(@open[0], path_of(entry), e.reason, may_be_file: entry.event is not :found(:folder))
    none
  }
}

fn Walk.note_folder(edit self, metadata: Metadata) {
  // The kernel is asked when a device is first met, since the walk itself may have mounted it.
  device = metadata.device
  if not @remote_devices.has(device) {
    @charge_time()
    @remote_devices[device] = kernel.is_remote(device)
    @timed_until = Clock.monotonic()  // Asking isn't part of the folder's listing.
  }

  @tree.set_remote(@current(), @remote_devices.get(device) == true)
  @note_date(metadata)
}

fn Walk.note_date(edit self, metadata: Metadata) {
  date = match @dates {
    :changed => metadata.changed
    :modified => metadata.modified
  }

  // The clock is read each time, or what changes during a long survey would seem to be in the
  // future.
  change = Change.at(date.moment())
  if 0 <= hour_of(Clock.now()) - change.hour < kept_hours { @tree.note_change(@current(), change) }
}

// Makes the folder that holds this entry the current one.
fn Walk.return_to_parent(edit self, entry: WalkEntry) {
  @charge_time()
  @open.truncate(max(entry.depth, 1))
}

// Charges the time since the last call to the current folder.
fn Walk.charge_time(edit self) {
  now = Clock.monotonic()
  @tree.add_scan_time(@current(), (now - @timed_until).micros())
  @timed_until = now
}

fn Walk.note_gap(edit self, stage_top: Size, below: Str, reason: FsError, may_be_file: Bool) {
  if reason == :missing { return }  // It was removed during the survey, so it needs no cover.

  path = if stage_top == top { copy below } else { "{@tree.path(stage_top)}/{below}" }
  @gaps.push(Gap { path, reason, may_be_file })
}
