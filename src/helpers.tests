import file_details
import system { FileTime }
import zone { Zone }
import ./budget { Reserve, ScanLoad, Watches }
import ./change { Change, Hour }
import ./terms { Terms }
import ./tree { Folder, Tree }
import ./window { Window }

// A window whose days end with this hour, so that each has 24 of the hours up to it.
pub fn ending_at(now: Hour) -> Window {
  var midnights = [0; 29]
  for day in 0..29 { midnights[day] = 3600 * (now + 1 - 24 * day) }
  Window { now, midnights }
}

pub fn in_hours(hours: [Hour]) -> List<Change> {
  hours.map(hour => Change { hour, seconds: (0, 0) })
}

// Changes from `start` hours before hour 0, going further back.
pub fn hours(start: Int, count: Size, step: Int = 1) -> List<Change> {
  in_hours(List.filled_by(count, n => -start - n * step))
}

// Adds a branch of `size` folders, and returns its top. Each takes a millisecond to list, and has
// these changes.
pub fn grow(
  edit tree: Tree,
  parent: Size,
  name: Str = "",
  size: Size = 1,
  changed: [Change] = [],
) -> Size {
  root = tree.add(Folder { name, parent, scan_micros: 1000, changed: copy changed })
  for n in 1..size {
    _ = tree.add(Folder { name: "{n}", parent: root, scan_micros: 1000, changed: copy changed })
  }

  root
}

// Terms with little time for rescans, and few parts.
pub fn terms_at(limit: Watches, reserve: Reserve = :percent(10)) -> Terms {
  Terms { limit, reserve, scan_load: ScanLoad { percent: 0.001 }, max_parts: 4 }
}

pub fn zone_of(rule: Str) -> Zone { zone.parse_posix(rule) else panic("it's a zone") }

// Gives a file or a folder the modified date of this long ago.
pub fn backdate(path: Path, age: Duration) {
  date = FileTime.of(Clock.now() - age)
  file_details.set_times(path, date, date) catch e { panic("{e}") }
}
