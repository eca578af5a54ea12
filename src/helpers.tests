import zone { Zone }
import ./change { Change, Hour }
import ./window { Window }

// A window whose days end with this hour, so that each has 24 of the hours up to it.
pub fn ending_at(now: Hour) -> Window {
  var midnights = [0; 29]
  for day in 0..29 { midnights[day] = 3600 * (now + 1 - 24 * day) }
  Window { now, midnights }
}

pub fn in_hours(hours: [Hour]) -> List<Change> {
  hours.map(hour => Change { hour, seconds: (0, 0) })
}

// Changes from `start` hours before hour 0, going further back.
pub fn hours(start: Int, count: Size, step: Int = 1) -> List<Change> {
  in_hours(List.filled_by(count, n => -start - n * step))
}

pub fn zone_of(rule: Str) -> Zone { zone.parse_posix(rule) else panic("it's a zone") }
