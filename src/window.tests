import time
import ./helpers { zone_of }

fn Window.days(self, change: Change) -> List<Int> {
  @days_of(change).filter_map(day => day.map(n => Int(n)))
}

fn at(text: Str) -> Moment { time.parse(text) else panic("it's a time") }

test "the window ends with this hour, and begins at a midnight" {
  window = Window.of(Zone.new_utc(), Moment.from_seconds(1000 * 3600))
  expect [1001, 1000, 984, 983, 336, 335].map(hour => window.days(Change { hour }))
    == [[], [0], [0], [1], [27], []]
}

test "an hour that has midnight in it counts for the dates on which something changed" {
  window = Window.of(zone_of("IST-5:30"), at("2027-05-04T12:30:00+05:30"))
  late = Change.at(at("2027-05-03T23:59:59+05:30"))
  early = Change.at(at("2027-05-04T00:00:00+05:30"))
  old_record = Change { hour: late.hour }
  expect [late, early, early.joined(late), old_record, old_record.joined(early)].map(
    change => window.days(change)
  ) == [[1], [0], [1, 0], [1], [0]]
}

test "a change's day is its date on the zone's clocks, and is recent enough to be kept" {
  local = zone_of(
    each(
      "UTC0",
      "NPT-5:45",
      "EST5EDT,M3.2.0,M11.1.0",
      "CST5CDT,M3.2.0/0,M11.1.0/1",      // Havana skips one midnight, and repeats another.
      "AAA10BBB-14,M3.2.0/0,M11.1.0/0",  // This skips a whole date, and repeats another.
    )
  )

  start = at(each("2027-03-10T00:00:00Z", "2027-11-03T00:00:00Z"))
  for step in 0..100 {
    now = start + step * 7h
    window = Window.of(local, now)
    for age in 0..1500 {
      moment = now - age * 29m
      days_ago = time.days_between(local.to_local(moment).date, local.to_local(now).date)
      expect window.days(Change.at(moment)) == if days_ago < 28 { [days_ago] } else { [] }
      expect days_ago >= 28 or hour_of(now) - hour_of(moment) <= change.kept_hours
    }
  }
}
