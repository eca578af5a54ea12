fn part(
  folders: Size,
  changes: F64,
  scan_micros: Size,
  treatment: Treatment = :rescanned(:daily),
) -> Part {
  Part { root: 0, totals: Totals { folders, changes, scan_micros }, treatment }
}

fn allotted(
  take parts: List<Part>,
  watches: Watches,
  scan_micros_per_day: Size,
  min_interval: Minutes = 1,
) -> List<Treatment> {
  allot(edit parts, Supply { watches, scan_micros_per_day, min_interval })
  parts.map(each_one => each_one.treatment)
}

const daily: Treatment = :rescanned(:daily)

test "watches go to the parts that asked, and what's left to the liveliest that fit" {
  parts = [part(2, 1.0, 9), part(9, 900.0, 9), part(2, 50.0, 9), part(5, 1.0, 9, :watched)]
  expect allotted(parts, 8, 0) == [daily, daily, :watched, :watched]
}

test "asking for watches that don't exist gets none" {
  expect allotted([part(5, 1.0, 9, :watched)], 4, 0) == [daily]
}

test "a part that changes more, or is quicker to list, is rescanned more often" {
  expect allotted([part(1, 1.0, 100), part(1, 144.0, 100), part(1, 1.0, 1)], 0, 1312)
    == [daily, :rescanned(:every_2h), :rescanned(:every_2h)]
}

test "the allowance may be used to the last microsecond" {
  expect allotted([part(1, 1.0, 10)], 0, 240) == [:rescanned(:hourly)]
  expect allotted([part(1, 1.0, 10)], 0, 239) == [:rescanned(:every_2h)]
}

test "with no time to spare, everything is still rescanned daily" {
  expect allotted([part(1, 1.0, 10), part(1, 99.0, 1)], 0, 5) == [daily, daily]
}

test "the expected delay is weighted by changes, and not by folders" {
  expect expected_delay([part(1, 3.0, 1, :watched), part(500, 1.0, 1, :rescanned(:hourly))])
    == 450.0
}

fn Part.under(self, rule: Rule) -> Part { Part { ..self, rule } }

test "a time permits the longest usual interval that's no longer" {
  rules: List<Rule> = [1, 4, 5, 20, 59, 60, 90, 1439, 1440].map(minutes => :within(minutes))
  expect rules.map(rule => longest_interval(rule).period())
    == [1m, 2m, 5m, 15m, 30m, 1h, 1h, 12h, 24h]
}

test "a watch rule comes before a livelier part that asked" {
  expect allotted([part(2, 900.0, 9, :watched), part(2, 1.0, 9).under(:watch)], 3, 0)
    == [daily, :watched]
}

test "a background part gets no watch and no more time, however much is left" {
  expect allotted([part(1, 900.0, 1, :watched).under(:background)], 9, 1_000_000) == [daily]
}

test "a within rule outranks the allowance, and what's left shortens its interval too" {
  parts = [part(1, 1.0, 10).under(:within(20)), part(1, 1.0, 10)]
  expect allotted(parts, 0, 0) == [:rescanned(:every_15m), daily]
  expect allotted(parts, 0, 980) == [:rescanned(:every_15m), :rescanned(:every_12h)]
  expect allotted(parts, 0, 5760) == [:rescanned(:every_5m), :rescanned(:every_5m)]
}

test "a background part's changes are left out of the expected delay" {
  cache = part(1, 900.0, 1).under(:background)
  expect expected_delay([cache, part(1, 3.0, 1, :watched), part(1, 1.0, 1, :rescanned(:hourly))])
    == 450.0
  expect expected_delay([cache]) == 0.0
}

test "the within parts get the watches if the plan is OVER without, and surely fits with" {
  parts = [part(2, 900.0, 10, :watched), part(2, 1.0, 10).under(:within(60))]
  expect allotted(parts, 2, 240) == [:watched, :rescanned(:hourly)]
  expect allotted(parts, 2, 239) == [:rescanned(:every_2h), :watched]
  expect allotted(parts, 2, 10) == [daily, :watched]
  expect allotted(parts, 2, 9) == [:watched, :rescanned(:hourly)]
}

test "however much time is left, rescans stop at the shortest interval that's permitted" {
  times: List<Minutes> = [1, 2, 3, 15, 16, 20, 90, 720, 721, 1440]
  expect times.map(minutes => {
    [:rescanned(interval)] = allotted([part(1, 1.0, 1)], 0, 1_000_000, minutes) else return 0s
    interval.period()
  }) == [1m, 2m, 5m, 15m, 30m, 30m, 2h, 12h, 24h, 24h]
}

test "time that a lively part can no longer use goes to the others" {
  parts = [part(1, 1e9, 1), part(1, 1.0, 20)]
  expect allotted(parts, 0, 1460) == [:rescanned(:every_minute), daily]
  expect allotted(parts, 0, 1460, 15) == [:rescanned(:every_15m), :rescanned(:every_30m)]
}

test "a within part comes before a livelier one, if no usual interval is left for it" {
  parts = [part(2, 900.0, 1, :watched), part(2, 1.0, 1).under(:within(20))]
  expect allotted(parts, 2, 1000, 15) == [:watched, :rescanned(:every_15m)]
  expect allotted(parts, 2, 1000, each(16, 20, 30)) == [:rescanned(:every_30m), :watched]
}
