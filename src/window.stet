// The stretch of time that a survey judges by: the last 28 days, in whole hours.

pub const window_days = 28

// Hours since 1970. The range holds any Moment.
pub type Hour = Int where -(1 << 30) <= it <= 1 << 30

// How many times 24 hours ago. Days are counted back from now, so no time zone comes into it.
pub type Day = Int where 0 <= it < window_days

pub fn hour_of(time: Moment) -> Hour { time.seconds().floor_div(3600) }

pub spec fn falls_on(hour: Int, day: Int, now: Int) -> Bool {
  24 * day <= now - hour < 24 * (day + 1)
}

// Returns none for an hour that's too old to count, or in the future.
pub fn day_of(hour: Hour, now: Hour) -> Day? {
  claim (result is not none) == (now - 24 * window_days < hour <= now)
  claim if result is some(day) { falls_on(hour, day, now) }

  Day.of((now - hour).floor_div(24))
}

// Whatever lasts up to eight days touches at most nine of the window's.
pub proof fn eight_days_touch_nine(start: Moment, end: Moment, now: Hour) {
  require start <= end, end - start <= 192h

  claim if day_of(hour_of(start), now) is some(first) and day_of(hour_of(end), now) is some(last) {
    0 <= first - last < 9
  }
}

test "the window ends with this hour" {
  expect [1001, 1000, 977, 976, 329, 328].map(hour => day_of(hour, 1000) else -1)
    == [-1, 0, 0, 1, 27, -1]
}
