// How many watches a plan may spend, how much time on rescans, and how often.
import ./rule { Minutes, minutes_in }

// The kernel keeps its limit in a C int.
pub const max_limit = 2_147_483_647

pub type Watches = Int where 0 <= it <= max_limit

// Setting all of the limit aside would leave nothing to plan with, however high it was raised.
pub type Percent = Int where 0 <= it <= 99

// The room for growth.
pub type Reserve = watches(Watches) | percent(Percent)

pub Reserve is Shown, FromText {
  misfit = "must be a count, or a percentage from 0% to 99%"

  fn text(self) -> Text {
    match self {
      :watches(count) => "{count}"
      :percent(percent) => "{percent}%"
    }
  }

  fn read(text: Str) -> Reserve? {
    if text.strip_suffix("%") is some(digits) {
      return :percent(try Percent.of(try digits.parse_digits(10)))
    }

    :watches(try Watches.of(try text.parse_digits(10)))
  }
}

// Whether the reserve is still free after `used` watches have been spent.
pub spec fn leaves_room(limit: Int, reserve: Reserve, used: Int) -> Bool {
  match reserve {
    :watches(count) => limit - used >= count
    :percent(percent) => (limit - used) * 100 >= limit * percent
  }
}

// Returns how many watches may be spent, or none if the reserve alone is over the limit.
pub fn spendable(limit: Watches, reserve: Reserve) -> Watches? {
  claim (result is not none) == leaves_room(limit, reserve, 0)
  claim if result is some(most) {
    leaves_room(limit, reserve, most) and not leaves_room(limit, reserve, most + 1)
  }

  match reserve {
    :watches(count) => Watches.of(limit - count)
    :percent(percent) => limit * (100 - percent) / 100
  }
}

// Returns the lowest limit at which this many watches may be spent.
pub fn least_limit(watches: Size, reserve: Reserve) -> Int {
  claim leaves_room(result, reserve, watches) and not leaves_room(result - 1, reserve, watches)

  match reserve {
    :watches(count) => watches + count
    :percent(percent) => (watches * 100).ceil_div(100 - percent)
  }
}

// The share of the time that one scanner may spend on rescans.
pub data ScanLoad { percent: F64 } where 0.0 < percent <= 100.0

pub ScanLoad is Shown, FromText {
  misfit = "must be a percentage above 0% and up to 100%"

  fn text(self) -> Text { "{@percent}%" }

  fn read(text: Str) -> ScanLoad? {
    percent = try text.trim_suffix("%").to_float()
    if 0.0 < percent <= 100.0 { ScanLoad { percent } } else { none }
  }
}

pub fn ScanLoad.micros_per_day(self) -> Size {
  (F64(24h.micros() / 100) * @percent).round().to_int() else panic("it's at most a day")
}

// The least time from one rescan of a row to the next.
pub data MinInterval { minutes: Minutes }

pub MinInterval is Shown, FromText {
  misfit = "must be a time in whole minutes or hours, from 1m to 24h"

  fn text(self) -> Text { "{@minutes}m" }

  fn read(text: Str) -> MinInterval? { MinInterval { minutes: try minutes_in(text) } }
}

test "a scan load is a percentage, which may be a fraction" {
  expect ScanLoad.read("0.5%")?.micros_per_day() == 432_000_000
  expect ScanLoad.read(each("", "0", "101%", "-1", "NaN", "inf")) is none
}

test "a percentage that's set aside is rounded up" {
  expect spendable(100, :percent(10)) == 90
  expect spendable(101, :percent(10)) == 90
  expect spendable(1, :percent(1)) == 0
}

test "a reserve may take the whole limit, but no more" {
  expect spendable(5, :watches(5)) == 0
  expect spendable(5, :watches(6)) is none
}

test "a reserve is a count or a percentage" {
  expect Reserve.read("500") == :watches(500)
  expect Reserve.read("15%") == :percent(15)
  expect Reserve.read(each("", "%", "100%", "-1", "1.5%", "2147483648")) is none
}
