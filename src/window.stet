// The stretch of time that a survey judges by: today and the 27 dates before it, in a time zone.
import zone { Zone }
import ./change { Change, Hour, hour_of }

pub const window_days = 28

// How many dates before today.
pub type Day = Int where 0 <= it < window_days

// `midnights` has the second at which each day ends, from today back, and then the one at which the
// oldest begins.
pub data Window { now: Hour, midnights: [Int; window_days + 1] }
  where every day in 0..window_days { midnights[day + 1] <= midnights[day] }

pub fn Window.of(local: Zone, now: Moment) -> Window {
  today = local.to_local(now).date
  var midnights = [0; window_days + 1]
  for day in 0..=window_days {
    next = today.plus_days(1 - day) else panic("the clock shows a year from 1 to 9998")
    midnights[day] = local.start_of_day(next).seconds()
  }

  Window { now: hour_of(now), midnights }
}

pub spec fn Window.is_on(self, second: Int, day: Int) -> Bool {
  0 <= day < window_days and @midnights[day + 1] <= second < @midnights[day]
}

fn Window.day_of(self, second: Int) -> Day? {
  claim every day in 0..window_days { (result == day) == @is_on(second, day) }

  // This is right unless the clocks have changed, and much quicker than the search.
  guess = (@midnights[0] - 1 - second).floor_div(86_400)
  if Day.of(guess) is some(day) and @midnights[day + 1] <= second < @midnights[day] { return day }

  passed = try @midnights.find_where(midnight => midnight <= second)
  Day.of(passed - 1)
}

// A change in the future falls on no day.
pub spec fn Window.falls_on(self, change: Change, day: Int) -> Bool {
  change.hour <= @now and (@is_on(change.first(), day) or @is_on(change.last(), day))
}

// Returns the day that a change falls on, and a second one if it ran across midnight.
pub fn Window.days_of(self, change: Change) -> [Day?; 2] {
  claim every day in 0..window_days {
    @falls_on(change, day) == (result[0] == day or result[1] == day)
  }

  if change.hour > @now { return [none, none] }

  (first, last) = (@day_of(change.first()), @day_of(change.last()))
  [first, if last == first { none } else { last }]
}

// Returns the first whole hour of the date before the one on which this hour ends, if the window
// has them both.
pub fn Window.start_of_eve(self, hour: Hour) -> Int? {
  day = try @day_of(3600 * hour + 3599)
  @midnights.get(day + 2).map(midnight => midnight.ceil_div(3600))
}
