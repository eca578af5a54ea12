// Judges one set of folders by its changes on each day: its pace, and what each day counts for.
//
// A folder has at most one change in an hour, however many of its files changed. That alone would
// still let an import into 10,000 folders count 10,000 times. So a set's count for a day is capped
// by what that set does on an ordinary day.
import ./change { Change }
import ./window { Window, window_days }

const quiet_days = 4  // A quiet branch changes about once a week, or less.
const busy_days = window_days / 2

// How far above its median a busy branch's day may be, and still count in full.
const ordinary_spread = 2

// The changes on each day of the window.
pub type Daily = [u32; window_days]

pub const no_changes: Daily = [0; window_days]

pub type Pace = quiet | occasional | busy

// A pace depends on how many days had a change, and not on how much changed.
pub fn pace(daily: Daily) -> Pace {
  claim (result == :quiet) == (daily.count(changes => changes > 0) <= 4)
  claim (result == :busy) == (daily.count(changes => changes > 0) >= 14)

  active_days = daily.count(changes => changes > 0)
  if active_days <= quiet_days {
    :quiet
  } else if active_days < busy_days {
    :occasional
  } else {
    :busy
  }
}

// The most changes that one day may count for in this set.
pub fn daily_cap(daily: Daily) -> Int {
  claim result >= 1
  claim pace(daily) == :busy or result == 1

  if pace(daily) != :busy { return 1 }

  active = daily.filter(changes => changes > 0).sorted()
  ordinary_spread * Int(active[active.size - busy_days])
}

// Returns what each of a set's days counts for.
pub fn steadied(daily: Daily) -> Daily {
  claim every day in 0..window_days {
    result[day] <= daily[day] and (result[day] > 0) == (daily[day] > 0)
  }

  claim if pace(daily) != :busy {
    every day in 0..window_days { result[day] <= 1 }
  }

  // However large an import is, a set that isn't busy counts for fewer changes than any that is.
  claim if pace(daily) == :busy { result.sum() >= 14 } else { result.sum() <= 13 }

  cap = daily_cap(daily)
  var counted = daily
  for day in 0..window_days { counted[day] = u32(min(Int(daily[day]), cap)) }
  proof active_days_add_up(daily, counted)
  counted
}

// Holds an estimate for any set of folders to what that set's own days bear out. A busy set counts
// for at least a change on each of those days, and none for more than its capped days and the one
// change that's unseen.
pub fn borne_out(changes: F64, daily: Daily) -> F64 {
  claim if pace(daily) == :busy { result >= 14.0 }
  claim if pace(daily) != :busy { result <= 14.0 }

  least = if pace(daily) == :busy { daily.count(count => count > 0) } else { 0 }
  most = steadied(daily).sum(count => Int(count)) + 1
  changes.max_ignoring_nan(F64(least)).min_ignoring_nan(F64(most))
}

proof fn active_days_add_up(daily: [u32], counted: [u32]) {
  require counted.size == daily.size
  require every day, changes in daily { (changes > 0) == (counted[day] > 0) }

  claim counted.sum() >= daily.count(changes => changes > 0)
  claim if counted.all(changes => changes <= 1) {
    counted.sum() == daily.count(changes => changes > 0)
  }

  if daily.size > 0 {
    active_days_add_up(daily[..daily.size - 1], counted[..daily.size - 1])
  }
}

pub fn add_changes(edit daily: Daily, changes: [Change], window: Window) {
  claim every day in 0..window_days {
    (daily[day] > 0)
      == ((old daily)[day] > 0 or any change in changes { window.falls_on(change, day) })
  }

  for change in changes {
    [first, second] = window.days_of(change)
    if first is some(day) { daily[day] += 1 }
    if second is some(day) { daily[day] += 1 }
  }
}
