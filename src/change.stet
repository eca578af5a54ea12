// A *change* is an hour in which a folder changed, however many of its files did. No time zone
// comes into it, so a history means the same wherever it's read.
import bytes { Bytes }

// Hours since 1970. The range holds any Moment.
pub type Hour = Int where -(1 << 30) <= it <= 1 << 30

pub type Second = Int where 0 <= it < 3600

// Some zones have midnight inside the hour, so `seconds` has the first and the last at which the
// folder changed. It's none for a change from an old history, which only kept the hour.
pub data Change { hour: Hour, seconds: (Second, Second)? = none }

pub Change is Bytes

// No zone's last 28 dates reach this far back, though they may last more than 28 times 24 hours.
pub const kept_hours = 29 * 24

pub fn hour_of(time: Moment) -> Hour { time.seconds().floor_div(3600) }

pub fn Change.at(time: Moment) -> Change {
  second = time.seconds().floor_mod(3600)
  Change { hour: hour_of(time), seconds: (second, second) }
}

// These are in seconds since 1970. If only the hour is known, they're its start.
pub fn Change.first(self) -> Int { 3600 * @hour + (@seconds else (0, 0)).0 }
pub fn Change.last(self) -> Int { 3600 * @hour + (@seconds else (0, 0)).1 }

// Whether this says all that the other one does.
pub spec fn Change.includes(self, other: Change) -> Bool {
  @hour == other.hour
    and (other.seconds is none
      or (@seconds is not none and @first() <= other.first() and other.last() <= @last()))
}

pub fn Change.joined(self, other: Change) -> Change {
  require other.hour == @hour
  claim result.includes(self) and result.includes(other)

  (first, last) = @seconds else return other
  (other_first, other_last) = other.seconds else return self
  Change { hour: @hour, seconds: (min(first, other_first), max(last, other_last)) }
}
