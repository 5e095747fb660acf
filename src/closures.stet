// The times when the canal is closed, and the minutes that are left open (R9 and R10).
import ./week { Minutes }

// It includes `from` and excludes `to`, and wraps round if `to` is the earlier one.
pub type Closure =
  | weekly(from: week.Time, to: week.Time)
  | daily(from: week.TimeOfDay, to: week.TimeOfDay)

// Reads "Wed 06:00-Thu 06:00" or "22:00-04:00".
pub fn parse(text: Str) -> Closure? {
  (first, some(second)) = text.cut('-') else return none
  if first == second { return none }  // Each time has just one spelling.

  if week.parse(first) is some(from) { return :weekly(from, try week.parse(second)) }
  :daily(try week.parse_time_of_day(first), try week.parse_time_of_day(second))
}

// Returns the open minutes, going round the week once from the start.
pub fn open_minutes(start: week.Time, closures: [Closure], refill: Minutes) -> List<week.Time> {
  // Each open minute is there once, and no other minute is.
  claim every minute: week.Time {
    result.count(listed => listed == minute) == Int(is_open(minute, closures, refill))
  }

  // R8: they're in the order that they come after the start.
  claim every i in 1..result.size {
    (result[i - 1] - start).floor_mod(10080) < (result[i] - start).floor_mod(10080)
  }

  // P6: how many there are doesn't depend on the start.
  claim result.size == open_before(10080, closures, refill) and result.size <= 10080

  var open = List<week.Time>()
  for offset in 0..week.minutes {
    invariant every minute: week.Time {
      open.count(listed => listed == minute)
        == Int((minute - start).floor_mod(10080) < offset and is_open(minute, closures, refill))
    }

    invariant every listed in open { (listed - start).floor_mod(10080) < offset }
    invariant every i in 1..open.size {
      (open[i - 1] - start).floor_mod(10080) < (open[i] - start).floor_mod(10080)
    }

    invariant open.size <= offset
    invariant open.size
      == open_before(min(start + offset, 10080), closures, refill)
        - open_before(start, closures, refill)
        + open_before(start + offset - 10080, closures, refill)

    minute = week.later(start, offset)
    if not closures.any(closure => closure.includes(minute, refill)) { open.push(minute) }
  }

  open
}

// The refill makes the closure that much longer.
fn Closure.includes(self, minute: week.Time, refill: Minutes) -> Bool {
  claim result == any earlier in minute - refill..=minute { is_closed(earlier, self) }

  (since_closing, since_reopening) = match self {
    :weekly(from, to) => minutes_since(from, to, minute, period: week.minutes)
    :daily(from, to) => minutes_since(from, to, minute, period: week.minutes_per_day)
  }

  // If the refill still runs, it's for the closure's last minute.
  prove is_closed(minute, self) == (since_closing <= since_reopening)
  prove is_closed(minute - since_reopening - 1, self)
  since_closing <= since_reopening or since_reopening < refill
}

// How long before `minute` each of the two times last came round.
fn minutes_since(from: week.Time, to: week.Time, minute: week.Time, period: Int) -> (Int, Int) {
  require period > 0

  ((minute - from).floor_mod(period), (minute - to).floor_mod(period))
}

// R9: whether the closure itself includes the minute, which may be in the week before.
spec fn is_closed(minute: Int, closure: Closure) -> Bool {
  match closure {
    :weekly(from, to) => week.is_between(minute.floor_mod(10080), from, to)
    :daily(from, to) => week.is_between(minute.floor_mod(1440), from, to)
  }
}

// R10: the canal isn't closed in this minute, and wasn't in any of the `refill` minutes before it.
pub spec fn is_open(minute: Int, closures: [Closure], refill: Int) -> Bool {
  every closure in closures {
    every earlier in minute - refill..=minute { not is_closed(earlier, closure) }
  }
}

// How many minutes are open from Monday 00:00 until `end`.
spec fn open_before(end: Int, closures: [Closure], refill: Int) -> Int {
  range_list(0, end).count(minute => is_open(minute, closures, refill))
}
