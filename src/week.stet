// Times of the week, such as "Mon 06:00", and numbers of minutes.

pub const minutes_per_day = 24 * 60
pub const minutes = 7 * minutes_per_day

const day_names: List<Text> = ["Mon", "Tue", "Wed", "Thu", "Fri", "Sat", "Sun"]

// Minutes since Monday 00:00.
pub type Time = Int where 0 <= it < minutes

// Minutes since midnight.
pub type TimeOfDay = Int where 0 <= it < minutes_per_day

// The length of a fill, a drain, a refill or a loan.
pub type Minutes = Int where 0 <= it <= 10_079

pub fn parse_minutes(digits: [u8]) -> Minutes? { Minutes.of(try digits.parse_digits(10)) }

// Sunday wraps to Monday (R8).
pub fn later(time: Time, by_minutes: Size) -> Time { (time + by_minutes) % minutes }

pub fn parse(text: Str) -> Time? {
  (day_name, some(clock)) = text.cut(' ') else return none
  day = try day_names.find_where(name => name == day_name)
  time_of_day = try parse_time_of_day(clock)
  day * minutes_per_day + time_of_day
}

pub fn parse_time_of_day(text: Str) -> TimeOfDay? {
  (hours, some(past)) = text.cut(':') else return none
  hour = try two_digits(hours, below: 24)
  minute = try two_digits(past, below: 60)
  hour * 60 + minute
}

fn two_digits(text: Str, below: Int) -> Int? {
  number = try text.parse_digits(10)
  if text.size == 2 and number < below { number } else { none }
}

pub fn format(time: Time) -> Text {
  hour = time % minutes_per_day / 60
  "{day_names[time / minutes_per_day]} {hour.zero_pad(2)}:{(time % 60).zero_pad(2)}"
}

// Whether a stretch with these times has the minute. Equal times mean that it goes all the way
// round.
pub spec fn is_between(minute: Int, from: Int, to: Int) -> Bool {
  if from < to { from <= minute < to } else { minute >= from or minute < to }
}
