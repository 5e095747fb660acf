// The times when the canal is closed.
import ./week

// It includes `from` and excludes `to`, and wraps round if `to` is the earlier one.
pub type Closure =
  | weekly(from: week.Time, to: week.Time)
  | daily(from: week.TimeOfDay, to: week.TimeOfDay)

// Reads "Wed 06:00-Thu 06:00" or "22:00-04:00".
pub fn parse(text: Str) -> Closure? {
  (first, some(second)) = text.cut('-') else return none
  if first == second { return none }  // Each time has just one spelling.

  if week.parse(first) is some(from) { return :weekly(from, try week.parse(second)) }
  :daily(try week.parse_time_of_day(first), try week.parse_time_of_day(second))
}
