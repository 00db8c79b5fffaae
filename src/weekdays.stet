// The days of the week that a row is for.
import time { Date }

// Monday comes first.
pub data Weekdays { included: [Bool; 7] }

pub const every_day = Weekdays { included: [true; 7] }

pub fn Weekdays.has(self, day: Date) -> Bool {
  // A row with no list goes by its dates alone.
  claim if self == every_day { result }

  @included[day.weekday() - 1]
}

// Returns the first later day that it has if it leaves `day` out, or leaves out if it has `day`.
pub fn Weekdays.next_change(self, day: Date) -> Date? {
  claim if result is some(next) { day < next and @has(next) != @has(day) }
  claim every later: Date {
    if day <= later and not (result is some(next) and next <= later) { @has(later) == @has(day) }
  }

  if self == every_day { return none }
  for ahead in 1..7 {
    next = try day.plus_days(ahead)
    if @has(next) != @has(day) { return next }
  }

  none
}
