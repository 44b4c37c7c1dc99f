// The four-week cycle. Day 0 is the Monday of week 1, and day 27 is followed by day 0 again.
import time

pub const cycle_days = 28

pub type Day = Int where 0 <= it < cycle_days

pub table Weekday | short: Str | long: Str {
  monday          | "Mon"      | "Monday"
  tuesday         | "Tue"      | "Tuesday"
  wednesday       | "Wed"      | "Wednesday"
  thursday        | "Thu"      | "Thursday"
  friday          | "Fri"      | "Friday"
  saturday        | "Sat"      | "Saturday"
  sunday          | "Sun"      | "Sunday"
}

// The calendar that the rules are stated in. It doesn't depend on the order of the table above.
pub spec fn falls_on(day: Int) -> Weekday {
  match day % 7 {
    0 => :monday
    1 => :tuesday
    2 => :wednesday
    3 => :thursday
    4 => :friday
    5 => :saturday
    else => :sunday
  }
}

pub fn weekday_of(day: Day) -> Weekday {
  claim result == falls_on(day)

  Weekday.all[day % 7]
}

// From 1 to 4.
pub fn week_of(day: Day) -> Int {
  claim 7 * (result - 1) <= day < 7 * result

  day / 7 + 1
}

// The date of a cycle's first day. The whole cycle has to have dates, and they end with 9999.
pub type StartDate = time.Date
  where it.weekday() == 1 and it.plus_days(cycle_days - 1) is not none,
    "must be a Monday that begins four whole weeks"

pub fn date_of(start: StartDate, day: Day) -> time.Date {
  start.plus_days(day) else panic("a start date leaves room for the cycle")
}

expect weekday_of(0) == :monday and weekday_of(9) == :wednesday and weekday_of(27) == :sunday
expect week_of(6) == 1 and week_of(7) == 2 and week_of(27) == 4
