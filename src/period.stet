// The stretch of dates that a day string covers.
import time { Date, DayNumber }

// A timetable year has 52 or 53 weeks.
pub const max_days = 53 * 7

// Both ends are included.
pub data Period { first: DayNumber, last: DayNumber }
  where first <= last and last - first < max_days

Period is Shown {
  fn text(self) -> Text {
    "{Date.from_day_number(@first)} to {Date.from_day_number(@last)}"
  }
}

pub fn Period.size(self) -> Size { @last - @first + 1 }

pub fn Period.has(self, day: Int) -> Bool { @first <= day <= @last }

// Returns none if the dates are in the wrong order, or more than a timetable year apart.
pub fn between(first: Date, last: Date) -> Period? {
  first_day = first.day_number()
  last_day = last.day_number()
  if first_day > last_day or last_day - first_day >= max_days { return none }
  Period { first: first_day, last: last_day }
}
