// Short ways to write dates, periods and day strings in tests.
import time { Date, DayNumber }
import ./calendar { Season }
import ./period { Period }

pub fn day(text: Str) -> DayNumber { (Date.parse(text) else panic("not a date")).day_number() }

pub fn dates(first: Str, last: Str) -> Period { Period { first: day(first), last: day(last) } }

pub fn marks(digits: Str) -> List<Bool> { digits.bytes.map(digit => digit == '1') }

// A season that has the days marked 1, in a day string that begins on `first`.
pub fn season(name: Str, first: Str, digits: Str) -> Season {
  var days = Set<DayNumber>()
  for at, is_marked in marks(digits) {
    if is_marked { days.add(day(first) + at) }
  }

  Season { name, days }
}
