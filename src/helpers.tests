// Short ways to write dates, periods and day strings in tests.
import time { Date, DayNumber }
import ./period { Period }

pub fn day(text: Str) -> DayNumber { (Date.parse(text) else panic("not a date")).day_number() }

pub fn dates(first: Str, last: Str) -> Period { Period { first: day(first), last: day(last) } }

pub fn marks(digits: Str) -> List<Bool> { digits.bytes.map(digit => digit == '1') }
