// Settles which holidays the notes of each period are read with.
import time { DayNumber }
import ./calendar { Calendar }
import ./period { Period }
import ./records { Header }

// The header at position `at` differs from the one at `other`, or from --holidays if that's none.
pub data Disagreement { at: Size, other: Size?, day: DayNumber }

pub type Holidays { by_period: Map<Period, Set<DayNumber>>, supplied: Set<DayNumber> }

spec fn Holidays.has(self, dates: Period, day: DayNumber) -> Bool {
  if @by_period.get(dates) is some(listed) { listed.has(day) } else { @supplied.has(day) }
}

pub fn Holidays.calendar(self, dates: Period) -> Calendar {
  claim result.period == dates
  claim every at, day in result.days { day.is_holiday == @has(dates, dates.first + at) }

  Calendar(dates, @by_period.get(dates) else @supplied)
}

// The two have the same holidays in the header's period, before the day `end`.
spec fn agree_before(header: Header, other: Set<DayNumber>, end: Int) -> Bool {
  every day: DayNumber {
    if header.period.first <= day <= header.period.last and day < end {
      header.holidays.has(day) == other.has(day)
    }
  }
}

spec fn agree(header: Header, other: Set<DayNumber>) -> Bool {
  agree_before(header, other, header.period.last + 1)
}

spec fn first_differ_on(header: Header, other: Set<DayNumber>, day: DayNumber) -> Bool {
  header.period.first <= day <= header.period.last
    and header.holidays.has(day) != other.has(day)
    and agree_before(header, other, day)
}

spec fn all_agree(all_headers: [Header], supplied: Set<DayNumber>?) -> Bool {
  every header in all_headers {
    (if supplied is some(given) { agree(header, given) }) and every other in all_headers {
      if other.period == header.period { agree(header, other.holidays) }
    }
  }
}

fn first_difference(header: Header, other: Set<DayNumber>) -> DayNumber? {
  claim if result is some(day) { first_differ_on(header, other, day) } else { agree(header, other) }

  for day in header.period.first..=header.period.last {
    if header.holidays.has(day) != other.has(day) { return day }
  }

  none
}

// `supplied` is none without --holidays. An empty file is different: it says that there are none.
pub fn settle(all_headers: [Header], supplied: Set<DayNumber>?) -> Holidays {
  claim succeeds == all_agree(all_headers, supplied)

  // A refusal names two that really differ, and the earliest day on which they do.
  claim if fails Disagreement(conflict) {
    conflict.at < all_headers.size
      and if conflict.other is some(other) {
        other < conflict.at
          and all_headers[other].period == all_headers[conflict.at].period
          and first_differ_on(all_headers[conflict.at], all_headers[other].holidays, conflict.day)
      } else {
        supplied is some(given) and first_differ_on(all_headers[conflict.at], given, conflict.day)
      }
  }

  // A period is never read with other holidays than a header gives it.
  claim if succeeds {
    every header in all_headers {
      every day: DayNumber {
        if header.period.first <= day <= header.period.last {
          result.has(header.period, day) == header.holidays.has(day)
        }
      }
    }
  }

  // One that has no header gets just those that were supplied.
  claim if succeeds {
    every dates: Period, day: DayNumber {
      if not any header in all_headers { header.period == dates } {
        result.has(dates, day) == (supplied is some(given) and given.has(day))
      }
    }
  }

  var by_period = Map<Period, Set<DayNumber>>()
  for at, header in all_headers {
    invariant every dates, listed in by_period {
      all_headers.find_where(earlier => earlier.period == dates) is some(first)
        and first < at
        and identical(all_headers[first].holidays, listed)
    }

    invariant every done in all_headers[..at] {
      (if supplied is some(given) { agree(done, given) })
        and by_period.get(done.period) is some(listed)
        and agree(done, listed)
    }

    if supplied is some(given) and first_difference(header, given) is some(day) {
      fail Disagreement { at, other: none, day }
    }

    listed = by_period.get_or_insert(header.period, header.holidays)
    if first_difference(header, listed) is some(day) {
      other = all_headers.find_where(earlier => earlier.period == header.period)
      fail Disagreement { at, other, day }
    }
  }

  Holidays { by_period, supplied: supplied else Set() }
}

// Headers give each period the same holidays, or are refused, in any order and however often each
// arrives.
pub proof fn order_and_repeats_change_nothing(
  a: [Header],
  b: [Header],
  supplied: Set<DayNumber>?,
  dates: Period,
  day: DayNumber,
) {
  require every header in a { b.has(header) }
  require every header in b { a.has(header) }
  require dates.has(day)
  claim if settle(a, supplied) returns x {
    settle(b, supplied) returns y and x.has(dates, day) == y.has(dates, day)
  }
}
