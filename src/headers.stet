// Settles which holidays the notes of each period are read with.
import time { Date, DayNumber }
import ./calendar { Calendar }
import ./period { Period }
import ./records { Header }

// The header at position `at` differs from the one at `other`, or from --holidays if that's none.
pub data Disagreement { at: Size, other: Size?, day: DayNumber }

pub type Holidays { by_period: Map<Period, Set<DayNumber>>, supplied: Set<DayNumber> }

pub fn Holidays.calendar(self, dates: Period) -> Calendar {
  Calendar(dates, @by_period.get(dates) else @supplied)
}

fn first_difference(header: Header, other: Set<DayNumber>) -> DayNumber? {
  for day in header.period.first..=header.period.last {
    if header.holidays.has(day) != other.has(day) { return day }
  }

  none
}

// `supplied` is none without --holidays. An empty file is different: it says that there are none.
pub fn settle(all_headers: [Header], supplied: Set<DayNumber>?) -> Holidays {
  var by_period = Map<Period, Set<DayNumber>>()
  for at, header in all_headers {
    if supplied is some(given) and first_difference(header, given) is some(day) {
      fail Disagreement { at, other: none, day }
    }

    if first_difference(header, by_period.get_or_insert(header.period, header.holidays))
        is some(day) {
      fail Disagreement {
        at,
        other: all_headers.find_where(first => first.period == header.period),
        day,
      }
    }
  }

  Holidays { by_period, supplied: supplied else Set() }
}
