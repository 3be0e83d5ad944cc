// Settles which holidays and seasons the notes of each period are read with.
import time { DayNumber }
import ./calendar { Calendar, Season }
import ./period { Period }
import ./records { Header, Topic }
import ./seasons { Seasons }

// What the command line gives. `holidays` is none without --holidays. An empty file is different:
// it says that there are none.
pub data Supplied { holidays: Set<DayNumber>?, seasons: Seasons }

spec fn Supplied.speaks_of(self, topic: Topic) -> Bool {
  match topic {
    :holidays => @holidays is not none
    :season(name) => @seasons.has_name(name)
  }
}

spec fn Supplied.has(self, topic: Topic, day: DayNumber) -> Bool {
  match topic {
    :holidays => @holidays is some(given) and given.has(day)
    :season(name) => @seasons.has(name, day)
  }
}

// Returns the topic's days within the period, or none if the command line says nothing of it.
pub fn Supplied.days(self, dates: Period, topic: Topic) -> Set<DayNumber>? {
  claim (result is not none) == @speaks_of(topic)
  claim if result is some(days) {
    every day: DayNumber { days.has(day) == (dates.has(day) and @has(topic, day)) }
  }

  match topic {
    :holidays => days_among(try @holidays, dates)
    :season(name) => @seasons.days(name, dates)
  }
}

// The calendar that notes are written with.
pub fn Supplied.calendar(self, dates: Period) -> Calendar {
  claim result.period == dates
  claim every at, day in result.days { day.is_holiday == @has(:holidays, dates.first + at) }
  claim every number, name in result.seasons {
    every at, day in result.days {
      day.is_in_season.get(number) == @has(:season(name), dates.first + at)
    }
  }

  Calendar(dates, @days(dates, :holidays) else Set(), @seasons.all(dates))
}

fn days_among(holidays: Set<DayNumber>, dates: Period) -> Set<DayNumber> {
  claim every day: DayNumber { result.has(day) == (dates.has(day) and holidays.has(day)) }

  var days = Set<DayNumber>()
  for day in dates.first..dates.last + 1 {
    if holidays.has(day) { days.add(day) }
  }

  days
}

// The header at position `at` differs from the one at `other`, or from what's supplied if that's
// none.
pub data Disagreement { at: Size, other: Size?, day: DayNumber }

pub type Settled { listed: Map<(Period, Topic), Set<DayNumber>>, supplied: Supplied }

spec fn Settled.has(self, dates: Period, topic: Topic, day: DayNumber) -> Bool {
  if @listed.get((dates, topic)) is some(days) { days.has(day) } else { @supplied.has(topic, day) }
}

fn Settled.days(self, dates: Period, topic: Topic) -> Set<DayNumber> {
  claim every day: DayNumber {
    if dates.has(day) { result.has(day) == @has(dates, topic, day) }
  }

  if @listed.get((dates, topic)) is some(days) { return days }
  @supplied.days(dates, topic) else Set()
}

// The calendar has only the seasons among `topics`, so that those which a note doesn't name cost
// it nothing.
pub fn Settled.calendar(self, dates: Period, topics: [Topic]) -> Calendar {
  claim result.period == dates
  claim every at, day in result.days { day.is_holiday == @has(dates, :holidays, dates.first + at) }
  claim every number, name in result.seasons {
    every at, day in result.days {
      day.is_in_season.get(number) == @has(dates, :season(name), dates.first + at)
    }
  }

  var named = List<Season>()
  for topic in topics {
    invariant every season in named {
      every day: DayNumber {
        if dates.has(day) {
          season.days.has(day) == @has(dates, :season(season.name), day)
        }
      }
    }

    if topic is :season(name) { named.push(Season { name, days: @days(dates, topic) }) }
  }

  Calendar(dates, @days(dates, :holidays), named)
}

// The two have the same days in the header's period, before the day `end`.
spec fn agree_before(header: Header, other: Set<DayNumber>, end: Int) -> Bool {
  every day: DayNumber {
    if header.period.first <= day <= header.period.last and day < end {
      header.days.has(day) == other.has(day)
    }
  }
}

spec fn agree(header: Header, other: Set<DayNumber>) -> Bool {
  agree_before(header, other, header.period.last + 1)
}

spec fn first_differ_on(header: Header, other: Set<DayNumber>, day: DayNumber) -> Bool {
  header.period.first <= day <= header.period.last
    and header.days.has(day) != other.has(day)
    and agree_before(header, other, day)
}

spec fn Supplied.agrees_before(self, header: Header, end: Int) -> Bool {
  every day: DayNumber {
    if header.period.first <= day <= header.period.last and day < end {
      header.days.has(day) == @has(header.topic, day)
    }
  }
}

spec fn Supplied.allows(self, header: Header) -> Bool {
  if @speaks_of(header.topic) { @agrees_before(header, header.period.last + 1) }
}

spec fn Supplied.first_differs_on(self, header: Header, day: DayNumber) -> Bool {
  @speaks_of(header.topic)
    and header.period.first <= day <= header.period.last
    and header.days.has(day) != @has(header.topic, day)
    and @agrees_before(header, day)
}

spec fn all_agree(all_headers: [Header], supplied: Supplied) -> Bool {
  every header in all_headers {
    supplied.allows(header) and every other in all_headers {
      if other.period == header.period and other.topic == header.topic { agree(header, other.days) }
    }
  }
}

fn first_difference(header: Header, other: Set<DayNumber>) -> DayNumber? {
  claim if result is some(day) { first_differ_on(header, other, day) } else { agree(header, other) }

  for day in header.period.first..=header.period.last {
    if header.days.has(day) != other.has(day) { return day }
  }

  none
}

pub fn settle(all_headers: [Header], take supplied: Supplied) -> Settled {
  claim succeeds == all_agree(all_headers, supplied)

  // A refusal names two that really differ, and the earliest day on which they do.
  claim if fails Disagreement(conflict) {
    conflict.at < all_headers.size
      and if conflict.other is some(other) {
        other < conflict.at
          and all_headers[other].period == all_headers[conflict.at].period
          and all_headers[other].topic == all_headers[conflict.at].topic
          and first_differ_on(all_headers[conflict.at], all_headers[other].days, conflict.day)
      } else {
        supplied.first_differs_on(all_headers[conflict.at], conflict.day)
      }
  }

  // A period is never read with other days than a header gives it.
  claim if succeeds {
    every header in all_headers {
      every day: DayNumber {
        if header.period.first <= day <= header.period.last {
          result.has(header.period, header.topic, day) == header.days.has(day)
        }
      }
    }
  }

  // One that has no header gets just those that were supplied.
  claim if succeeds {
    every dates: Period, topic: Topic, day: DayNumber {
      if not any header in all_headers { header.period == dates and header.topic == topic } {
        result.has(dates, topic, day) == supplied.has(topic, day)
      }
    }
  }

  var by_key = Map<(Period, Topic), Set<DayNumber>>()
  for at, header in all_headers {
    invariant every key, listed in by_key {
      all_headers.find_where(earlier => earlier.key() == key) is some(first)
        and first < at
        and identical(all_headers[first].days, listed)
    }

    invariant every done in all_headers[..at] {
      supplied.allows(done) and by_key.get(done.key()) is some(listed) and agree(done, listed)
    }

    if supplied.days(header.period, header.topic) is some(given)
        and first_difference(header, given) is some(day) {
      fail Disagreement { at, other: none, day }
    }

    listed = by_key.get_or_insert(header.key(), header.days)
    if first_difference(header, listed) is some(day) {
      other = all_headers.find_where(earlier => earlier.key() == header.key())
      fail Disagreement { at, other, day }
    }
  }

  Settled { listed: by_key, supplied }
}

// Headers give each period the same holidays and seasons, or are refused, in any order and however
// often each arrives.
pub proof fn order_and_repeats_change_nothing(
  a: [Header],
  b: [Header],
  supplied: Supplied,
  dates: Period,
  topic: Topic,
  day: DayNumber,
) {
  require every header in a { b.has(header) }
  require every header in b { a.has(header) }
  require dates.has(day)
  claim if settle(a, supplied) returns x {
    settle(b, supplied) returns y and x.has(dates, topic, day) == y.has(dates, topic, day)
  }
}
