// In a list of notes, a header gives the holidays or a season of the notes that have its period:
//
//          = 2025-05-01 2025-05-11 holidays: 2025-05-01, 2025-05-08
//          = 2025-05-01 2025-05-11 works: 2025-05-03 to 2025-05-06
//
// This module reads and writes them, and settles which days each period's notes are read with.
import time { Date, DayNumber }
import ./calendar { Calendar, Season }
import ./fields { Field }
import ./lines { BadLine, Located, Place }
import ./listing
import ./period { Period }
import ./season_lines { date_separator, parse_date, parse_season, range_text }
import ./seasons { DateRange, Seasons, days_within }

// What a header lists the days of.
pub type Topic = holidays | season(Text)

// Holidays come first, and then seasons by name.
pub fn Topic.sort_key(self) -> Text {
  if self is :season(name) { name } else { "" }
}

pub data Header { period: Period, topic: Topic, days: Set<DayNumber> }

// Headers with one key have to agree.
pub fn Header.key(self) -> (Period, Topic) { (@period, @topic) }

const header_field = Field { ..listing.label_field, name: "the =" }
const header_mark = "     ="
const holidays_label = "holidays:"

pub fn is_header(line: [u8]) -> Bool { line.starts_with(header_mark) }

fn check_within(dates: Period, day: DayNumber) {
  if not dates.has(day) {
    fail BadLine { message: "{Date.from_day_number(day)} isn't a day from {dates}" }
  }
}

fn parse_listed_holidays(list: Str, dates: Period) -> Set<DayNumber> {
  if list.is_empty() { fail BadLine { message: "the line lists no holidays" } }

  var holidays = Set<DayNumber>()
  for text in list.split_text(date_separator) {
    day = parse_date(text)
    check_within(dates, day)
    holidays.add(day)
  }

  holidays
}

pub fn parse_header(line: [u8]) -> Header {
  _ = header_field.read(line)
  (dates, rest) = listing.read_period_and_rest(line)
  if rest.strip_prefix(holidays_label) is some(list) {
    days = parse_listed_holidays(list.trim().utf8_lossy(), dates)
    return Header { period: dates, topic: :holidays, days }
  }

  season = parse_season(rest)
  if season.is_except {
    fail BadLine { message: "a header lists a season's days, and can't have \"except\"" }
  }

  for range in season.ranges {
    check_within(dates, range.first)
    check_within(dates, range.last)
  }

  Header { period: dates, topic: :season(season.name), days: days_within(season.ranges, dates) }
}

// Lists those of the days that are in the period. Only a season's form ranges.
pub fn header_line(header: Header) -> Text {
  var ranges = List<DateRange>()
  for day in header.period.first..=header.period.last {
    if not header.days.has(day) { continue }
    var first = day
    if header.topic is :season(_) and ranges.last() is some(before) and before.last == day - 1 {
      first = before.first
      _ = ranges.pop()
    }

    ranges.push(DateRange { first, last: day })
  }

  label = if header.topic is :season(name) { "{name}:" } else { "{holidays_label}" }
  list = ranges.map(range => range_text(range)).join(date_separator)
  listing.labeled_line(header_mark, header.period, "{label} {list}")
}

// What the command line gives. `holidays` is none without --holidays. An empty file is different:
// it says that there are none.
pub data Supplied { holidays: Set<DayNumber>?, seasons: Seasons }

spec fn Supplied.speaks_of(self, topic: Topic) -> Bool {
  match topic {
    :holidays => @holidays is not none
    :season(name) => @seasons.has_name(name)
  }
}

spec fn Supplied.has(self, topic: Topic, day: DayNumber) -> Bool {
  match topic {
    :holidays => @holidays is some(given) and given.has(day)
    :season(name) => @seasons.has(name, day)
  }
}

// Returns the topic's days within the period, or none if the command line says nothing of it.
pub fn Supplied.days(self, dates: Period, topic: Topic) -> Set<DayNumber>? {
  claim (result is not none) == @speaks_of(topic)
  claim if result is some(days) {
    every day: DayNumber { days.has(day) == (dates.has(day) and @has(topic, day)) }
  }

  match topic {
    :holidays => days_among(try @holidays, dates)
    :season(name) => @seasons.days(name, dates)
  }
}

// The calendar that notes are written with.
pub fn Supplied.calendar(self, dates: Period) -> Calendar {
  claim result.period == dates
  claim every at, day in result.days { day.is_holiday == @has(:holidays, dates.first + at) }
  claim every number, name in result.seasons {
    every at, day in result.days {
      day.is_in_season.get(number) == @has(:season(name), dates.first + at)
    }
  }

  Calendar(dates, @days(dates, :holidays) else Set(), @seasons.all(dates))
}

fn days_among(holidays: Set<DayNumber>, dates: Period) -> Set<DayNumber> {
  claim every day: DayNumber { result.has(day) == (dates.has(day) and holidays.has(day)) }

  var days = Set<DayNumber>()
  for day in dates.first..dates.last + 1 {
    if holidays.has(day) { days.add(day) }
  }

  days
}

// The header differs from the one at `other`, or from what's supplied if that's none.
pub data Disagreement { header: Located<Header>, other: Place?, day: DayNumber }

pub Disagreement is Shown {
  fn text(self) -> Text {
    date = Date.from_day_number(@day)
    (kind, option) = match @header.item.topic {
      :holidays => ("a holiday", "--holidays")
      :season(name) => ("a day of \"{name}\"", "--seasons")
    }

    elsewhere = if @other is some(place) { "at {place}" } else { "in {option}" }
    if @header.item.days.has(@day) {
      "{@header.place}: {date} is {kind} on this line, but not {elsewhere}"
    } else {
      "{@header.place}: {date} is {kind} {elsewhere}, but not on this line"
    }
  }
}

pub type Settled { listed: Map<(Period, Topic), Set<DayNumber>>, supplied: Supplied }

spec fn Settled.has(self, dates: Period, topic: Topic, day: DayNumber) -> Bool {
  if @listed.get((dates, topic)) is some(days) { days.has(day) } else { @supplied.has(topic, day) }
}

fn Settled.days(self, dates: Period, topic: Topic) -> Set<DayNumber> {
  claim every day: DayNumber {
    if dates.has(day) { result.has(day) == @has(dates, topic, day) }
  }

  if @listed.get((dates, topic)) is some(days) { return days }
  @supplied.days(dates, topic) else Set()
}

// The calendar has only the seasons among `topics`, so that those which a note doesn't name cost
// it nothing.
pub fn Settled.calendar(self, dates: Period, topics: [Topic]) -> Calendar {
  claim result.period == dates
  claim every at, day in result.days { day.is_holiday == @has(dates, :holidays, dates.first + at) }
  claim every number, name in result.seasons {
    every at, day in result.days {
      day.is_in_season.get(number) == @has(dates, :season(name), dates.first + at)
    }
  }

  var named = List<Season>()
  for topic in topics {
    invariant every season in named {
      every day: DayNumber {
        if dates.has(day) {
          season.days.has(day) == @has(dates, :season(season.name), day)
        }
      }
    }

    if topic is :season(name) { named.push(Season { name, days: @days(dates, topic) }) }
  }

  Calendar(dates, @days(dates, :holidays), named)
}

// The two have the same days in the header's period, before the day `end`.
spec fn agree_before(header: Header, other: Set<DayNumber>, end: Int) -> Bool {
  every day: DayNumber {
    if header.period.first <= day <= header.period.last and day < end {
      header.days.has(day) == other.has(day)
    }
  }
}

spec fn agree(header: Header, other: Set<DayNumber>) -> Bool {
  agree_before(header, other, header.period.last + 1)
}

spec fn first_differ_on(header: Header, other: Set<DayNumber>, day: DayNumber) -> Bool {
  header.period.first <= day <= header.period.last
    and header.days.has(day) != other.has(day)
    and agree_before(header, other, day)
}

spec fn Supplied.agrees_before(self, header: Header, end: Int) -> Bool {
  every day: DayNumber {
    if header.period.first <= day <= header.period.last and day < end {
      header.days.has(day) == @has(header.topic, day)
    }
  }
}

spec fn Supplied.allows(self, header: Header) -> Bool {
  if @speaks_of(header.topic) { @agrees_before(header, header.period.last + 1) }
}

spec fn Supplied.first_differs_on(self, header: Header, day: DayNumber) -> Bool {
  @speaks_of(header.topic)
    and header.period.first <= day <= header.period.last
    and header.days.has(day) != @has(header.topic, day)
    and @agrees_before(header, day)
}

spec fn all_agree(all_headers: [Located<Header>], supplied: Supplied) -> Bool {
  every header in all_headers {
    supplied.allows(header.item) and every other in all_headers {
      if other.item.period == header.item.period and other.item.topic == header.item.topic {
        agree(header.item, other.item.days)
      }
    }
  }
}

fn first_difference(header: Header, other: Set<DayNumber>) -> DayNumber? {
  claim if result is some(day) { first_differ_on(header, other, day) } else { agree(header, other) }

  for day in header.period.first..=header.period.last {
    if header.days.has(day) != other.has(day) { return day }
  }

  none
}

pub fn settle(all_headers: [Located<Header>], take supplied: Supplied) -> Settled {
  claim succeeds == all_agree(all_headers, supplied)

  // A refusal names two that really differ, and the earliest day on which they do.
  claim if fails Disagreement(conflict) {
    any at, header in all_headers {
      header == conflict.header
        and if conflict.other is some(place) {
          any other in all_headers[..at] {
            other.place == place
              and other.item.period == header.item.period
              and other.item.topic == header.item.topic
              and first_differ_on(header.item, other.item.days, conflict.day)
          }
        } else {
          supplied.first_differs_on(header.item, conflict.day)
        }
    }
  }

  // A period is never read with other days than a header gives it.
  claim if succeeds {
    every header in all_headers {
      every day: DayNumber {
        if header.item.period.first <= day <= header.item.period.last {
          result.has(header.item.period, header.item.topic, day) == header.item.days.has(day)
        }
      }
    }
  }

  // One that has no header gets just those that were supplied.
  claim if succeeds {
    every dates: Period, topic: Topic, day: DayNumber {
      if not any header in all_headers {
        header.item.period == dates and header.item.topic == topic
      } {
        result.has(dates, topic, day) == supplied.has(topic, day)
      }
    }
  }

  var by_key = Map<(Period, Topic), Set<DayNumber>>()
  for at, header in all_headers {
    invariant every key, listed in by_key {
      all_headers.find_where(earlier => earlier.item.key() == key) is some(first)
        and first < at
        and identical(all_headers[first].item.days, listed)
    }

    invariant every done in all_headers[..at] {
      supplied.allows(done.item)
        and by_key.get(done.item.key()) is some(listed)
        and agree(done.item, listed)
    }

    if supplied.days(header.item.period, header.item.topic) is some(given)
        and first_difference(header.item, given) is some(day) {
      fail Disagreement { header, other: none, day }
    }

    listed = by_key.get_or_insert(header.item.key(), header.item.days)
    if first_difference(header.item, listed) is some(day) {
      other = all_headers.first_where(earlier => earlier.item.key() == header.item.key())
      fail Disagreement { header, other: other?.place, day }
    }
  }

  Settled { listed: by_key, supplied }
}

// Headers give each period the same holidays and seasons, or are refused, in any order and however
// often each arrives.
pub proof fn order_and_repeats_change_nothing(
  a: [Located<Header>],
  b: [Located<Header>],
  supplied: Supplied,
  dates: Period,
  topic: Topic,
  day: DayNumber,
) {
  require every header in a {
    any other in b { other.item == header.item }
  }

  require every header in b {
    any other in a { other.item == header.item }
  }

  require dates.has(day)
  claim if settle(a, supplied) returns x {
    settle(b, supplied) returns y and x.has(dates, topic, day) == y.has(dates, topic, day)
  }
}
