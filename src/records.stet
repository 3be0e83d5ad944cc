// The fixed-width lines that the program reads. A record looks like this:
//
//     T   9512      1 2025-05-05 2025-05-11 1111100
//
// A listing, which is what the program prints, has no kind or issue:
//
//       9512 2025-05-05 2025-05-11 weekdays
//
// In a list of notes, a header gives the holidays or a season of the notes that have its period:
//
//          = 2025-05-01 2025-05-11 holidays: 2025-05-01, 2025-05-08
//          = 2025-05-01 2025-05-11 works: 2025-05-03 to 2025-05-06
import time { Date, DayNumber }
import ./fields { Field, Number }
import ./lines { BadLine }
import ./period { Period }
import ./season_lines { date_separator, parse_date, parse_season, range_text }
import ./seasons { DateRange, days_within }

pub table Kind | letter: u8 {
  train        | 'T'
  add          | 'A'
  cancel       | 'C'
}

// `marks` has an item for each day of the period, which is true where the day string has a 1. An
// amendment speaks only of those days, so it needs at least one.
pub data Record { kind: Kind, train: Number, issue: Number, period: Period, marks: List<Bool> }
  where marks.size == period.size() and (kind == :train or marks.has(true))

pub data ListedNote { train: Number, period: Period, note: Str }

// What a header lists the days of.
pub type Topic = holidays | season(Text)

// Holidays come first, and then seasons by name.
pub fn Topic.sort_key(self) -> Text {
  if self is :season(name) { name } else { "" }
}

pub data Header { period: Period, topic: Topic, days: Set<DayNumber> }

// Headers with one key have to agree.
pub fn Header.key(self) -> (Period, Topic) { (@period, @topic) }

const kind_field = Field { name: "the kind", column: 1, width: 1 }
const train_field = fields.train_at(column: 3)
const issue_field = Field { name: "the issue number", column: 10, width: 6 }
const first_field = fields.first_day_at(column: 17)
const last_field = fields.last_day_at(column: 28)
const day_string_offset = 38

const listed_train_field = fields.train_at(column: 1)
const listed_first_field = fields.first_day_at(column: 8)
const listed_last_field = fields.last_day_at(column: 19)
const note_offset = 29

const header_field = Field { ..listed_train_field, name: "the =" }
const header_mark = "     ="
const holidays_label = "holidays:"

fn read_marks(line: [u8], size: Size) -> List<Bool> {
  digits = line[day_string_offset..].trim_end()
  if digits.find_where(digit => digit is not '0' | '1') is some(at) {
    fail BadLine { message: "column {day_string_offset + at + 1}: a day has to be 0 or 1" }
  }

  if digits.size != size {
    found = digits.size.with_noun("day", "days")
    fail BadLine { message: "the day string has {found}, but its period has {size}" }
  }

  digits.map(digit => digit == '1')
}

// The record's layout, as README.md gives it. It doesn't use the Fields, so it checks them too.
spec fn is_written_as(line: [u8], record: Record) -> Bool {
  if line.size < 38 { return false }
  days = line[38..].trim_end()
  line[0] == match record.kind {
    :train => 'T'
    :add => 'A'
    :cancel => 'C'
  }
    and line[1] == ' '
    and line[8] == ' '
    and line[15] == ' '
    and line[26] == ' '
    and line[37] == ' '
    and line[2..8].trim().parse_digits(10) == record.train
    and line[9..15].trim().parse_digits(10) == record.issue
    and Date.parse(line[16..26]) is some(first)
    and first.day_number() == record.period.first
    and Date.parse(line[27..37]) is some(last)
    and last.day_number() == record.period.last
    and days.size == record.marks.size
    and every at, is_marked in record.marks {
      days[at] == if is_marked { '1' } else { '0' }
    }
}

pub fn parse_record(line: [u8]) -> Record {
  claim if succeeds { is_written_as(line, result) }
  claim every record: Record {
    if is_written_as(line, record) { succeeds }
  }

  letter = kind_field.read(line)[0]
  kind = Kind.all.first_where(each_kind => each_kind.letter == letter)
    else fail kind_field.problem("has to be T, A or C")
  train = train_field.number(line)
  issue = issue_field.number(line)
  dates = fields.read_period(line, first_field, last_field)
  marks = read_marks(line, dates.size())
  if kind != :train and not marks.has(true) {
    fail BadLine { message: "the day string has no 1, and 1 marks the days to cancel or add" }
  }

  Record { kind, train, issue, period: dates, marks }
}

pub fn parse_listed_note(line: [u8]) -> ListedNote {
  train = listed_train_field.number(line)
  dates = fields.read_period(line, listed_first_field, listed_last_field)
  note = line[note_offset..].trim().utf8() else fail BadLine { message: "the note isn't UTF-8" }
  ListedNote { train, period: dates, note }
}

pub fn is_header(line: [u8]) -> Bool { line.starts_with(header_mark) }

fn check_within(dates: Period, day: DayNumber) {
  if not dates.has(day) {
    fail BadLine { message: "{Date.from_day_number(day)} isn't a day from {dates}" }
  }
}

fn parse_listed_holidays(list: Str, dates: Period) -> Set<DayNumber> {
  if list.is_empty() { fail BadLine { message: "the line lists no holidays" } }

  var holidays = Set<DayNumber>()
  for text in list.split_text(date_separator) {
    day = parse_date(text)
    check_within(dates, day)
    holidays.add(day)
  }

  holidays
}

pub fn parse_header(line: [u8]) -> Header {
  _ = header_field.read(line)
  dates = fields.read_period(line, listed_first_field, listed_last_field)
  rest = line[note_offset..].trim()
  if rest.strip_prefix(holidays_label) is some(list) {
    days = parse_listed_holidays(list.trim().utf8_lossy(), dates)
    return Header { period: dates, topic: :holidays, days }
  }

  season = parse_season(rest)
  if season.is_except {
    fail BadLine { message: "a header lists a season's days, and can't have \"except\"" }
  }

  for range in season.ranges {
    check_within(dates, range.first)
    check_within(dates, range.last)
  }

  Header { period: dates, topic: :season(season.name), days: days_within(season.ranges, dates) }
}

pub fn day_string(runs: [Bool]) -> Text {
  runs.map(is_running => if is_running { "1" } else { "0" }).join("")
}

fn output_line(label: Str, dates: Period, rest: Str) -> Text {
  first = Date.from_day_number(dates.first)
  last = Date.from_day_number(dates.last)
  "{label.pad_start(listed_train_field.width)} {first} {last} {rest}\n"
}

// A line of output, which ends with a train's day string or its note.
pub fn listing_line(train: Int, dates: Period, days: Str) -> Text {
  output_line("{train}", dates, days)
}

// Lists those of the days that are in the period. Only a season's form ranges.
pub fn header_line(header: Header) -> Text {
  var ranges = List<DateRange>()
  for day in header.period.first..=header.period.last {
    if not header.days.has(day) { continue }
    var first = day
    if header.topic is :season(_) and ranges.last() is some(before) and before.last == day - 1 {
      first = before.first
      _ = ranges.pop()
    }

    ranges.push(DateRange { first, last: day })
  }

  label = if header.topic is :season(name) { "{name}:" } else { "{holidays_label}" }
  list = ranges.map(range => range_text(range)).join(date_separator)
  output_line(header_mark, header.period, "{label} {list}")
}
