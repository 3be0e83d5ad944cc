// Reads a train record or an amendment, which looks like this:
//
//     T   9512      1 2025-05-05 2025-05-11 1111100
import time { Date }
import ./fields { Field, Number }
import ./lines { BadLine }
import ./period { Period }

pub table Kind | letter: u8 {
  train        | 'T'
  add          | 'A'
  cancel       | 'C'
}

// `marks` has an item for each day of the period, which is true where the day string has a 1. An
// amendment speaks only of those days, so it needs at least one.
pub data Record { kind: Kind, train: Number, issue: Number, period: Period, marks: List<Bool> }
  where marks.size == period.size() and (kind == :train or marks.has(true))

const kind_field = Field { name: "the kind", column: 1, width: 1 }
const train_field = fields.train_at(column: 3)
const issue_field = Field { name: "the issue number", column: 10, width: 6 }
const first_field = fields.first_day_at(column: 17)
const last_field = fields.last_day_at(column: 28)
const day_string_offset = 38

fn read_marks(line: [u8], size: Size) -> List<Bool> {
  digits = line[day_string_offset..].trim_end()
  if digits.find_where(digit => digit is not '0' | '1') is some(at) {
    fail BadLine { message: "column {day_string_offset + at + 1}: a day has to be 0 or 1" }
  }

  if digits.size != size {
    found = digits.size.with_noun("day", "days")
    fail BadLine { message: "the day string has {found}, but its period has {size}" }
  }

  digits.map(digit => digit == '1')
}

// The record's layout, as README.md gives it. It doesn't use the Fields, so it checks them too.
spec fn is_written_as(line: [u8], record: Record) -> Bool {
  if line.size < 38 { return false }
  days = line[38..].trim_end()
  line[0] == match record.kind {
    :train => 'T'
    :add => 'A'
    :cancel => 'C'
  }
    and line[1] == ' '
    and line[8] == ' '
    and line[15] == ' '
    and line[26] == ' '
    and line[37] == ' '
    and line[2..8].trim().parse_digits(10) == record.train
    and line[9..15].trim().parse_digits(10) == record.issue
    and Date.parse(line[16..26]) is some(first)
    and first.day_number() == record.period.first
    and Date.parse(line[27..37]) is some(last)
    and last.day_number() == record.period.last
    and days.size == record.marks.size
    and every at, is_marked in record.marks {
      days[at] == if is_marked { '1' } else { '0' }
    }
}

pub fn parse_record(line: [u8]) -> Record {
  claim if succeeds { is_written_as(line, result) }
  claim every record: Record {
    if is_written_as(line, record) { succeeds }
  }

  letter = kind_field.read(line)[0]
  kind = Kind.all.first_where(each_kind => each_kind.letter == letter)
    else fail kind_field.problem("has to be T, A or C")
  train = train_field.number(line)
  issue = issue_field.number(line)
  dates = fields.read_period(line, first_field, last_field)
  marks = read_marks(line, dates.size())
  if kind != :train and not marks.has(true) {
    fail BadLine { message: "the day string has no 1, and 1 marks the days to cancel or add" }
  }

  Record { kind, train, issue, period: dates, marks }
}
