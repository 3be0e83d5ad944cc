// The lines that the program prints, and that `expand` reads. Each has a label, a period and then
// the rest. A train's label is its number, and the rest is its note or its day string:
//
//       9512 2025-05-05 2025-05-11 weekdays
import time { Date }
import ./fields { Number }
import ./lines { BadLine }
import ./period { Period }

pub const label_field = fields.train_at(column: 1)
const first_field = fields.first_day_at(column: 8)
const last_field = fields.last_day_at(column: 19)
const rest_offset = 29

// Returns what follows a line's label.
pub fn read_period_and_rest(line: [u8]) -> (Period, [u8]) {
  dates = fields.read_period(line, first_field, last_field)
  (dates, line[rest_offset..].trim())
}

pub data ListedNote { train: Number, period: Period, note: Str }

pub fn parse_listed_note(line: [u8]) -> ListedNote {
  train = label_field.number(line)
  (dates, rest) = read_period_and_rest(line)
  note = rest.utf8() else fail BadLine { message: "the note isn't UTF-8" }
  ListedNote { train, period: dates, note }
}

pub fn labeled_line(label: Str, dates: Period, rest: Str) -> Text {
  first = Date.from_day_number(dates.first)
  last = Date.from_day_number(dates.last)
  "{label.pad_start(label_field.width)} {first} {last} {rest}\n"
}

// `days` is the train's day string or its note.
pub fn train_line(train: Int, dates: Period, days: Str) -> Text {
  labeled_line("{train}", dates, days)
}

pub fn day_string(runs: [Bool]) -> Text {
  runs.map(is_running => if is_running { "1" } else { "0" }).join("")
}
