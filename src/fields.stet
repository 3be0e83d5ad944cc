// The fixed-width columns that begin a record, a note's line or a header.
import time { Date }
import ./lines { BadLine }
import ./period { Period, max_days }

// A train or issue number, which has six columns.
pub type Number = Int where 0 <= it <= 999_999

// Columns are counted from 1, as they are in README.md and in an editor.
pub data Field { name: Str, column: Size, width: Size } where column >= 1

pub const date_width = "YYYY-MM-DD".size

pub fn train_at(column: Size) -> Field { Field { name: "the train number", column, width: 6 } }

pub fn first_day_at(column: Size) -> Field {
  Field { name: "the first day", column, width: date_width }
}

pub fn last_day_at(column: Size) -> Field {
  Field { name: "the last day", column, width: date_width }
}

pub fn Field.problem(self, problem: Str) -> BadLine {
  BadLine { message: "column {@column}: {@name} {problem}" }
}

// Every field is followed by a space, which shows that the line's columns haven't slipped.
pub fn Field.read(self, line: [u8]) -> [u8] {
  end = @column - 1 + @width
  after = line.get(end) else fail BadLine { message: "the line is cut short" }
  if after != ' ' {
    fail BadLine { message: "column {end + 1}: expected a space after {@name}" }
  }

  line[@column - 1..end]
}

pub fn Field.number(self, line: [u8]) -> Number {
  digits = @read(line).trim().parse_digits(10) else fail @problem("has to be digits")
  Number(digits)
}

fn Field.date(self, line: [u8]) -> Date {
  Date.parse(@read(line)) else fail @problem("has to be a date, as YYYY-MM-DD")
}

pub fn read_period(line: [u8], first: Field, last: Field) -> Period {
  period.between(first.date(line), last.date(line))
    else fail last.problem("has to end a period of 1 to {max_days} days")
}
