// Reads a line of a holiday file, such as "2025-05-08 Victory Day".
import time { Date, DayNumber }
import ./fields { date_width }
import ./lines { BadLine }

// The date may be followed by the holiday's name, in any encoding.
pub fn parse_holiday(line: [u8]) -> DayNumber {
  date = Date.parse(line.words().first() else "")
    else fail BadLine { message: "a holiday has to begin with a date, as YYYY-MM-DD" }

  // A range of dates, or two lines that ran together, would pass for one holiday and its name.
  for end in date_width..=line.size {
    if Date.parse(line[end - date_width..end]) is some(other) and other != date {
      fail BadLine { message: "{other} is a second date, and each holiday needs a line of its own" }
    }
  }

  if line.words().get(1) is some(word) and word == "to" {
    fail BadLine { message: "\"to\" makes a range, and each holiday needs a line of its own" }
  }

  date.day_number()
}
