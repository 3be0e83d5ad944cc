// How a season is written, in a season file or in a header:
//
//     school breaks: 2027-01-29, 2027-02-15 to 2027-02-21
//     works: except 2027-05-01
import time { Date, DayNumber }
import ./lines { BadLine }
import ./seasons { DateRange, SeasonLine }

pub const date_separator = ", "
const range_separator = " to "
const except_prefix = "except "

const max_name_size = 30

// In a note, the first four show where a season's name begins and ends. "except" in a name would
// make a new season, where someone meant to take days out of another.
const reserved_words: [Str; 5] = ["in", "outside", "from", "until", "except"]

pub fn parse_date(text: Str) -> DayNumber {
  date = Date.parse(text)
    else fail BadLine { message: "\"{text}\" has to be a date, as YYYY-MM-DD" }
  date.day_number()
}

fn parse_range(text: Str) -> DateRange {
  (opening, closing) = text.cut_text(range_separator)
  first = parse_date(opening)
  last = parse_date(closing else opening)
  if last < first { fail BadLine { message: "\"{text}\" ends before it starts" } }
  DateRange { first, last }
}

fn problem_with_name(name: Str) -> Text? {
  words = name.split_text(" ")
  if words.any(word => word.is_empty() or word.bytes.any(letter => letter is not 'a'..='z')) {
    return "has to be words of a to z, separated by single spaces"
  }

  if name.size > max_name_size { return "has more than {max_name_size} characters" }
  if name == "holidays" { return "is kept for the holidays" }
  if words.first_where(word => reserved_words.has(word)) is some(word) {
    return "can't have the word \"{word}\""
  }

  none
}

pub fn parse_season(line: [u8]) -> SeasonLine {
  text = line.trim().utf8_lossy()
  (name, some(list)) = text.cut(':')
    else fail BadLine { message: "expected a name, a colon and then dates" }
  if problem_with_name(name) is some(problem) {
    fail BadLine { message: "the name \"{name}\" {problem}" }
  }

  if list.is_empty() {
    fail BadLine { message: "the line lists no days for \"{name}\"" }
  }

  excepted = list.trim().strip_prefix(except_prefix)
  SeasonLine {
    name,
    is_except: excepted is not none,
    ranges: (excepted else list.trim()).split_text(date_separator).map(entry => parse_range(entry)),
  }
}

pub fn range_text(range: DateRange) -> Text {
  first = Date.from_day_number(range.first)
  if range.first == range.last { return "{first}" }
  "{first}{range_separator}{Date.from_day_number(range.last)}"
}
