import ./helpers { dates, day, marks }

fn problem_in(line: Str) -> Text {
  _ = parse_record(line) catch e { return e.message }
  "none"
}

test "each field is read from its columns" {
  expect parse_record("T   9512     17 2025-05-05 2025-05-11 1111100") == Record {
    kind: :train,
    train: 9512,
    issue: 17,
    period: dates("2025-05-05", "2025-05-11"),
    marks: marks("1111100"),
  }

  expect parse_record("A 999999 999999 2025-05-05 2025-05-05 1").kind == :add
  expect parse_record("C      0      0 2025-05-05 2025-05-05 1").kind == :cancel
}

test "padding doesn't change a record" {
  expect parse_record("T 009512 17     2025-05-05 2025-05-06 10    ")
    == parse_record("T   9512     17 2025-05-05 2025-05-06 10")
}

test "a period can have 53 weeks, and no more" {
  expect parse_record("T      1      1 2023-12-10 2024-12-14 {"1".repeat(371)}").marks.size == 371
  expect problem_in("T      1      1 2023-12-10 2024-12-15 {"1".repeat(372)}")
    == "column 28: the last day has to end a period of 1 to 371 days"
}

test problem_in {
  "X      1      1 2025-05-05 2025-05-06 10"  => "column 1: the kind has to be T, A or C"
  "T     -1      1 2025-05-05 2025-05-06 10"  => "column 3: the train number has to be digits"
  "T      1        2025-05-05 2025-05-06 10"  => "column 10: the issue number has to be digits"
  "T 1234567     1 2025-05-05 2025-05-06 10"  => "column 9: expected a space after the train number"
  "T      1      1 2025-02-29 2025-03-01 10"  => "column 17: the first day has to be a date, as YYYY-MM-DD"
  "T      1      1 2025-05-06 2025-05-05 10"  => "column 28: the last day has to end a period of 1 to 371 days"
  "T      1      1 2025-05-05 2025-05-06 1x"  => "column 40: a day has to be 0 or 1"
  "T      1      1 2025-05-05 2025-05-06 1"   => "the day string has 1 day, but its period has 2"
  "T      1      1 2025-05-05 2025-05-06 101" => "the day string has 3 days, but its period has 2"
  "T      1      1 2025-05-05"                => "the line is cut short"
}

test "a day string of zeros is refused in an amendment, but not in a train record" {
  letter = each("T", "A", "C")
  digits = each(0..8).to_radix(2, 3)
  line = "{letter}      1      1 2025-05-05 2025-05-07 {digits}{each("", "  ")}"
  expect problem_in(line)
    == if letter != "T" and digits == "000" {
      "the day string has no 1, and 1 marks the days to cancel or add"
    } else {
      "none"
    }
}

test "a record that's cut off anywhere is refused" {
  line = "T   9512     17 2025-05-05 2025-05-11 1111100"
  expect parse_record(line[..each(0..line.size)]) fails BadLine { .. }
}

test "a listed note is refused if any byte before the note is damaged" {
  var line = copy "  9512 2025-05-05 2025-05-11 weekdays".bytes
  expect parse_listed_note(line)
    == ListedNote { train: 9512, period: dates("2025-05-05", "2025-05-11"), note: "weekdays" }
  line[each(0..29)] = 'x'
  expect parse_listed_note(line) fails BadLine { .. }
}

test "a listed note has to be UTF-8" {
  line = concat(["  9512 2025-05-05 2025-05-11 weekdays", [0xff]])
  expect parse_listed_note(line) fails BadLine { message: "the note isn't UTF-8" }
}

test "a header is refused if any of its bytes is damaged, unless that makes it a season's" {
  var line = copy "     = 2025-05-01 2025-05-08 holidays: 2025-05-01, 2025-05-08".bytes
  expect is_header(line)
  expect parse_header(line) == Header {
    period: dates("2025-05-01", "2025-05-08"),
    topic: :holidays,
    days: Set.of([day("2025-05-01"), day("2025-05-08")]),
  }

  at = each(0..line.size)
  line[at] = each(u8('x'), 0xff)
  if line[at] == 'x' and 29 <= at < 37 {
    expect parse_header(line).topic == :season(line[29..37].utf8_lossy())
  } else if is_header(line) {
    expect parse_header(line) fails BadLine { .. }
  } else {
    expect parse_listed_note(line) fails BadLine { .. }
  }
}

pub fn problem_in_header(rest: Str) -> Text {
  _ = parse_header("     = 2025-05-01 2025-05-08 {rest}") catch e { return e.message }
  "none"
}

test problem_in_header {
  "holidays: 2025-05-08, 2025-05-01, 2025-05-08  " => "none"
  "2025-05-01"                                     => "expected a name, a colon and then dates"
  "holidays:"                                      => "the line lists no holidays"
  "holidays:  "                                    => "the line lists no holidays"
  "holidays: 2025-05-0"                            => `"2025-05-0" has to be a date, as YYYY-MM-DD`
  "holidays: 2025-05-01,"                          => `"2025-05-01," has to be a date, as YYYY-MM-DD`
  "holidays: 2025-05-01, , 2025-05-08"             => `"" has to be a date, as YYYY-MM-DD`
  "holidays: 2025-05-01 2025-05-08"                => `"2025-05-01 2025-05-08" has to be a date, as YYYY-MM-DD`
  "holidays: 2025-05-01 to 2025-05-02"             => `"2025-05-01 to 2025-05-02" has to be a date, as YYYY-MM-DD`
  "works: 2025-05-08, 2025-05-01 to 2025-05-08"    => "none"
  "works: except 2025-05-02"                       => `a header lists a season's days, and can't have "except"`
  "holidays: except 2025-05-02"                    => `"except 2025-05-02" has to be a date, as YYYY-MM-DD`
  "works:"                                         => `the line lists no days for "works"`
  "in works: 2025-05-01"                           => `the name "in works" can't have the word "in"`
  "works: 2025-04-30 to 2025-05-02"                => "2025-04-30 isn't a day from 2025-05-01 to 2025-05-08"
  "works: 2025-05-02, 2025-05-07 to 2025-05-09"    => "2025-05-09 isn't a day from 2025-05-01 to 2025-05-08"
  "holidays: 2025-04-30"                           => "2025-04-30 isn't a day from 2025-05-01 to 2025-05-08"
  "holidays: 2025-05-01, 2025-05-09"               => "2025-05-09 isn't a day from 2025-05-01 to 2025-05-08"
}
