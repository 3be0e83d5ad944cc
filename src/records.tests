import ./helpers { dates, marks }

fn problem_in(line: Str) -> Text {
  _ = parse_record(line) catch e { return e.message }
  "none"
}

test "each field is read from its columns" {
  expect parse_record("T   9512     17 2025-05-05 2025-05-11 1111100") == Record {
    kind: :train,
    train: 9512,
    issue: 17,
    period: dates("2025-05-05", "2025-05-11"),
    marks: marks("1111100"),
  }

  expect parse_record("A 999999 999999 2025-05-05 2025-05-05 1").kind == :add
  expect parse_record("C      0      0 2025-05-05 2025-05-05 1").kind == :cancel
}

test "padding doesn't change a record" {
  expect parse_record("T 009512 17     2025-05-05 2025-05-06 10    ")
    == parse_record("T   9512     17 2025-05-05 2025-05-06 10")
}

test "a period can have 53 weeks, and no more" {
  expect parse_record("T      1      1 2023-12-10 2024-12-14 {"1".repeat(371)}").marks.size == 371
  expect problem_in("T      1      1 2023-12-10 2024-12-15 {"1".repeat(372)}")
    == "column 28: the last day has to end a period of 1 to 371 days"
}

test problem_in {
  "X      1      1 2025-05-05 2025-05-06 10"  => "column 1: the kind has to be T, A or C"
  "T     -1      1 2025-05-05 2025-05-06 10"  => "column 3: the train number has to be digits"
  "T      1        2025-05-05 2025-05-06 10"  => "column 10: the issue number has to be digits"
  "T 1234567     1 2025-05-05 2025-05-06 10"  => "column 9: expected a space after the train number"
  "T      1      1 2025-02-29 2025-03-01 10"  => "column 17: the first day has to be a date, as YYYY-MM-DD"
  "T      1      1 2025-05-06 2025-05-05 10"  => "column 28: the last day has to end a period of 1 to 371 days"
  "T      1      1 2025-05-05 2025-05-06 1x"  => "column 40: a day has to be 0 or 1"
  "T      1      1 2025-05-05 2025-05-06 1"   => "the day string has 1 day, but its period has 2"
  "T      1      1 2025-05-05 2025-05-06 101" => "the day string has 3 days, but its period has 2"
  "T      1      1 2025-05-05"                => "the line is cut short"
}

test "a day string of zeros is refused in an amendment, but not in a train record" {
  letter = each("T", "A", "C")
  digits = each(0..8).to_radix(2, 3)
  line = "{letter}      1      1 2025-05-05 2025-05-07 {digits}{each("", "  ")}"
  expect problem_in(line)
    == if letter != "T" and digits == "000" {
      "the day string has no 1, and 1 marks the days to cancel or add"
    } else {
      "none"
    }
}

test "a record that's cut off anywhere is refused" {
  line = "T   9512     17 2025-05-05 2025-05-11 1111100"
  expect parse_record(line[..each(0..line.size)]) fails BadLine { .. }
}
