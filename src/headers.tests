import ./helpers { dates, day }

test "a header is refused if any of its bytes is damaged, unless that makes it a season's" {
  var line = copy "     = 2025-05-01 2025-05-08 holidays: 2025-05-01, 2025-05-08".bytes
  expect is_header(line)
  expect parse_header(line) == Header {
    period: dates("2025-05-01", "2025-05-08"),
    topic: :holidays,
    days: Set.of([day("2025-05-01"), day("2025-05-08")]),
  }

  at = each(0..line.size)
  line[at] = each(u8('x'), 0xff)
  if line[at] == 'x' and 29 <= at < 37 {
    expect parse_header(line).topic == :season(line[29..37].utf8_lossy())
  } else if is_header(line) {
    expect parse_header(line) fails BadLine { .. }
  } else {
    expect listing.parse_listed_note(line) fails BadLine { .. }
  }
}

pub fn problem_in_header(rest: Str) -> Text {
  _ = parse_header("     = 2025-05-01 2025-05-08 {rest}") catch e { return e.message }
  "none"
}

test problem_in_header {
  "holidays: 2025-05-08, 2025-05-01, 2025-05-08  " => "none"
  "2025-05-01"                                     => "expected a name, a colon and then dates"
  "holidays:"                                      => "the line lists no holidays"
  "holidays:  "                                    => "the line lists no holidays"
  "holidays: 2025-05-0"                            => `"2025-05-0" has to be a date, as YYYY-MM-DD`
  "holidays: 2025-05-01,"                          => `"2025-05-01," has to be a date, as YYYY-MM-DD`
  "holidays: 2025-05-01, , 2025-05-08"             => `"" has to be a date, as YYYY-MM-DD`
  "holidays: 2025-05-01 2025-05-08"                => `"2025-05-01 2025-05-08" has to be a date, as YYYY-MM-DD`
  "holidays: 2025-05-01 to 2025-05-02"             => `"2025-05-01 to 2025-05-02" has to be a date, as YYYY-MM-DD`
  "works: 2025-05-08, 2025-05-01 to 2025-05-08"    => "none"
  "works: except 2025-05-02"                       => `a header lists a season's days, and can't have "except"`
  "holidays: except 2025-05-02"                    => `"except 2025-05-02" has to be a date, as YYYY-MM-DD`
  "works:"                                         => `the line lists no days for "works"`
  "in works: 2025-05-01"                           => `the name "in works" can't have the word "in"`
  "works: 2025-04-30 to 2025-05-02"                => "2025-04-30 isn't a day from 2025-05-01 to 2025-05-08"
  "works: 2025-05-02, 2025-05-07 to 2025-05-09"    => "2025-05-09 isn't a day from 2025-05-01 to 2025-05-08"
  "holidays: 2025-04-30"                           => "2025-04-30 isn't a day from 2025-05-01 to 2025-05-08"
  "holidays: 2025-05-01, 2025-05-09"               => "2025-05-09 isn't a day from 2025-05-01 to 2025-05-08"
}
