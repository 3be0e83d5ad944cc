import ./headers { problem_in_header }
import ./helpers { day }

test "a season's line has a name, and dates or ranges" {
  expect parse_season("back to work: 2027-02-15 to 2027-02-21, 2027-01-29") == SeasonLine {
    name: "back to work",
    ranges: [
      DateRange { first: day("2027-02-15"), last: day("2027-02-21") },
      DateRange { first: day("2027-01-29"), last: day("2027-01-29") },
    ],
  }
}

fn problem_in_season(line: Str) -> Text {
  _ = parse_season(line) catch e { return e.message }
  "none"
}

test problem_in_season {
  " a:2027-05-01 to 2027-05-01\t"             => "none"
  "2027-05-01"                                => "expected a name, a colon and then dates"
  "a:"                                        => `the line lists no days for "a"`
  "a:  "                                      => `the line lists no days for "a"`
  "a: 2027-02-29"                             => `"2027-02-29" has to be a date, as YYYY-MM-DD`
  "a: 2027-05-01,"                            => `"2027-05-01," has to be a date, as YYYY-MM-DD`
  "a: 2027-05-01 fair"                        => `"2027-05-01 fair" has to be a date, as YYYY-MM-DD`
  "a: 2027-05-01 to"                          => `"2027-05-01 to" has to be a date, as YYYY-MM-DD`
  "a: 2027-05-01 to 03"                       => `"03" has to be a date, as YYYY-MM-DD`
  "a: 2027-05-01 to 2027-05-02 to 2027-05-03" => `"2027-05-02 to 2027-05-03" has to be a date, as YYYY-MM-DD`
  "a: 2027-05-02 to 2027-05-01"               => `"2027-05-02 to 2027-05-01" ends before it starts`
}

test "a line with except has the name and dates that it would have without" {
  name = each("works", "exceptional", "exceptional works")
  list = each("2027-05-01", "2027-03-26 to 2027-03-29, 2027-05-01")
  plain = parse_season("{name}: {list}")
  expect not plain.is_except
  expect parse_season("{name}:{each("", " ", "  ")}except {list} ")
    == SeasonLine { ..plain, is_except: true }
}

test "a line with except is refused for the same faults as any other" {
  line = each(
    "A: 2027-05-01",
    "holidays: 2027-05-01",
    "a in b: 2027-05-01",
    "a: 2027-02-29",
    "a: 2027-05-01,",
    "a: 2027-05-02 to 2027-05-01",
  )
  expect problem_in_season(line) != "none"
  expect problem_in_season(line.replace(": ", ": except ")) == problem_in_season(line)
}

test "except has to come first, with one space and then a date" {
  for (list, entry) in [
    ("except", "except"),
    ("except ", "except"),
    ("except2027-05-01", "except2027-05-01"),
    ("except  2027-05-01", " 2027-05-01"),
    ("except\t2027-05-01", "except\t2027-05-01"),
    ("Except 2027-05-01", "Except 2027-05-01"),
    ("except except 2027-05-01", "except 2027-05-01"),
    ("2027-05-01, except 2027-05-02", "except 2027-05-02"),
    ("except 2027-05-01, except 2027-05-02", "except 2027-05-02"),
    ("2027-05-01 to except 2027-05-02", "except 2027-05-02"),
    ("2027-05-01 except 2027-05-02", "2027-05-01 except 2027-05-02"),
    ("2027-05-01 except", "2027-05-01 except"),
  ] {
    expect problem_in_season("a: {list}") == "\"{entry}\" has to be a date, as YYYY-MM-DD"
  }
}

test "a line with the word except never gives a season days, wherever the word stands" {
  words = ["road", "works", ":", "2027-05-01", "to", "2027-05-03,", "2027-05-08"]
  gaps = [each(0..=words.size), each(0..=words.size)]  // It stands in one place, or in two.
  var line = ""
  for gap in 0..=words.size {
    if gaps.has(gap) { line.add(" except") }
    if words.get(gap) is some(word) {
      line.add(if word == ":" { ":" } else { " {word}" })
    }
  }

  if gaps == [3, 3] {
    expect parse_season(line) is SeasonLine { name: "road works", is_except: true, .. }
  } else {
    expect parse_season(line) fails BadLine { .. }
  }

  expect problem_in_header(line) != "none"
}

test "a season's name may be like a note's other words" {
  name = each("z", "z".repeat(30), "school holidays", "workdays", "never", "inside info", "also")
  expect parse_season("{name}: 2027-05-01").name == name
}

test "a season's name is up to 30 characters of lowercase words" {
  for name in ["", "Summer", "a  b", "a ", "a\tb", "term 2", "a-b", "a, b", "a; b", "léto", "a\{"] {
    expect problem_in_season("{name}: 2027-05-01")
      == "the name \"{name}\" has to be words of a to z, separated by single spaces"
  }

  long = "{"z".repeat(29)} z"
  expect problem_in_season("{long}: 2027-05-01")
    == "the name \"{long}\" has more than 30 characters"
}

test "a season's name can't be mistaken for another part of a note or a list" {
  expect problem_in_season("holidays: 2027-05-01") == `the name "holidays" is kept for the holidays`
  word = each("in", "outside", "from", "until", "except")
  for name in ["{word}", "{word} a", "a {word}", "a {word} b"] {
    expect problem_in_season("{name}: 2027-05-01")
      == "the name \"{name}\" can't have the word \"{word}\""
  }
}
