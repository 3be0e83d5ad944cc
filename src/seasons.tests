import ./helpers { dates, day }
import ./listing { day_string }
import ./season_lines { parse_season }

// The days of "works" from May 1 to 10.
fn works_in_may(file: Str) -> Text {
  place = Place { source: "seasons", line_number: 1 }
  seasons = combine(file.lines().map(line => Located { item: parse_season(line), place }))
  may = dates("2027-05-01", "2027-05-10")
  days = seasons.days("works", may) else return "unknown"
  expect days.all(each_day => may.has(each_day))
  day_string(List.filled_by(10, at => days.has(day("2027-05-01") + at)))
}

test works_in_may {
  "works: 2027-05-09, 2027-05-02 to 2027-05-04"               => "0111000010"
  "works: 2027-05-02 to 2027-05-04, 2027-05-03 to 2027-05-06" => "0111110000"
  "works: 2027-05-02\nfair: 2027-05-03\nworks: 2027-05-04"    => "0101000000"
  "works: 2027-04-20 to 2027-05-01, 2027-05-10 to 2027-05-20" => "1000000001"
  "works: 0000-01-01 to 9999-12-31"                           => "1111111111"
  "works: 2027-04-30, 2027-05-11"                             => "0000000000"
  "road works: 2027-05-02"                                    => "unknown"
}

test "a day that's taken out stays out, wherever its line stands" {
  given = "works: 2027-05-02 to 2027-05-09\n"
  except = "works: except 2027-05-04 to 2027-05-05, 2027-05-09\n"
  for file in [given + except, except + given, given + except + given, except + given + except] {
    expect works_in_may(file) == "0110011100"
  }
}

fn left_of_works(lines: Str) -> Text { works_in_may("works: 2027-05-02 to 2027-05-09\n{lines}") }

test left_of_works {
  "works: except 2027-05-02\nworks: except 2027-05-06" => "0011101110"
  "works: except 2027-05-01, 2027-05-10, 2028-05-05"   => "0111111110"
  "works: except 2027-04-01 to 2027-05-03"             => "0001111110"
  "works: except 0000-01-01 to 9999-12-31"             => "0000000000"
  "fair: 2027-05-03\nfair: except 2027-05-03"          => "0111111110"
}
