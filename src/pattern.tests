import ./calendar { Calendar }
import ./helpers { dates, day }
import ./listing { day_string }

// The days that a pattern matches in two weeks from a Monday. The second Thursday and Sunday are
// holidays.
fn matched_days(name: Str) -> Text {
  weeks =
    Calendar(dates("2025-04-28", "2025-05-11"), Set.of([day("2025-05-08"), day("2025-05-11")]))
  named = parse(name) else return "unknown"
  digits = day_string(weeks.days.map(each_day => named.matches(each_day)))
  "{digits[..7]} {digits[7..]}"
}

test matched_days {
  "daily"                  => "1111111 1111111"
  "weekdays"               => "1111100 1111100"
  "weekends"               => "0000011 0000011"
  "workdays"               => "1111100 1110100"
  "holidays"               => "0000000 0001001"
  "Tuesdays"               => "0100000 0100000"
  "Saturdays and holidays" => "0000010 0001011"
  "daily but not holidays" => "1111111 1110110"
  "Mon/Wed/Fri"            => "1010100 1010100"
  "Wed/Sat-Mon"            => "1010011 1010011"
  "Mon-Fri"                => "1111100 1111100"
  "workdays and holidays"  => "unknown"
  "Mon-"                   => "unknown"
  ""                       => "unknown"
}

fn name_of(weekdays: WeekdaySet, holidays: HolidayRule) -> Text {
  Pattern { weekdays, holidays }.name()
}

test name_of {
  0b001_1111, :ignored  => "weekdays"
  0b001_1111, :excluded => "workdays"
  0b110_0000, :included => "weekends and holidays"
  0b100_0000, :included => "Sundays and holidays"
  0b000_1111, :excluded => "Mon-Thu but not holidays"
  0b011_0000, :ignored  => "Fri/Sat"
  0b101_1111, :ignored  => "Sun-Fri"
  0b110_0101, :ignored  => "Wed/Sat-Mon"
}

test "every pattern's name reads back as that pattern" {
  expect all_patterns(false).size == 127 and all_patterns(true).size == 3 * 127
  for pattern in all_patterns(true) { expect parse(pattern.name()) == pattern }
}

test "a name mentions holidays just if its pattern depends on them" {
  for weekly in all_patterns(true) {
    expect mentions_holidays("May 1; {weekly.name()} from May 3") == (weekly.holidays != :ignored)
  }
}
