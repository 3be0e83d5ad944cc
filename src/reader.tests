import ./helpers { dates, day, season }
import ./listing { day_string }

fn days_or_problem(note: Str, year: Calendar) -> Text {
  day_string(expand(note, year) catch e { return e.message })
}

// Monday April 28 to Sunday May 11, with holidays on both Thursdays.
fn in_fortnight(note: Str) -> Text {
  holidays = Set.of([day("2025-05-01"), day("2025-05-08")])
  days_or_problem(note, Calendar(dates("2025-04-28", "2025-05-11"), holidays))
}

test in_fortnight {
  "never"                                   => "00000000000000"
  "workdays"                                => "11101001110100"
  "weekdays until May 6"                    => "11111001100000"
  "weekdays from May 2"                     => "00001001111100"
  "daily from May 2 to 6"                   => "00001111100000"
  "daily, except April 29 to May 2, 9, 11"  => "10000111111010"
  "weekends, except May 4, also May 6 to 8" => "00000100111011"
  "daily, except May 1 to 7, also May 4"    => "11100010001111"
  "April 28, 30, May 9 to 11"               => "10100000000111"
  "weekdays until May 2; May 6; weekends from May 10" => "11111000100011"
  "May 1 2025"                              => "00010000000000"
}

test "a note that can't be understood is refused" {
  expect in_fortnight("") == `"" isn't a pattern of days`
  expect in_fortnight("often until May 2") == `"often" isn't a pattern of days`
  expect in_fortnight("daily, except 9") == `"9" isn't a date`
  expect in_fortnight("May 99999999999999999999") == `"May 99999999999999999999" isn't a date`
  expect in_fortnight("May 1 and May 2") == `"May 1 and May 2" isn't a date`
  expect in_fortnight("often and holidays") == `"often and holidays" isn't a pattern of days`
  expect in_fortnight("April 31") == `"April 31" isn't a day from 2025-04-28 to 2025-05-11`
  expect in_fortnight("May 1 2024") == `"May 1 2024" isn't a day from 2025-04-28 to 2025-05-11`
  expect in_fortnight("daily from May 6 to 2") == `"May 6 to 2" ends before it starts`
  expect in_fortnight("May 6 to 5") == `"May 6 to 5" ends before it starts`
  expect in_fortnight("weekdays until May 2; weekends from May 3, except April 30")
    == `"April 30" is an exception in one clause, but runs in another`
}

test "a clause may begin with also only if it's a list of dates, and isn't the first" {
  expect in_fortnight("weekdays until May 2; also May 6; also May 8 to 10") == "11111000101110"
  expect in_fortnight("also May 6") == `"also May 6" isn't a pattern of days`
  expect in_fortnight("also May 6; also May 6") == `"also May 6" isn't a pattern of days`
  for text in ["also", "also 7", "also weekends", "also also May 7", "also  May 7"] {
    expect in_fortnight("May 6; {text}") == "\"{text}\" isn't a pattern of days"
  }

  expect in_fortnight("weekdays, except May 2; also May 2")
    == `"May 2" is an exception in one clause, but runs in another`
}

test "a note about holidays is refused if the period has none" {
  week = Calendar(dates("2025-05-05", "2025-05-11"), Set.of([day("2024-05-08")]))
  name = each("workdays", "holidays", "Sundays and holidays", "daily but not holidays")
  expect days_or_problem(name, week)
    == "\"{name}\" needs --holidays, with the holidays from 2025-05-05 to 2025-05-11"
}

fn in_seasonal_fortnight(note: Str) -> Text {
  seasons = [
    season("summer", "2025-05-12", "111"),
    season("works", "2025-04-28", "00111100000110"),
    season("back to work", "2025-04-26", "11111"),
    season("works and holidays", "2025-05-05", "11"),
    season("exceptional", "2025-05-11", "1"),
  ]
  holidays = Set.of([day("2025-05-01"), day("2025-05-08")])
  days_or_problem(note, Calendar(dates("2025-04-28", "2025-05-11"), holidays, seasons))
}

test in_seasonal_fortnight {
  "daily in works"                                       => "00111100000110"
  "daily outside works"                                  => "11000011111001"
  "workdays in works"                                    => "00101000000100"
  "holidays outside works"                               => "00000000001000"
  "daily in works until May 2, except May 1, also May 5" => "00101001000000"
  "daily outside back to work from April 29 to May 2"    => "00011000000000"
  "daily in works and holidays"                          => "00000001100000"
  "daily outside exceptional, except May 1"              => "11101111111110"
  "weekdays outside works; weekends in works"            => "11000101111010"
  "Mondays in back to work; May 6; Fridays in works"     => "10001000100100"
}

test "a season that has no day in the period is refused by name" {
  name = each("summer", "winter", "work", "holidays", "works in exceptional")
  expect in_seasonal_fortnight("daily in {name} until May 2")
    == "\"{name}\" needs --seasons, with its days from 2025-04-28 to 2025-05-11"
}

test "a season has to follow a pattern, and only one may" {
  expect in_seasonal_fortnight("May 1 in works") == `"May 1 in works" isn't a date`
  expect in_seasonal_fortnight("daily until May 2 in works") == `"May 2 in works" isn't a date`
  expect in_seasonal_fortnight("never in works") == `"never" isn't a pattern of days`
  expect in_seasonal_fortnight("daily in works outside exceptional")
    == `"daily in works" isn't a pattern of days`
}

test "a date that occurs twice needs its year" {
  year = Calendar(dates("2023-12-10", "2024-12-14"), Set())
  expect days_or_problem("December 12", year)
    == `"December 12" occurs twice in the period, so it needs a year`
  expect days_or_problem("December 11 2023", year) == "01" + "0".repeat(369)
  expect days_or_problem("December 9, 13 to 14", year) == "0".repeat(365) + "100011"
}

test "any four of a note's words are read or refused, without a panic" {
  words = [
    "", "daily", "May 6", "5", "April", " ", ", ", "; ", " from ", " to ", " until ", ", except ",
    ", also ", "; also ", " in ", " outside works",
  ]
  year = Calendar(dates("2025-04-28", "2025-05-11"), Set(), [season("works", "2025-05-01", "11")])
  for a in words {
    for b in words {
      for c in words {
        for d in words {
          outcome = days_or_problem("{a}{b}{c}{d}", year)
          expect outcome.starts_with(`"`) or outcome.size == 14
        }
      }
    }
  }
}

test "a note's topics are its seasons, and the holidays if a pattern depends on them" {
  expect topics("weekdays until May 2; May 6") == []
  expect topics("workdays; Sundays and holidays from May 3") == [Topic.holidays]
  expect topics("daily in school holidays, except May 1") == [Topic.season("school holidays")]
  expect topics("daily in workdays until May 2; holidays outside a to b from May 3 to 5")
    == [Topic.season("workdays"), :holidays, :season("a to b")]
}
