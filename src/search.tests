import ./helpers { dates, day }

fn year_2025() -> Calendar {
  holidays = [
    "2024-12-24", "2024-12-25", "2024-12-26", "2025-01-01", "2025-04-18", "2025-04-21",
    "2025-05-01", "2025-05-08", "2025-07-05", "2025-07-06", "2025-09-28", "2025-10-28",
    "2025-11-17",
  ]
  Calendar(dates("2024-12-15", "2025-12-13"), Set.of(holidays.map(text => day(text))))
}

fn reworded(note: Str, year: Calendar = year_2025()) -> Text {
  describe(year, reader.expand(note, year))
}

test "the note in the spec" {
  year = year_2025()
  runs = List.filled_by(year.size(), at => {
    number = year.period.first + at
    1 <= at % 7 <= 5 and number <= day("2025-06-30") and number != day("2025-05-09")
  })

  expect describe(year, runs) == "weekdays until June 30, except May 9"
}

test "everyday notes are the shortest for their days" {
  note = each(
    "never",
    "daily",
    "holidays",
    "workdays, except July 1 to August 29",
    "weekends and holidays from March 29 to October 28",
    "daily, except December 15, 24, 31",
    "Fridays, except May 9, also May 7",
    "weekends, also July 1 to August 29",
    "weekends until June 29; weekdays from June 30",
    "December 24, 31",
    "December 24; Saturdays from May 3",
  )
  expect reworded(note) == note
}

test "a long-winded note is shortened" {
  expect reworded("Mon-Fri; weekends") == "daily"
  expect reworded(
    "weekdays, except December 24 to 26, January 1, April 18, 21, May 1, 8, October 28, November 17"
  ) == "workdays"
  expect reworded("weekdays until June 30; weekdays from September 1")
    == "weekdays, except July 1 to August 29"
  expect reworded("daily from July 1 to August 31") == "July 1 to August 31"
}

test "a range ends on a running day, even if a later date would be shorter" {
  expect reworded("weekdays until June 1") == "weekdays until May 30"
}

test "a tie goes to the note that's first in ASCII order" {
  expect reworded("workdays from June 2 to September 30") == "weekdays from June 2 to September 30"
  expect reworded("Fridays, except April 18, also April 17")
    == "Fridays but not holidays, also April 17"
}

test "a note has a year where a date occurs twice" {
  long_year = Calendar(dates("2023-12-10", "2024-12-14"), Set())
  note = "daily, except December 12 2023, December 24, December 12 2024"
  expect reworded(note, long_year) == note
}
