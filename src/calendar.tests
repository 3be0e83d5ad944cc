import ./helpers { dates, day }

test "a day knows its weekday, and whether it's a holiday" {
  may = Calendar(dates("2025-05-05", "2025-05-11"), Set.of([day("2025-05-08"), day("2024-05-09")]))
  expect may.days.map(each_day => each_day.weekday) == [0, 1, 2, 3, 4, 5, 6]
  expect may.days.filter(each_day => each_day.is_holiday).map(holiday => holiday.full_name)
    == ["May 8"]
}

test "a month is left out after a date in the same month" {
  spring = Calendar(dates("2025-04-29", "2025-05-11"), Set())
  expect spring.spell(1) == "April 30"
  expect spring.spell(1, previous: 0) == "30"
  expect spring.spell(2, previous: 1) == "May 1"
}

test "a date that occurs twice is spelled in full, with its year" {
  year = Calendar(dates("2023-12-10", "2024-12-14"), Set())
  expect year.spell(0) == "December 10 2023"
  expect year.spell(5, previous: 4) == "December 15"
  expect year.spell(365, previous: 5) == "December 9"
  expect year.spell(366, previous: 365) == "December 10 2024"
  expect year.days.count(each_day => each_day.needs_year) == 10
}

test "just the dates that occur twice have a year, wherever a leap day falls" {
  first = day(each("2023-02-20", "2023-12-25", "2024-02-20", "2099-02-20")) + each(0..14)
  year = Calendar(Period { first, last: first + each(364..371) }, Set())
  twins = year.days.group_by(each_day => (each_day.date.month, each_day.date.day))
  for _, group in twins {
    expect group.all(each_day => each_day.needs_year == (group.size > 1))
  }

  expect Set.of(year.days.map(each_day => each_day.full_name)).size == year.size()
}
