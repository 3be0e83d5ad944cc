import random
import time { Date, DayNumber, month_names }
import ./calendar { Season }
import ./helpers { dates, day, marks, season }
import ./model { ModelDay, bounded_model_note, model_note }
import ./period { Period }

fn year_2025() -> Calendar {
  holidays = [
    "2024-12-24", "2024-12-25", "2024-12-26", "2025-01-01", "2025-04-18", "2025-04-21",
    "2025-05-01", "2025-05-08", "2025-07-05", "2025-07-06", "2025-09-28", "2025-10-28",
    "2025-11-17",
  ]
  Calendar(dates("2024-12-15", "2025-12-13"), Set.of(holidays.map(text => day(text))))
}

fn reworded(note: Str, year: Calendar = year_2025()) -> Text {
  describe(year, reader.expand(note, year))
}

test "the note in the spec" {
  year = year_2025()
  runs = List.filled_by(year.size(), at => {
    number = year.period.first + at
    1 <= at % 7 <= 5 and number <= day("2025-06-30") and number != day("2025-05-09")
  })

  expect describe(year, runs) == "weekdays until June 30, except May 9"
}

test "everyday notes are the shortest for their days" {
  note = each(
    "never",
    "daily",
    "holidays",
    "workdays, except July 1 to August 29",
    "weekends and holidays from March 29 to October 28",
    "daily, except December 15, 24, 31",
    "Fridays, except May 9, also May 7",
    "weekends, also July 1 to August 29",
    "weekends until June 29; weekdays from June 30",
    "December 24, 31",
    "December 24; Saturdays from May 3",
  )
  expect reworded(note) == note
}

test "a long-winded note is shortened" {
  expect reworded("Mon-Fri; weekends") == "daily"
  expect reworded(
    "weekdays, except December 24 to 26, January 1, April 18, 21, May 1, 8, October 28, November 17"
  ) == "workdays"
  expect reworded("weekdays until June 30; weekdays from September 1")
    == "weekdays, except July 1 to August 29"
  expect reworded("daily from July 1 to August 31") == "July 1 to August 31"
}

test "a range ends on a running day, even if a later date would be shorter" {
  expect reworded("weekdays until June 1") == "weekdays until May 30"
}

test "a tie goes to the note that's first in ASCII order" {
  expect reworded("workdays from June 2 to September 30") == "weekdays from June 2 to September 30"
  expect reworded("Fridays, except April 18, also April 17")
    == "Fridays but not holidays, also April 17"
}

test "a note has a year where a date occurs twice" {
  long_year = Calendar(dates("2023-12-10", "2024-12-14"), Set())
  note = "daily, except December 12 2023, December 24, December 12 2024"
  expect reworded(note, long_year) == note
}

fn model_days(year: Calendar, runs: [Bool], seasons: [Season] = []) -> List<ModelDay> {
  List.filled_by(runs.size, at => {
    date = Date.from_day_number(year.period.first + at)
    names = seasons.filter(season => season.days.has(date.day_number())).map(season => season.name)
    ModelDay { date, is_holiday: year.days[at].is_holiday, seasons: names, runs: runs[at] }
  })
}

fn expect_model_agrees(year: Calendar, runs: [Bool]) {
  days = model_days(year, runs)
  note = model_note(days)
  expect describe(year, runs) == note
  expect bounded_model_note(days) == note
}

const no_service = Pattern { weekdays: 0 }

// Up to three stretches, each with a weekly pattern of its own, and then some days changed.
fn random_runs(year: Calendar, edit rng: random.Rng, changes: Int) -> List<Bool> {
  var runs = List.filled(year.size(), false)
  for stretch in 0..rng.between(1, 3) {
    word = rng.choice(["daily", "weekdays", "workdays", "weekends", "Fridays", "", ""]) else ""
    weekly = pattern.parse(word) else (rng.choice(all_patterns(true)) else no_service)
    first = if stretch == 0 and rng.chance(0.5) { 0 } else { rng.below(runs.size) }
    last = if rng.chance(0.5) { runs.size - 1 } else { rng.between(first, runs.size - 1) }
    for at in first..=last { runs[at] = weekly.matches(year.days[at]) }
  }

  for _ in 0..changes { runs[rng.below(runs.size)] = rng.chance(0.5) }
  runs
}

test "the note is the model's, for every day string of one week" {
  set_time_limit(120s)
  week = Calendar(dates("2025-04-28", "2025-05-04"), Set.of([day("2025-05-01")]))
  for bits in 0..128 {
    expect_model_agrees(week, List.filled_by(7, at => (bits >> at) % 2 == 1))
  }
}

// Its number of holidays is one of `holiday_counts`, though some may fall on the same day.
fn random_weeks(edit rng: random.Rng, size: Int, holiday_counts: [Int] = [0, 0, 3]) -> Calendar {
  first = day(rng.choice(["2024-12-15", "2025-04-14", "2025-09-10"]) else "") + rng.below(7)
  count = rng.choice(holiday_counts) else 0
  holidays = Set.of(List.filled_by(count, _ => DayNumber(first + rng.below(size))))
  Calendar(Period { first, last: first + size - 1 }, holidays)
}

test "the note is the model's, over six weeks" {
  set_time_limit(120s)
  var rng = random.new(each(0..40))
  weeks = random_weeks(edit rng, 42, holiday_counts: [0, 1, 2, 3, 4])
  expect_model_agrees(weeks, random_runs(weeks, edit rng, changes: rng.below(6)))
}

test "the note is the model's, where dates occur twice" {
  set_time_limit(120s)
  var rng = random.new(each(0..10))
  long_year = Calendar(dates("2023-12-10", "2024-12-14"), Set())
  runs = List.filled_by(371, at => (at < 8 or at >= 363) and rng.chance(0.6))
  expect_model_agrees(long_year, runs)
}

// A timetable year, which may have 53 weeks or no holidays, or else a year from any day.
fn random_year(edit rng: random.Rng) -> Calendar {
  if rng.chance(0.3) { return year_2025() }
  first = day("2023-12-10") + if rng.chance(0.5) { 0 } else { rng.below(800) }
  size = if rng.chance(0.5) { 371 } else { rng.between(364, 371) }
  holidays =
    List.filled_by(if rng.chance(0.2) { 0 } else { 13 }, _ => DayNumber(first + rng.below(size)))
  Calendar(Period { first, last: first + size - 1 }, Set.of(holidays))
}

test "the note is the model's, over a whole year" {
  set_time_limit(120s)
  var rng = random.new(each(0..40))
  year = random_year(edit rng)
  runs = random_runs(year, edit rng, changes: rng.choice([0, 2, 6, 20]) else 0)
  expect describe(year, runs) == bounded_model_note(model_days(year, runs))
}

test "the note is the model's, for a year with many stretches, closures and weeks of extra service" {
  set_time_limit(120s)
  var rng = random.new(each(0..40))
  year = random_year(edit rng)
  var runs = random_runs(year, edit rng, changes: 0)
  for _ in 0..rng.between(1, 8) {
    weekly = rng.choice([
      no_service,
      Pattern { weekdays: 127 },
      Pattern { weekdays: u8(rng.below(128)) },
    ]) else no_service
    first = rng.below(runs.size)
    size = rng.between(3, rng.choice([10, 40, 120]) else 3)
    for at in first..min(first + size, runs.size) { runs[at] = weekly.matches(year.days[at]) }
  }

  expect describe(year, runs) == bounded_model_note(model_days(year, runs))
}

test "the note is the model's, for one pattern with dozens of exceptions" {
  set_time_limit(120s)
  var rng = random.new(each(0..2))
  year = year_2025()
  runs =
    reader.expand(each("workdays", "daily"), year).map(is_running => is_running and rng.chance(0.9))
  expect describe(year, runs) == bounded_model_note(model_days(year, runs))
}

test "the note is the model's, for a year of random days" {
  set_time_limit(120s)
  var rng = random.new(1)
  year = random_year(edit rng)
  runs = List.filled_by(year.size(), _ => rng.chance(0.5))
  expect describe(year, runs) == bounded_model_note(model_days(year, runs))
}

test "a whole year's note expands to its days" {
  set_time_limit(120s)
  var rng = random.new(each(0..20))
  year = year_2025()
  runs = random_runs(year, edit rng, changes: rng.choice([0, 3, 20, 400]) else 0)
  expect reader.expand(describe(year, runs), year) == runs
}

test "the size that the search measured is the size of the note that it wrote" {
  set_time_limit(120s)
  var rng = random.new(each(0..20))
  year = year_2025()
  runs = random_runs(year, edit rng, changes: 10)
  var search = Search(year, runs)
  search.measure_notes()
  expect search.prefixes[runs.size].size == search.write_note().size + clause.clause_separator.size
}

test "every span of the longest year is measured as it's written" {
  year = Calendar(dates("2023-12-10", "2024-12-14"), Set())
  for first in 0..year.size() {
    for last in first..year.size() {
      daily = clause.PatternClause {
        pattern: Pattern { weekdays: 127 },
        span: Span { first, last },
      }

      expect "daily".size + opening_size(year, first) + closing_size(year, first, last)
        == daily.text(year).size
    }
  }
}

test "a clause is measured without the month that its span doesn't repeat" {
  expect reworded("December 20, 27, July 14 to 19, 21 to 26, 28, 29; Fridays from August 1")
    == "December 20, 27; Mon-Sat from July 14 to 29; Fridays from August 1"
}

test "a clause isn't given up while its last range could still get shorter" {
  expect reworded("weekdays, except February 4, 5, July 7 to November 17, also July 5")
    == "weekdays and holidays, except February 4, 5, July 6 to November 17"
}

fn with_seasons(year: Calendar, seasons: [Season]) -> Calendar {
  holidays = year.days.filter(each_day => each_day.is_holiday)
  Calendar(year.period, Set.of(holidays.map(holiday => holiday.date.day_number())), seasons)
}

// Seasons of a few stretches each, which may reach beyond the period. Short names get used more.
fn random_seasons(year: Calendar, edit rng: random.Rng, count: Int) -> List<Season> {
  var names: List<Text> = ["a", "b", "a b", "to", "works", "school holidays"]
  var seasons = List<Season>()
  rng.shuffle(edit names)
  for name in names[..count] {
    var days = Set<DayNumber>()
    for _ in 0..rng.between(2, 7) {
      first = year.period.first + rng.between(-3, year.size())
      for number in first..first + rng.between(1, year.size() / 8 + 1) { days.add(number) }
    }

    seasons.push(Season { name, days })
  }

  seasons
}

// One weekly pattern outside a season and another in it. Then perhaps the same for another season
// from some day on, and some days changed.
fn seasonal_runs(
  year: Calendar,
  seasons: [Season],
  edit rng: random.Rng,
  changes: Int,
) -> List<Bool> {
  var runs = List.filled(year.size(), false)
  for part in 0..if rng.chance(0.7) { 1 } else { 2 } {
    season = seasons[rng.below(seasons.size)]
    sides = List.filled_by(2, _ => {
      word = rng.choice(["daily", "weekdays", "workdays", "weekends", "never", "never", ""]) else ""
      if word == "" { rng.choice(all_patterns(true)) } else { pattern.parse(word) }
    })

    first = if part == 0 { 0 } else { rng.below(runs.size) }
    for at in first..runs.size {
      side = if season.days.has(year.period.first + at) { 1 } else { 0 }
      runs[at] = sides[side] is some(weekly) and weekly.matches(year.days[at])
    }
  }

  for _ in 0..changes { runs[rng.below(runs.size)] = rng.chance(0.5) }
  runs
}

test "the note is the model's, over five weeks with named seasons" {
  set_time_limit(120s)
  var rng = random.new(each(0..30))
  weeks = random_weeks(edit rng, 35)
  seasons = random_seasons(weeks, edit rng, rng.between(1, 2))
  runs = seasonal_runs(weeks, seasons, edit rng, changes: rng.below(4))
  days = model_days(weeks, runs, seasons)
  note = model_note(days)
  expect describe(with_seasons(weeks, seasons), runs) == note
  expect bounded_model_note(days) == note
}

test "the note is the model's, over a whole year with named seasons" {
  set_time_limit(120s)
  var rng = random.new(each(0..16))
  year = random_year(edit rng)
  seasons = random_seasons(year, edit rng, rng.between(1, 2))
  runs = seasonal_runs(year, seasons, edit rng, changes: rng.choice([0, 2, 6]) else 0)
  expect describe(with_seasons(year, seasons), runs)
    == bounded_model_note(model_days(year, runs, seasons))
}

test "seasons never make a note longer, or change one that names none" (seed: u16) {
  set_time_limit(120s)
  var rng = random.new(seed)
  weeks = random_weeks(edit rng, rng.between(1, 70))
  seasons = random_seasons(weeks, edit rng, rng.between(1, 4))
  runs = seasonal_runs(weeks, seasons, edit rng, changes: rng.below(8))
  plain = describe(weeks, runs)
  note = describe(with_seasons(weeks, seasons), runs)
  expect note.size <= plain.size
  expect note == plain or note.contains(" in ") or note.contains(" outside ")
}

test "a tie between pairs, or with another note, goes by ASCII order" {
  set_time_limit(120s)
  weeks = Calendar(dates("2027-03-01", "2027-04-11"), Set())
  every_other = season("b", "2027-03-01", "11111110000000".repeat(3))
  seasons = [every_other, Season { ..every_other, name: "a" }]
  var runs = marks("10101000101010".repeat(3))
  expect describe(with_seasons(weeks, seasons), runs) == "Tue/Thu/Sat outside a; Mon/Wed/Fri in a"

  // The pair is hardly shorter than other notes, so one day often tips the balance.
  runs = marks("11111001111110".repeat(3))
  changed = each(0..42)
  runs[changed] = not runs[changed]
  expect describe(with_seasons(weeks, seasons), runs)
    == bounded_model_note(model_days(weeks, runs, seasons))
}

fn begins_with_date(text: Str) -> Bool { text[0].is_digit() or month_names.has(text.cut(' ').0) }

// Someone in a hurry takes "; " for a comma, and reads on from "except" until the dates end.
fn apparent_exceptions(note: Str) -> List<Text> {
  note.replace("; ", ", ").split_text(", except ")[1..].map(rest => {
    entries = rest.split_text(", ")
    entries[..entries.find_where(entry => not begins_with_date(entry)) else entries.size].join(", ")
  })
}

test "no running day looks like an exception, and no date comes straight after a semicolon" {
  set_time_limit(120s)
  var rng = random.new(each(0..300))
  weeks = random_weeks(edit rng, rng.between(60, 120))
  seasons = random_seasons(weeks, edit rng, 1)
  changes = rng.below(12)
  (year, runs) = if rng.chance(0.8) {
    (weeks, random_runs(weeks, edit rng, changes))
  } else {
    (with_seasons(weeks, seasons), seasonal_runs(weeks, seasons, edit rng, changes))
  }

  note = describe(year, runs)
  for list in apparent_exceptions(note) {
    for at, is_listed in reader.expand(list, year) { expect not (is_listed and runs[at]) }
  }

  expect not note.split_text("; ")[1..].any(text => begins_with_date(text))
}
