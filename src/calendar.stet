// The days of one period: their weekdays, holidays and seasons, and how a note spells them.
// A day is identified by its position in the period, as it is in a day string.
import time { Date, DayNumber, month_names }
import ./period { Period }

pub type Weekday = Int where 0 <= it < 7  // Monday is 0.

pub data Season { name: Text, days: Set<DayNumber> }

pub data Day {
  date: Date,
  weekday: Weekday,
  is_holiday: Bool,
  is_in_season: List<Bool>,  // an item for each of the calendar's seasons
  needs_year: Bool,          // A period of 53 weeks has some December dates twice.
  full_name: Text,           // "May 9" or "December 12 2024"
  short_name: Text,          // "9"
}

// `seasons` has the names of those that have a day in the period.
pub type Calendar {
  pub readonly period: Period,
  pub readonly seasons: List<Text>,
  pub readonly days: List<Day>,
} where days.size == period.size()

fn occurs_twice(date: Date, dates: Period) -> Bool {
  [date.year - 1, date.year + 1].any(year => {
    Date.of(year, date.month, date.day) is some(twin) and dates.has(twin.day_number())
  })
}

fn day_in(dates: Period, number: DayNumber, holidays: Set<DayNumber>, seasons: [Season]) -> Day {
  date = Date.from_day_number(number)
  needs_year = occurs_twice(date, dates)
  name = "{month_names[date.month - 1]} {date.day}"
  Day {
    date,
    weekday: date.weekday() - 1,
    is_holiday: holidays.has(number),
    is_in_season: seasons.map(season => season.days.has(number)),
    needs_year,
    full_name: if needs_year { "{name} {date.year}" } else { name },
    short_name: "{date.day}",
  }
}

pub fn Calendar.new(dates: Period, holidays: Set<DayNumber>, seasons: [Season] = []) -> Calendar {
  claim result.period == dates
  claim every at, day in result.days {
    day.date.day_number() == dates.first + at and day.is_holiday == holidays.has(dates.first + at)
  }

  // It has just the seasons that have a day in the period, each with its own days.
  claim every season in seasons {
    if any day in season.days { dates.has(day) } { result.seasons.has(season.name) }
  }

  claim every number, name in result.seasons {
    any season in seasons {
      season.name == name
        and (any day in season.days { dates.has(day) })
        and every at, day in result.days {
          day.is_in_season.get(number) == season.days.has(dates.first + at)
        }
    }
  }

  // Day 4 is January 5, 1970, which was a Monday.
  claim every at, day in result.days { day.weekday == (dates.first + at - 4).floor_mod(7) }

  present = seasons.filter(season => season.days.any(day => dates.has(day)))
  days = List.filled_by(dates.size(), at => day_in(dates, dates.first + at, holidays, present))
  Calendar { period: dates, seasons: present.map(season => season.name), days }
}

pub fn Calendar.size(self) -> Size { @days.size }

pub fn Calendar.has_holidays(self) -> Bool { @days.any(day => day.is_holiday) }

fn can_share_month(a: Day, b: Day) -> Bool {
  a.date.month == b.date.month
    and a.date.year == b.date.year
    and not a.needs_year
    and not b.needs_year
}

// `previous` is the date that's written just before this one, if they're in one list or range.
// The month isn't repeated, as in "May 1, 8".
pub fn Calendar.spell(self, at: Size, previous: Size? = none) -> Str {
  day = @days[at]
  if previous is some(before) and can_share_month(@days[before], day) { return day.short_name }
  day.full_name
}

// A range that ends in another month names both, since "May 2, 21 to June 5" is hard to read.
pub fn Calendar.spell_range_start(self, first: Size, last: Size, previous: Size?) -> Str {
  @spell(first, if can_share_month(@days[first], @days[last]) { previous } else { none })
}
