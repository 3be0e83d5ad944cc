// The named sets of days that --seasons supplies, such as school breaks.
import time { DayNumber }
import ./calendar { Season }
import ./period { Period }

// Both ends are included. Unlike a Period, it may be centuries long.
pub data DateRange { first: DayNumber, last: DayNumber } where first <= last

// A line of a season file.
pub data SeasonLine { name: Text, ranges: List<DateRange> }

// The ranges are kept as they were written, and only those of one period are turned into days.
pub type Seasons { by_name: Map<Text, List<DateRange>> = Map() }

pub spec fn Seasons.has_name(self, name: Str) -> Bool { @by_name.has(name) }

pub spec fn includes(ranges: [DateRange], day: Int) -> Bool {
  any range in ranges { range.first <= day <= range.last }
}

pub spec fn Seasons.has(self, name: Str, day: Int) -> Bool {
  @by_name.get(name) is some(ranges) and includes(ranges, day)
}

pub fn Seasons.new() -> Seasons {
  claim every name: Text { not result.has_name(name) }

  Seasons {}
}

pub fn Seasons.add(edit self, line: SeasonLine) {
  // Lines add up, so neither their order nor a repeat matters.
  claim every name: Text {
    @has_name(name) == ((old self).has_name(name) or name == line.name)
  }

  claim every name: Text, day: DayNumber {
    @has(name, day)
      == ((old self).has(name, day) or (name == line.name and includes(line.ranges, day)))
  }

  @by_name.get_or_insert(line.name, []).extend(line.ranges)
}

pub fn days_within(ranges: [DateRange], dates: Period) -> Set<DayNumber> {
  claim every day: DayNumber {
    result.has(day) == (dates.has(day) and includes(ranges, day))
  }

  var days = Set<DayNumber>()
  for range in ranges {
    for day in max(range.first, dates.first)..min(range.last, dates.last) + 1 { days.add(day) }
  }

  days
}

// Returns the season's days within the period, or none if no line has that name.
pub fn Seasons.days(self, name: Str, dates: Period) -> Set<DayNumber>? {
  claim (result is not none) == @has_name(name)
  claim if result is some(days) {
    every day: DayNumber { days.has(day) == (dates.has(day) and @has(name, day)) }
  }

  days_within(try @by_name.get(name), dates)
}

pub fn Seasons.all(self, dates: Period) -> List<Season> {
  claim every season in result {
    every day: DayNumber {
      season.days.has(day) == (dates.has(day) and @has(season.name, day))
    }
  }

  @by_name.map((name, ranges) => Season { name, days: days_within(ranges, dates) })
}
