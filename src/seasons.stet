// The named sets of days that --seasons supplies, such as school breaks.
import time { DayNumber }
import ./calendar { Season }
import ./lines { Located, Place }
import ./period { Period }

// Both ends are included. Unlike a Period, it may be centuries long.
pub data DateRange { first: DayNumber, last: DayNumber } where first <= last

// A line of a season file. One with "except" takes its days out of the season.
pub data SeasonLine { name: Text, is_except: Bool = false, ranges: List<DateRange> }

// The ranges are kept as they were written, and only those of one period are turned into days.
pub type Seasons {
  given: Map<Text, List<DateRange>> = Map(),
  taken_out: Map<Text, List<DateRange>> = Map(),
}

pub fn Seasons.has_name(self, name: Str) -> Bool { @given.has(name) }

pub spec fn includes(ranges: [DateRange], day: Int) -> Bool {
  any range in ranges { range.first <= day <= range.last }
}

spec fn Seasons.was_given(self, name: Str, day: Int) -> Bool {
  @given.get(name) is some(ranges) and includes(ranges, day)
}

spec fn Seasons.was_taken_out(self, name: Str, day: Int) -> Bool {
  @taken_out.get(name) is some(ranges) and includes(ranges, day)
}

pub spec fn Seasons.has(self, name: Str, day: Int) -> Bool {
  @was_given(name, day) and not @was_taken_out(name, day)
}

spec fn SeasonLine.gives(self, name: Str, day: Int) -> Bool {
  not @is_except and @name == name and includes(@ranges, day)
}

spec fn SeasonLine.takes_out(self, name: Str, day: Int) -> Bool {
  @is_except and @name == name and includes(@ranges, day)
}

fn Seasons.new() -> Seasons {
  claim every name: Text { not result.has_name(name) }
  claim every name: Text, day: DayNumber { not result.was_taken_out(name, day) }

  Seasons {}
}

fn Seasons.add(edit self, line: SeasonLine) {
  // Lines of each kind add up, so neither their order nor a repeat matters.
  claim every name: Text {
    @has_name(name) == ((old self).has_name(name) or (name == line.name and not line.is_except))
  }

  claim every name: Text, day: DayNumber {
    @was_given(name, day) == ((old self).was_given(name, day) or line.gives(name, day))
  }

  claim every name: Text, day: DayNumber {
    @was_taken_out(name, day) == ((old self).was_taken_out(name, day) or line.takes_out(name, day))
  }

  edit by_name = if line.is_except { @taken_out } else { @given }
  by_name.get_or_insert(line.name, []).extend(line.ranges)
}

// The line at this place takes days out of a season that no line gives any.
pub data UnknownSeason { name: Text, place: Place }

pub UnknownSeason is Shown {
  fn text(self) -> Text {
    "{@place}: no line gives \"{@name}\" any days, so none can be taken out"
  }
}

spec fn gives_days_to(lines: [Located<SeasonLine>], name: Str) -> Bool {
  any line in lines { not line.item.is_except and line.item.name == name }
}

// An except line may come before the lines that give its season days.
pub fn combine(lines: [Located<SeasonLine>]) -> Seasons {
  // A mistyped name is always noticed, and the refusal names the first.
  claim succeeds == every line in lines {
    if line.item.is_except { gives_days_to(lines, line.item.name) }
  }

  claim if fails UnknownSeason(unknown) {
    not gives_days_to(lines, unknown.name) and any at, line in lines {
      line.place == unknown.place
        and line.item.name == unknown.name
        and line.item.is_except
        and every earlier in lines[..at] { gives_days_to(lines, earlier.item.name) }
    }
  }

  claim if succeeds {
    every name: Text { result.has_name(name) == gives_days_to(lines, name) }
  }

  // A season has the days that a line gives it and none takes out.
  claim if succeeds {
    every name: Text, day: DayNumber {
      result.has(name, day)
        == ((any line in lines { line.item.gives(name, day) })
          and not any line in lines { line.item.takes_out(name, day) })
    }
  }

  var seasons = Seasons()
  for at, line in lines {
    invariant every name: Text, day: DayNumber {
      seasons.was_given(name, day) == any done in lines[..at] { done.item.gives(name, day) }
    }

    invariant every name: Text, day: DayNumber {
      seasons.was_taken_out(name, day) == any done in lines[..at] { done.item.takes_out(name, day) }
    }

    seasons.add(line.item)
  }

  if lines.first_where(line => not seasons.has_name(line.item.name)) is some(line) {
    // A line without "except" gives its own season days. Saying so spares the prover a long search.
    prove line.item.is_except and not gives_days_to(lines, line.item.name)
    fail UnknownSeason { name: line.item.name, place: line.place }
  }

  seasons
}

pub fn days_within(ranges: [DateRange], dates: Period) -> Set<DayNumber> {
  claim every day: DayNumber {
    result.has(day) == (dates.has(day) and includes(ranges, day))
  }

  var days = Set<DayNumber>()
  for range in ranges {
    for day in max(range.first, dates.first)..min(range.last, dates.last) + 1 { days.add(day) }
  }

  days
}

fn Seasons.days_left(self, name: Str, given: [DateRange], dates: Period) -> Set<DayNumber> {
  claim every day: DayNumber {
    result.has(day) == (dates.has(day) and includes(given, day) and not @was_taken_out(name, day))
  }

  days = days_within(given, dates)
  taken_out = @taken_out.get(name) else return days
  days.difference(days_within(taken_out, dates))
}

// Returns the season's days within the period, or none if no line gives days to that name.
pub fn Seasons.days(self, name: Str, dates: Period) -> Set<DayNumber>? {
  claim (result is not none) == @has_name(name)
  claim if result is some(days) {
    every day: DayNumber { days.has(day) == (dates.has(day) and @has(name, day)) }
  }

  @days_left(name, try @given.get(name), dates)
}

pub fn Seasons.all(self, dates: Period) -> List<Season> {
  claim every season in result {
    every day: DayNumber {
      season.days.has(day) == (dates.has(day) and @has(season.name, day))
    }
  }

  @given.map((name, ranges) => Season { name, days: @days_left(name, ranges, dates) })
}

// No line brings back a day that was called off, and none is lost, by where it stands or by being
// repeated.
pub proof fn order_and_repeats_change_nothing(
  a: [Located<SeasonLine>],
  b: [Located<SeasonLine>],
  name: Text,
  day: DayNumber,
) {
  require every line in a {
    any other in b { other.item == line.item }
  }

  require every line in b {
    any other in a { other.item == line.item }
  }

  claim if combine(a) returns x {
    combine(b) returns y and x.has(name, day) == y.has(name, day)
  }
}
