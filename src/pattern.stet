// Weekly patterns, such as "weekdays" and "Sundays and holidays", and their names.
import ./calendar { Calendar, Day, Weekday }

pub table HolidayRule | suffix: Str {
  ignored             | ""
  included            | " and holidays"
  excluded            | " but not holidays"
}

pub type WeekdaySet = u8 where it < 128  // Bit 0 is Monday.

pub table Relation | word: Str {
  outside          | " outside "
  inside           | " in "
}

// The days in a season, or those outside it. `season` is its position in the calendar.
pub data Side { relation: Relation, season: Size }

pub data Pattern { weekdays: WeekdaySet, holidays: HolidayRule = :ignored, side: Side? = none }

const every_weekday = 0b111_1111

const short_names: [Str; 7] = ["Mon", "Tue", "Wed", "Thu", "Fri", "Sat", "Sun"]

table Word | pattern: Pattern {
  daily    | Pattern { weekdays: every_weekday }
  weekdays | Pattern { weekdays: 0b001_1111 }
  weekends | Pattern { weekdays: 0b110_0000 }
  workdays | Pattern { weekdays: 0b001_1111, holidays: :excluded }
  holidays | Pattern { weekdays: 0, holidays: :included }
}

const plural_names: [Str; 7] = [
  "Mondays", "Tuesdays", "Wednesdays", "Thursdays", "Fridays", "Saturdays", "Sundays",
]

fn only(weekday: Weekday) -> WeekdaySet { u8(1) << weekday }

// The week wraps around, so -1 is Sunday and 7 is Monday.
fn has_weekday(weekdays: WeekdaySet, weekday: Int) -> Bool {
  (weekdays & only(weekday.floor_mod(7))) != 0
}

pub spec fn Pattern.has_on_its_side(self, day: Day) -> Bool {
  side = @side else return true
  day.is_in_season.get(side.season) == (side.relation == :inside)
}

// What a pattern means. Claims use this, so that a slip in `matches` can't change them too.
pub spec fn Pattern.includes(self, day: Day) -> Bool {
  is_its_weekday = (@weekdays >> day.weekday) % 2 == 1
  @has_on_its_side(day) and match @holidays {
    :ignored => is_its_weekday
    :included => is_its_weekday or day.is_holiday
    :excluded => is_its_weekday and not day.is_holiday
  }
}

// A pattern that names no season has every day on its side.
pub fn Pattern.is_on_side(self, day: Day) -> Bool {
  side = @side else return true
  day.is_in_season[side.season] == (side.relation == :inside)
}

pub fn Pattern.matches(self, day: Day) -> Bool {
  claim result == @includes(day)

  if not @is_on_side(day) { return false }
  if day.is_holiday and @holidays != :ignored { return @holidays == :included }
  (@weekdays & only(day.weekday)) != 0
}

// Every pattern that a search tries, once each, apart from its season.
pub fn all_patterns(has_holidays: Bool) -> List<Pattern> {
  var patterns = List<Pattern>()
  for bits in 0..=every_weekday {
    weekdays = u8(bits)
    if weekdays != 0 { patterns.push(Pattern { weekdays }) }
    if not has_holidays { continue }
    if weekdays != 0 { patterns.push(Pattern { weekdays, holidays: :excluded }) }
    if weekdays != every_weekday { patterns.push(Pattern { weekdays, holidays: :included }) }
  }

  patterns
}

// Lists some, but not all, of the weekdays. Three or more in a row make a range: "Wed/Sat-Mon".
fn list_weekdays(weekdays: WeekdaySet) -> Text {
  var parts = List<Text>()
  for first in 0..7 {
    if not has_weekday(weekdays, first) or has_weekday(weekdays, first - 1) { continue }
    var last = first
    while has_weekday(weekdays, last + 1) { last += 1 }
    parts.push(match last - first {
      0 => "{short_names[first]}"
      1 => "{short_names[first]}/{short_names[last % 7]}"
      else => "{short_names[first]}-{short_names[last % 7]}"
    })
  }

  parts.join("/")
}

// The name leaves out the season.
pub fn Pattern.name(self) -> Text {
  weekly = Pattern { ..self, side: none }
  if Word.all.first_where(word => word.pattern == weekly) is some(word) { return word.name }
  if @holidays != :ignored {
    return Pattern { weekdays: @weekdays }.name() + @holidays.suffix
  }

  for weekday in 0..7 {
    if @weekdays == only(weekday) { return plural_names[weekday] }
  }

  list_weekdays(@weekdays)
}

pub fn Side.text(self, year: Calendar) -> Text { "{@relation.word}{year.seasons[@season]}" }

pub fn Pattern.text(self, year: Calendar) -> Text {
  if @side is some(side) { @name() + side.text(year) } else { @name() }
}

// Splits "weekdays in summer" into the pattern's name and, if it has one, its season.
pub fn cut_season(text: Str) -> (Str, (Relation, Str)?) {
  for relation in Relation.all {
    if text.cut_text(relation.word) is (name, some(season)) { return (name, (relation, season)) }
  }

  (text, none)
}

// Whether the text names a pattern that depends on the holidays. Both suffixes have such a word
// too. So may a season's name, which has to be cut off first.
pub fn mentions_holidays(text: Str) -> Bool {
  Word.all.any(word => word.pattern.holidays != :ignored and text.contains(word.name))
}

fn parse_weekday_list(text: Str) -> WeekdaySet? {
  var weekdays: WeekdaySet = 0
  for part in text.split('/') {
    (first_name, last_name) = part.cut('-')
    first = try short_names.find(first_name)
    last = try short_names.find(last_name else first_name)
    for step in 0..=(last - first).floor_mod(7) { weekdays |= only((first + step) % 7) }
  }

  weekdays
}

// Reads a name that has no suffix about holidays.
fn parse_plain(text: Str) -> Pattern? {
  if Word.from_name(text) is some(word) { return word.pattern }
  if plural_names.find(text) is some(weekday) { return Pattern { weekdays: only(weekday) } }
  Pattern { weekdays: try parse_weekday_list(text) }
}

pub fn parse(text: Str) -> Pattern? {
  for rule in [HolidayRule.included, :excluded] {
    plain = parse_plain(text.strip_suffix(rule.suffix) else continue) else return none
    return if plain.holidays == :ignored { Pattern { ..plain, holidays: rule } } else { none }
  }

  parse_plain(text)
}
