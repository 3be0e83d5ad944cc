// Reads a note back into running days.
import time { month_names }
import ./calendar { Calendar }
import ./clause { Clause, PatternClause, Span }
import ./headers { Topic }
import ./lines { BadLine }
import ./pattern { Pattern, Relation, Side }

fn problem(text: Str, complaint: Str) -> BadLine { BadLine { message: "\"{text}\" {complaint}" } }

// A clause that's been cut into its parts, none of which has been read yet.
type WrittenClause = pattern(WrittenParts) | dates(Str)

data WrittenParts {
  name: Str,
  season: (Relation, Str)?,
  bounds: WrittenBounds,
  except: Str?,
  also: Str?,
}

type WrittenBounds = whole_period | from(Str) | until(Str)

// Splits "weekdays until June 30" into the pattern and the days that it applies to.
fn cut_bounds(heading: Str) -> (Str, WrittenBounds) {
  if heading.cut_text(clause.from_word) is (before, some(dates)) { return (before, :from(dates)) }
  if heading.cut_text(clause.until_word) is (before, some(date)) { return (before, :until(date)) }
  (heading, :whole_period)
}

fn cut_clause(text: Str, is_first: Bool) -> WrittenClause {
  // Old lists have no "also" before a clause's dates.
  dates = text.trim_prefix(clause.list_opening(is_first))
  if parse_month(dates.cut(' ').0) is not none { return :dates(dates) }

  (before_also, also) = text.cut_text(clause.also_label)
  (heading, except) = before_also.cut_text(clause.except_label)
  (before_bounds, bounds) = cut_bounds(heading)
  (name, season) = pattern.cut_season(before_bounds)
  :pattern(WrittenParts { name, season, bounds, except, also })
}

// `topics` and `expand` both begin here, so a note's topics have each season that it's read with.
fn cut_note(note: Str) -> List<WrittenClause> {
  texts = note.split_text(clause.clause_separator)
  List.filled_by(texts.size, at => cut_clause(texts[at], is_first: at == 0))
}

// A date as it's written, with a year only if it has to match.
data WrittenDate { month: Int, day: Int, year: Int? }

fn parse_number(word: Str) -> Int? { Int.of(try word.parse_digits(10)) }

fn parse_month(word: Str) -> Int? { (try month_names.find(word)) + 1 }

// A bare day is in the month of the date before it.
fn parse_written_date(text: Str, year: Calendar, previous: Size?) -> WrittenDate? {
  match text.split_text(" ") {
    [day] => {
      before = year.days[try previous].date
      WrittenDate { month: before.month, day: try parse_number(day), year: before.year }
    }
    [month, day] => WrittenDate {
      month: try parse_month(month),
      day: try parse_number(day),
      year: none,
    }
    [month, day, number] => WrittenDate {
      month: try parse_month(month),
      day: try parse_number(day),
      year: try parse_number(number),
    }
    else => none
  }
}

fn read_date(text: Str, year: Calendar, previous: Size? = none) -> Size {
  written = parse_written_date(text, year, previous) else fail problem(text, "isn't a date")
  at = year.days.find_where(day => {
    day.date.day == written.day
      and day.date.month == written.month
      and (written.year is none or written.year == day.date.year)
  }) else fail problem(text, "isn't a day from {year.period}")

  if written.year is none and year.days[at].needs_year {
    fail problem(text, "occurs twice in the period, so it needs a year")
  }

  at
}

// Reads "May 1" or "May 1 to 8".
fn read_span(text: Str, year: Calendar, previous: Size? = none) -> Span {
  (first_text, last_text) = text.cut_text(clause.to_word)
  first = read_date(first_text, year, previous)
  last = if last_text is some(date) { read_date(date, year, first) } else { first }
  if last < first { fail problem(text, "ends before it starts") }
  Span { first, last }
}

fn read_list(text: Str?, year: Calendar) -> List<Span> {
  list = text else return []
  var spans = List<Span>()
  for entry in list.split_text(clause.list_separator) {
    spans.push(read_span(entry, year, spans.last()?.last))
  }

  spans
}

fn read_bounds(bounds: WrittenBounds, year: Calendar) -> Span {
  end = year.size() - 1
  match bounds {
    :whole_period => Span { first: 0, last: end }
    :until(date) => Span { first: 0, last: read_date(date, year) }
    :from(dates) if dates.contains(clause.to_word) => read_span(dates, year)
    :from(date) => Span { first: read_date(date, year), last: end }
  }
}

fn read_pattern(name: Str, ending: (Relation, Str)?, year: Calendar) -> Pattern {
  weekly = pattern.parse(name) else fail problem(name, "isn't a pattern of days")
  if weekly.holidays != :ignored and not year.has_holidays() {
    fail problem(name, "needs --holidays, with the holidays from {year.period}")
  }

  (relation, season_name) = ending else return weekly
  season = year.seasons.find_where(known => known == season_name)
    else fail problem(season_name, "needs --seasons, with its days from {year.period}")
  Pattern { ..weekly, side: Side { relation, season } }
}

fn read_clause(written: WrittenClause, year: Calendar) -> Clause {
  match written {
    :dates(list) => :dates(read_list(list, year))
    :pattern(parts) => {
      span = read_bounds(parts.bounds, year)
      weekly = read_pattern(parts.name, parts.season, year)
      except = read_list(parts.except, year)
      also = read_list(parts.also, year)
      :pattern(PatternClause { pattern: weekly, span, except, also })
    }
  }
}

// Lists what a note depends on beside its period, and so the headers that it calls for.
pub fn topics(note: Str) -> List<Topic> {
  var found = List<Topic>()
  for written in cut_note(note) {
    :pattern(parts) = written else continue
    if pattern.mentions_holidays(parts.name) { found.push_unique(:holidays) }
    if parts.season is some((_, name)) { found.push_unique(:season(name)) }
  }

  found
}

spec fn has_train(clauses: [Clause], year: Calendar, at: Int) -> Bool {
  any part in clauses { part.runs_on(year, at) }
}

spec fn is_contradicted(clauses: [Clause], year: Calendar, at: Int) -> Bool {
  has_train(clauses, year, at) and any part in clauses {
    part is :pattern(regular)
      and clause.lists(regular.except, at)
      and not clause.lists(regular.also, at)
  }
}

fn covered_days(clauses: [Clause], year: Calendar) -> List<Bool> {
  claim fails == any at in 0..year.size() { is_contradicted(clauses, year, at) }
  claim if succeeds {
    result.size == year.size()
      and every at, is_running in result { is_running == has_train(clauses, year, at) }
  }

  var runs = List<Bool>()
  for at in 0..year.size() {
    is_running = clauses.any(part => part.covers(year, at))

    // Whoever wrote such a note meant its exception to reach beyond its own clause.
    if is_running and clauses.any(part => part.excepts(at) and not part.covers(year, at)) {
      fail problem(year.spell(at), "is an exception in one clause, but runs in another")
    }

    runs.push(is_running)
  }

  runs
}

// Returns an item for each day of the period, which is true if the note has the train run.
pub fn expand(note: Str, year: Calendar) -> List<Bool> {
  claim if succeeds and note == "never" { result.size == year.size() and not result.has(true) }

  // No clause that's refused is passed over, and the days are those that the clauses cover.
  claim if succeeds and note != "never" {
    read_clause never failed and covered_days(year: year) returned result
  }

  if note == clause.no_running_days { return List.filled(year.size(), false) }
  covered_days(cut_note(note).map(written => read_clause(written, year)), year)
}
