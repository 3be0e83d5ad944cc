// A note is a list of clauses, and a train runs on each day that one of them covers.
import ./calendar { Calendar, Day }
import ./pattern { Pattern, Side }

// Days in a row, as positions in the period. Both ends are included.
pub data Span { first: Size, last: Size } where first <= last

pub fn Span.has(self, at: Int) -> Bool { @first <= at <= @last }

// "weekdays until June 30, except May 9, also May 10"
pub data PatternClause {
  pattern: Pattern,
  span: Span,
  except: List<Span> = [],
  also: List<Span> = [],
}

pub type Clause =
  | pattern(PatternClause)
  | dates(List<Span>)  // "May 1, 8 to 10"

// The words of a note, apart from its patterns and dates.
pub const no_running_days = "never"
pub const clause_separator = "; "
pub const list_separator = ", "
pub const except_label = ", except "
pub const also_label = ", also "
pub const from_word = " from "
pub const to_word = " to "
pub const until_word = " until "

pub spec fn lists(spans: [Span], at: Int) -> Bool {
  any span in spans { span.first <= at <= span.last }
}

// What a clause means. Claims use these, so that a slip in `covers` can't change them too.
pub spec fn PatternClause.runs_on(self, year: Calendar, at: Int) -> Bool {
  is_regular = 0 <= at < year.days.size
    and @span.first <= at <= @span.last
    and @pattern.includes(year.days[at])
  (is_regular and not lists(@except, at)) or lists(@also, at)
}

pub spec fn Clause.runs_on(self, year: Calendar, at: Int) -> Bool {
  match self {
    :pattern(clause) => clause.runs_on(year, at)
    :dates(spans) => lists(spans, at)
  }
}

fn is_among(spans: [Span], at: Int) -> Bool { spans.any(span => span.has(at)) }

pub fn Clause.excepts(self, at: Int) -> Bool {
  self is :pattern(clause) and is_among(clause.except, at)
}

pub fn Clause.covers(self, year: Calendar, at: Size) -> Bool {
  claim result == @runs_on(year, at)

  match self {
    :pattern(clause) => {
      if is_among(clause.also, at) { return true }
      clause.span.has(at)
        and clause.pattern.matches(year.days[at])
        and not is_among(clause.except, at)
    }
    :dates(spans) => is_among(spans, at)
  }
}

// A streak is days in a row on which a train always runs, or never does. If a pattern is wrong on
// more than this many days of one streak, a single range corrects them all.
pub const max_single_dates = 2

// The streak that starts the span.
fn first_streak(runs: [Bool], span: Span) -> Span {
  require span.last < runs.size
  claim result.first == span.first and result.last <= span.last
  claim every at in result.first..result.last + 1 { runs[at] == runs[span.first] }

  var last = span.first
  while last < span.last and runs[last + 1] == runs[span.first] { last += 1 }
  Span { first: span.first, last }
}

// The days that a clause's lists correct. In a pair, such as "weekdays outside works; weekends in
// works", each clause leaves the other side of the season to the other.
pub type Reach = whole_span | own_side

pub fn is_corrected(pattern: Pattern, reach: Reach, day: Day, is_running: Bool) -> Bool {
  pattern.matches(day) != is_running and (reach == :whole_span or pattern.is_on_side(day))
}

// The dates or the range that a note has to list, to correct the pattern in this streak.
fn corrections(
  year: Calendar,
  pattern: Pattern,
  reach: Reach,
  streak: Span,
  is_running: Bool,
) -> List<Span> {
  require streak.last < year.size()
  claim every span in result { streak.first <= span.first and span.last <= streak.last }
  claim every at in streak.first..streak.last + 1 {
    if pattern.includes(year.days[at]) != is_running
        and (reach == :whole_span or pattern.has_on_its_side(year.days[at])) {
      lists(result, at)
    }
  }

  var wrong_days = List<Span>()
  for at in streak.first..streak.last + 1 {
    if is_corrected(pattern, reach, year.days[at], is_running) {
      wrong_days.push(Span { first: at, last: at })
    }
  }

  if wrong_days.size <= max_single_dates { return wrong_days }
  [Span { first: wrong_days[0].first, last: wrong_days[wrong_days.size - 1].last }]
}

// The dates or the range that a note has to list, to name every day of this streak.
fn entries_for(streak: Span) -> List<Span> {
  size = streak.last - streak.first + 1
  if size > max_single_dates { return [streak] }
  List.filled_by(size, at => Span { first: streak.first + at, last: streak.first + at })
}

// Returns the clause with this pattern that covers exactly the running days in the span, or those
// of them that are within its reach.
pub fn fit(
  year: Calendar,
  runs: [Bool],
  pattern: Pattern,
  span: Span,
  reach: Reach = :whole_span,
) -> PatternClause {
  require runs.size == year.size(), span.last < runs.size
  claim every at in 0..runs.size {
    if reach == :whole_span or pattern.has_on_its_side(year.days[at]) {
      result.runs_on(year, at) == (runs[at] and span.first <= at <= span.last)
    } else {
      // A range may pass over the other side.
      runs[at] or not result.runs_on(year, at)
    }
  }

  // Someone who only reads the lists isn't misled either.
  claim every at in 0..runs.size {
    if lists(result.except, at) { not runs[at] }
  }

  var except = List<Span>(), also = List<Span>(), next = span.first
  while next <= span.last {
    invariant every entry in also {
      entry.last < runs.size and every at in entry.first..entry.last + 1 { runs[at] }
    }

    streak = first_streak(runs, Span { first: next, last: span.last })
    entries = corrections(year, pattern, reach, streak, runs[next])
    if runs[next] { also.append(entries) } else { except.append(entries) }
    next = streak.last + 1
  }

  PatternClause { pattern, span, except, also }
}

// Returns the clause that lists exactly the running days in the span.
pub fn fit_dates(runs: [Bool], span: Span) -> Clause {
  require span.last < runs.size
  claim result is :dates(spans) and every at in 0..runs.size {
    lists(spans, at) == (runs[at] and span.first <= at <= span.last)
  }

  var spans = List<Span>(), next = span.first
  while next <= span.last {
    streak = first_streak(runs, Span { first: next, last: span.last })
    if runs[next] { spans.append(entries_for(streak)) }
    next = streak.last + 1
  }

  :dates(spans)
}

// Returns one clause of a pair.
pub fn fit_side(year: Calendar, runs: [Bool], pattern: Pattern) -> PatternClause {
  require runs.size == year.size()

  fit(year, runs, pattern, Span { first: 0, last: runs.size - 1 }, :own_side)
}

// Between them, a pair's clauses cover exactly the running days, and neither excepts one.
pub proof fn pair_is_exact(
  year: Calendar,
  runs: [Bool],
  outside: Pattern,
  inside: Pattern,
  season: Size,
  at: Size,
) {
  require runs.size == year.size(), at < runs.size, season < year.days[at].is_in_season.size
  require outside.side == Side { relation: :outside, season }
  require inside.side == Side { relation: :inside, season }
  claim if fit_side(year, runs, outside) returns a and fit_side(year, runs, inside) returns b {
    (a.runs_on(year, at) or b.runs_on(year, at)) == runs[at]
      and not (runs[at] and (lists(a.except, at) or lists(b.except, at)))
  }
}

fn list_text(spans: [Span], year: Calendar) -> Text {
  var text = "", previous: Size? = none
  for span in spans {
    if previous is not none { text.add(list_separator) }
    text.add(year.spell_range_start(span.first, span.last, previous))
    if span.last > span.first { text.add("{to_word}{year.spell(span.last, span.first)}") }
    previous = span.last
  }

  text
}

// An end of the span is left out if it's an end of the period.
fn bounds_text(span: Span, year: Calendar) -> Text {
  match (span.first > 0, span.last < year.size() - 1) {
    (false, false) => ""
    (false, true) => "{until_word}{year.spell(span.last)}"
    (true, false) => "{from_word}{year.spell(span.first)}"
    (true, true) =>
      "{from_word}{year.spell(span.first)}{to_word}{year.spell(span.last, span.first)}"
  }
}

// What a clause that only lists dates begins with. Straight after "except May 12; ", its dates
// would look like more exceptions.
pub fn list_opening(is_first: Bool) -> Str {
  if is_first { "" } else { "also " }
}

pub fn PatternClause.text(self, year: Calendar) -> Text {
  var text = @pattern.text(year) + bounds_text(@span, year)
  if not @except.is_empty() { text.add(except_label + list_text(@except, year)) }
  if not @also.is_empty() { text.add(also_label + list_text(@also, year)) }
  text
}

pub fn Clause.text(self, year: Calendar, is_first: Bool) -> Text {
  match self {
    :pattern(clause) => clause.text(year)
    :dates(spans) => "{list_opening(is_first)}{list_text(spans, year)}"
  }
}
