// Finds the shortest note for a train's running days.
//
// A note's clauses describe one span after another, and `clause.fit` settles each one's exceptions,
// so only the spans and their patterns have to be chosen. That's a shortest path: each clause leads
// from the first running day that's still to be described to the next such day, or to the end.
// Millions of clauses may be tried, so they're measured without being written.
//
// A pair, such as "weekdays outside works; weekends in works", is a path of one step. Its clauses
// don't affect each other, so each is chosen by itself.
import ./calendar { Calendar }
import ./clause { Clause, Span }
import ./pattern { Pattern, Relation, Side, all_patterns }
import ./reader

data Candidate { pattern: Pattern, name_size: Size }

fn candidates(has_holidays: Bool) -> List<Candidate> {
  all_patterns(has_holidays)
    .map(weekly => Candidate { pattern: weekly, name_size: weekly.name().size })
}

const plain_candidates = candidates(false)
const holiday_candidates = candidates(true)

fn weekly_candidates(year: Calendar) -> [Candidate] {
  if year.has_holidays() { holiday_candidates } else { plain_candidates }
}

// `side_size` is the size of " in works".
fn Candidate.on(self, side: Side, side_size: Size) -> Candidate {
  Candidate { pattern: Pattern { ..@pattern, side }, name_size: @name_size + side_size }
}

// Every pattern, alone and then on each side of each season.
fn candidates_for(year: Calendar) -> List<Candidate> {
  var all = copy weekly_candidates(year)
  for season in 0..year.seasons.size {
    for relation in Relation.all {
      side = Side { relation, season }
      side_size = side.text(year).size
      for weekly in weekly_candidates(year) { all.push(weekly.on(side, side_size)) }
    }
  }

  all
}

// The size of one of a clause's lists, as its days are added in order.
type ListSize {
  label_size: Size,
  size: Int = 0,
  last_day: Size? = none,
  days_in_streak: Int = 0,
  streak_start: Size = 0,
  day_before_streak: Size? = none,
  // The size up to where the streak's first date is written. Unlike `size`, it never falls, as that
  // does when "to September 30" becomes "to October 1".
  settled_size: Int = 0,
}

fn ListSize.add(edit self, year: Calendar, at: Size) {
  @days_in_streak += 1
  if @days_in_streak > clause.max_single_dates {
    opening = year.spell_range_start(@streak_start, at, @day_before_streak)
    @size = @settled_size + opening.size + clause.to_word.size + year.spell(at, @streak_start).size
  } else {
    @size += if @last_day is none { @label_size } else { clause.list_separator.size }
    if @days_in_streak == 1 {
      @streak_start = at
      @day_before_streak = @last_day
      @settled_size = @size
    }

    @size += year.spell(at, @last_day).size
  }

  @last_day = at
}

fn ListSize.end_streak(edit self) { @days_in_streak = 0 }

// The sizes of both of a clause's lists, as its span grows by a day at a time.
data ListSizes { except: ListSize, also: ListSize }

fn ListSizes.new() -> ListSizes {
  ListSizes {
    except: ListSize { label_size: clause.except_label.size },
    also: ListSize { label_size: clause.also_label.size },
  }
}

fn ListSizes.add_day(edit self, year: Calendar, at: Size, is_running: Bool, is_listed: Bool) {
  if is_running {
    @except.end_streak()
    if is_listed { @also.add(year, at) }
  } else {
    @also.end_streak()
    if is_listed { @except.add(year, at) }
  }
}

fn ListSizes.size(self) -> Int { @except.size + @also.size }

fn ListSizes.settled_size(self) -> Int { @except.settled_size + @also.settled_size }

// The size of " from May 1", or of nothing.
fn opening_size(year: Calendar, first: Size) -> Int {
  if first == 0 { 0 } else { clause.from_word.size + year.spell(first).size }
}

// The size of " until May 8", " to 8" or nothing.
fn closing_size(year: Calendar, first: Size, last: Size) -> Int {
  if last == year.size() - 1 { return 0 }
  if first == 0 { return clause.until_word.size + year.spell(last).size }
  clause.to_word.size + year.spell(last, first).size
}

// A clause that takes over at the running day `start`. It only lists dates if it has no pattern.
data Step { start: Size, pattern: Pattern?, span: Span }

fn Step.fit(self, year: Calendar, runs: [Bool]) -> Clause {
  weekly = @pattern else return clause.fit_dates(runs, @span)
  :pattern(clause.fit(year, runs, weekly, @span))
}

// The shortest ways found so far to describe all the running days before some day: their size, with
// a separator after each clause, and the last clause of each.
data Prefix { size: Int = Int.max_value(), last_steps: List<Step> = [] }

fn Prefix.shorten(edit self, size: Int) {
  if size < @size { @last_steps.clear() }
  @size = size
}

fn Prefix.offer(edit self, size: Int, step: Step) {
  if size > @size { return }
  @shorten(size)
  @last_steps.push(step)
}

// `next_running` and `prefixes` have an item for each day, and one for the end of the period. Each
// of `pairs` was as short as any note when it was found.
type Search {
  year: read Calendar,
  runs: [Bool],
  next_running: List<Size>,
  prefixes: List<Prefix>,
  pairs: List<Text> = [],
}

fn Search.new(year: Calendar, runs: [Bool]) -> Search {
  var next_running: List<Size> = List.filled(runs.size + 1, runs.size)
  for at in reverse 0..runs.size {
    next_running[at] = if runs[at] { at } else { next_running[at + 1] }
  }

  var prefixes = List.filled(runs.size + 1, Prefix {})
  prefixes[next_running[0]].size = 0
  Search { year, runs, next_running, prefixes }
}

fn Search.is_first_clause(self, start: Size) -> Bool { start == @next_running[0] }

// Offers each clause that only lists dates, from the running day `start` on.
fn Search.try_dates(edit self, start: Size) {
  end = @runs.size
  fixed_size = @prefixes[start].size + clause.clause_separator.size
  room = @prefixes[end].size - fixed_size
  var list = ListSize { label_size: clause.list_opening(@is_first_clause(start)).size }
  for at in start..end {
    if not @runs[at] {
      list.end_streak()
      continue
    }

    list.add(@year, at)
    if list.settled_size > room { return }
    step = Step { start, pattern: none, span: Span { first: start, last: at } }
    @prefixes[@next_running[at + 1]].offer(fixed_size + list.size, step)
  }
}

// Offers each clause that has this pattern, and whose span begins at `first`.
fn Search.try_spans(edit self, start: Size, first: Size, candidate: Candidate) {
  end = @runs.size
  heading_size = candidate.name_size + opening_size(@year, first)
  fixed_size = @prefixes[start].size + clause.clause_separator.size + heading_size
  room = @prefixes[end].size - fixed_size
  if room < 0 { return }
  var lists = ListSizes()
  for at in first..end {
    is_running = @runs[at]
    is_match = candidate.pattern.matches(@year.days[at])
    lists.add_day(@year, at, is_running, is_listed: is_match != is_running)
    if is_match != is_running and lists.settled_size() > room { return }

    // "until June 30" is only said if the pattern has the train run on June 30, and it does.
    can_end = (is_running and is_match) or at == end - 1
    if not can_end { continue }
    next = @next_running[at + 1]
    size = fixed_size + lists.size()
    if size > @prefixes[next].size { continue }  // Most are too long even without their closing.
    step = Step { start, pattern: candidate.pattern, span: Span { first, last: at } }
    @prefixes[next].offer(size + closing_size(@year, first, at), step)
  }
}

// Returns the size of one clause of a pair, or none if it's over the limit.
fn Search.measure_side(self, candidate: Candidate, limit: Int) -> Int? {
  var lists = ListSizes()
  for at, is_running in @runs {
    if candidate.name_size + lists.settled_size() > limit { return none }
    is_listed = clause.is_corrected(candidate.pattern, :own_side, @year.days[at], is_running)
    lists.add_day(@year, at, is_running, is_listed)
  }

  size = candidate.name_size + lists.size()
  if size <= limit { size } else { none }
}

// Returns the best clause for this side of a pair, or none if they're all over the limit.
fn Search.describe_side(self, side: Side, limit: Int) -> Text? {
  var shortest = List<Pattern>(), shortest_size = limit
  side_size = side.text(@year).size
  for weekly in weekly_candidates(@year) {
    candidate = weekly.on(side, side_size)
    size = @measure_side(candidate, shortest_size) else continue
    if size < shortest_size { shortest.clear() }
    shortest_size = size
    shortest.push(candidate.pattern)
  }

  shortest.map(chosen => clause.fit_side(@year, @runs, chosen).text(@year)).min()
}

fn Search.try_pair(edit self, season: Size) {
  end = @runs.size
  separators = 2 * clause.clause_separator.size
  limit = @prefixes[end].size - separators
  outside = @describe_side(Side { relation: :outside, season }, limit) else return
  inside = @describe_side(Side { relation: :inside, season }, limit - outside.size) else return
  @prefixes[end].shorten(outside.size + inside.size + separators)
  @pairs.push("{outside}{clause.clause_separator}{inside}")
}

fn Search.measure_notes(edit self) {
  patterns = candidates_for(@year)
  first_running = @next_running[0]
  for start in first_running..@runs.size {
    if @prefixes[start].size >= @prefixes[@runs.size].size { continue }
    @try_dates(start)
    for candidate in patterns {
      if start == first_running { @try_spans(start, 0, candidate) }
      if start > 0 and candidate.pattern.matches(@year.days[start]) {
        @try_spans(start, start, candidate)
      }
    }

    // The notes with one clause have now set a limit for the pairs, which may lower it for the
    // rest.
    if start == first_running {
      for season in 0..@year.seasons.size { @try_pair(season) }
    }
  }
}

// Writes the shortest notes from their ends, and keeps the first in ASCII order. All the endings
// that begin at one day have the same size, so only the first of those can be in that note.
fn Search.write_note(self) -> Text {
  var endings =
    List.filled_by(@runs.size + 1, at => if at == @runs.size { some(Text()) } else { none })
  shortest_size = @prefixes[@runs.size].size - clause.clause_separator.size
  endings[@next_running[0]] = @pairs.filter(pair => pair.size == shortest_size).min()
  for at in reverse 0..endings.size {
    rest = copy endings[at] else continue
    for step in @prefixes[at].last_steps {
      var ending = step.fit(@year, @runs).text(@year, is_first: @is_first_clause(step.start))
      if not rest.is_empty() { ending.add("{clause.clause_separator}{rest}") }
      if endings[step.start] is some(other) and other <= ending { continue }
      endings[step.start] = ending
    }
  }

  endings[@next_running[0]] else panic("a list of dates always reaches the end")
}

fn shortest_note(year: Calendar, runs: [Bool]) -> Text {
  if not runs.has(true) { return clause.no_running_days }
  var search = Search(year, runs)
  search.measure_notes()
  search.write_note()
}

fn reads_back(note: Str, year: Calendar, runs: [Bool]) -> Bool {
  (reader.expand(note, year) catch _ { return false }) == runs
}

// A wrong note could strand passengers, so each one is read back before it's used.
pub fn describe(year: Calendar, runs: [Bool]) -> Text {
  require runs.size == year.size()
  claim reader.expand(result, year) == runs

  note = shortest_note(year, runs)
  if not reads_back(note, year, runs) { panic("a note doesn't expand to its running days") }
  note
}
