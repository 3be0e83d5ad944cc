// A slow, plain version of the search, written from README.md's "Which note is chosen". It writes
// out every clause that's considered, and shares no code with the program. A second version, at the
// end, is for whole years, and is itself compared with the first.
import time { Date, month_names }

pub data ModelDay { date: Date, is_holiday: Bool, seasons: List<Text>, runs: Bool }

// What a holiday does is none if it counts as its weekday.
data ModelPattern { weekdays: List<Bool>, on_holidays: Bool? }

fn ModelPattern.has(self, day: ModelDay) -> Bool {
  if day.is_holiday and @on_holidays is some(runs) {
    runs
  } else {
    @weekdays[day.date.weekday() - 1]
  }
}

const day_names: [Str; 7] = [
  "Monday", "Tuesday", "Wednesday", "Thursday", "Friday", "Saturday", "Sunday",
]

fn weekdays_name(weekdays: [Bool]) -> Text {
  chosen = [0, 1, 2, 3, 4, 5, 6].filter(at => weekdays[at])
  if chosen.size == 7 { return "daily" }
  if chosen == [0, 1, 2, 3, 4] { return "weekdays" }
  if chosen == [5, 6] { return "weekends" }
  if chosen.size == 1 { return "{day_names[chosen[0]]}s" }
  var groups = List<List<Text>>()
  for at in chosen {
    if at == 0 or not weekdays[at - 1] { groups.push([]) }
    groups[groups.size - 1].push(day_names[at][..3])
  }

  if weekdays[0] and weekdays[6] {
    from_monday = groups.remove(0)
    groups[groups.size - 1].append(from_monday)
  }

  groups
    .map(group => if group.size < 3 {
      group.join("/")
    } else {
      "{group[0]}-{group[group.size - 1]}"
    })
    .join("/")
}

fn ModelPattern.name(self) -> Text {
  if not @weekdays.has(true) { return "holidays" }
  base = weekdays_name(@weekdays)
  runs = @on_holidays else return base
  if runs {
    "{base} and holidays"
  } else if base == "weekdays" {
    "workdays"
  } else {
    "{base} but not holidays"
  }
}

fn weekly_patterns(days: [ModelDay]) -> List<(Text, List<Bool>)> {
  var patterns = List<(Text, List<Bool>)>()
  for bits in 0..128 {
    for on_holidays in [none, some(true), some(false)] {
      if on_holidays is not none and not days.any(day => day.is_holiday) { continue }
      if bits == 0 and on_holidays != true { continue }
      pattern = ModelPattern {
        weekdays: List.filled_by(7, at => (bits >> at) % 2 == 1),
        on_holidays,
      }

      patterns.push((pattern.name(), days.map(day => pattern.has(day))))
    }
  }

  patterns
}

fn season_names(days: [ModelDay]) -> List<Text> { Set.of(days.flat_map(day => day.seasons)).keys() }

fn model_patterns(days: [ModelDay]) -> List<(Text, List<Bool>)> {
  var patterns = weekly_patterns(days)
  for season in season_names(days) {
    for (name, matches) in weekly_patterns(days) {
      for (word, is_inside) in [("in", true), ("outside", false)] {
        patterns.push(
          (
            "{name} {word} {season}",
            List.filled_by(
              days.size,
              at => matches[at] and days[at].seasons.has(season) == is_inside,
            ),
          )
        )
      }
    }
  }

  patterns
}

fn is_repeated(days: [ModelDay], at: Int) -> Bool {
  date = days[at].date
  [at - 366, at - 365, at + 365, at + 366].any(other => {
    days.get(other) is some(day) and day.date.month == date.month and day.date.day == date.day
  })
}

fn date_text(days: [ModelDay], at: Int, previous: Int?) -> Text {
  date = days[at].date
  if is_repeated(days, at) {
    return "{month_names[date.month - 1]} {date.day} {date.year}"
  }

  if previous is some(before) and not is_repeated(days, before) and at - before < date.day {
    return "{date.day}"
  }

  "{month_names[date.month - 1]} {date.day}"
}

fn dates_text(days: [ModelDay], listed: [Int]) -> Text {
  var groups = List<List<Int>>()
  for index, at in listed {
    is_same_streak = index > 0 and days[listed[index - 1]..at].all(day => day.runs == days[at].runs)
    if not is_same_streak { groups.push([]) }
    groups[groups.size - 1].push(at)
  }

  var entries = List<Text>(), previous: Int? = none
  for group in groups {
    last = group[group.size - 1]
    closing = date_text(days, last, group[0])
    names_both_months = group.size > 2 and closing.contains(" ")
    opening = date_text(days, group[0], if names_both_months { none } else { previous })
    entries.push(match group.size {
      1 => opening
      2 => "{opening}, {closing}"
      else => "{opening} to {closing}"
    })

    previous = last
  }

  entries.join(", ")
}

// A clause that's just a list of dates. `position` counts the running days before it.
fn list_clause_text(days: [ModelDay], listed: [Int], position: Int) -> Text {
  if position == 0 { dates_text(days, listed) } else { "also {dates_text(days, listed)}" }
}

fn clause_text(days: [ModelDay], name: Str, matches: [Bool], first: Int, last: Int) -> Text {
  var text = "{name}", except = List<Int>(), also = List<Int>()
  if first > 0 { text.add(" from {date_text(days, first, none)}") }
  if last < days.size - 1 {
    text.add(
      if first > 0 {
        " to {date_text(days, last, first)}"
      } else {
        " until {date_text(days, last, none)}"
      }
    )
  }

  for at in first..=last {
    if matches[at] and not days[at].runs { except.push(at) }
    if days[at].runs and not matches[at] { also.push(at) }
  }

  if except.size > 0 { text.add(", except {dates_text(days, except)}") }
  if also.size > 0 { text.add(", also {dates_text(days, also)}") }
  text
}

// Every clause for one side of a pair. Its lists take a day of the other side as already right.
fn side_texts(days: [ModelDay], season: Str, word: Str) -> List<Text> {
  weekly_patterns(days).map(((name, matches)) => {
    expected = List.filled_by(days.size, at => {
      if days[at].seasons.has(season) == (word == "in") { matches[at] } else { days[at].runs }
    })

    clause_text(days, "{name} {word} {season}", expected, 0, days.size - 1)
  })
}

fn best_of(notes: [Text]) -> Text {
  notes.min_by(note => (note.size, note[..])) else panic("there's always a note")
}

fn best_pairs(days: [ModelDay]) -> List<Text> {
  season_names(days).map(season => {
    "{best_of(side_texts(days, season, "outside"))}; {best_of(side_texts(days, season, "in"))}"
  })
}

pub fn model_note(days: [ModelDay]) -> Text {
  running = List.filled_by(days.size, at => at).filter(at => days[at].runs)
  if running.is_empty() { return "never" }
  patterns = model_patterns(days)

  // best[i] is the best note for running[i..].
  var best = List.filled(running.size, Text())
  for i in reverse 0..running.size {
    var notes = List<Text>()
    for j in i..running.size {
      is_final = j == running.size - 1
      rest = if is_final { "" } else { "; {best[j + 1]}" }
      notes.push(list_clause_text(days, running[i..j + 1], i) + rest)
      for (name, matches) in patterns {
        var firsts = [running[i]].filter(at => matches[at])
        var lasts = [running[j]].filter(at => matches[at])
        if i == 0 { firsts.push(0) }
        if is_final { lasts.push(days.size - 1) }
        for first in firsts {
          for last in lasts {
            notes.push(clause_text(days, name, matches, first, last) + rest)
          }
        }
      }
    }

    best[i] = best_of(notes)
  }

  best_of(best_pairs(days) + [best[0]])
}

// A lower limit on a clause's size, as its span grows by a day at a time. It only counts the first
// mistake in each streak, and the first time that such a date's month is named.
type Floor { size: Int, is_streak_counted: Bool = false, month: Int = 0 }

fn Floor.add_day(edit self, days: [ModelDay], at: Int, is_match: Bool) {
  if at > 0 and days[at].runs != days[at - 1].runs { @is_streak_counted = false }
  if is_match == days[at].runs or @is_streak_counted { return }
  date = days[at].date
  @size += if date.day < 10 { ", 9".size } else { ", 10".size }
  if date.month != @month { @size += month_names[date.month - 1].size + 1 }
  @is_streak_counted = true
  @month = date.month
}

fn keep_better(edit best: Text, floor: Int, note: Str) {
  expect floor <= note.size
  if note.size < best.size or (note.size == best.size and note < best) { best = note }
}

// The same as model_note, and fast enough for a whole year. It still compares notes that it has
// written out, but skips those whose Floor is already longer than the best so far.
pub fn bounded_model_note(days: [ModelDay]) -> Text {
  running = List.filled_by(days.size, at => at).filter(at => days[at].runs)
  if running.is_empty() { return "never" }
  patterns = model_patterns(days)

  // rest[at] is what follows a clause that ends on that day.
  var rest = List.filled(days.size, Text()), best = ""
  for i, start in reverse running {
    best = list_clause_text(days, [start], i) + rest[start]
    var list = Floor { size: -", ".size }
    for last in start..days.size {
      list.add_day(days, last, false)
      floor = list.size + rest[last].size
      if not days[last].runs or floor > best.size { continue }
      listed = running.filter(at => start <= at <= last)
      keep_better(edit best, floor, list_clause_text(days, listed, i) + rest[last])
    }

    for (name, matches) in patterns {
      var firsts = [start].filter(at => matches[at])
      if i == 0 { firsts.push(0) }
      for first in firsts {
        var clause = Floor { size: name.size + if first > 0 { " from May 1".size } else { 0 } }
        for last in first..days.size {
          clause.add_day(days, last, matches[last])
          if clause.size > best.size { break }
          is_at_end = last == days.size - 1
          floor = clause.size + if is_at_end { 0 } else { " to 9".size + rest[last].size }
          if floor > best.size or not (is_at_end or (days[last].runs and matches[last])) {
            continue
          }

          keep_better(edit best, floor, clause_text(days, name, matches, first, last) + rest[last])
        }
      }
    }

    if i > 0 {
      for at in running[i - 1]..start { rest[at] = "; {best}" }
    }
  }

  best_of(best_pairs(days) + [best])
}
