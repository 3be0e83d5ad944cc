import ./helpers { dates, day, marks, season }
import ./pattern { Relation, Side, all_patterns }
import ./reader

// Monday April 28 to Sunday May 11, with a holiday on May 8, and works from May 1 to 4 and 9.
fn fortnight() -> Calendar {
  works = season("works", "2025-04-28", "00011110000100")
  Calendar(dates("2025-04-28", "2025-05-11"), Set.of([day("2025-05-08")]), [works])
}

fn fitted(digits: Str, name: Str, first: Size, last: Size) -> Text {
  weekly = pattern.parse(name) else panic("not a pattern")
  fit(fortnight(), marks(digits), weekly, Span { first, last }).text(fortnight())
}

test fitted {
  "11111001111100", "weekdays", 0, 13 => "weekdays"
  "11111001111100", "weekdays", 0, 8  => "weekdays until May 6"
  "11111001111100", "weekdays", 1, 13 => "weekdays from April 29"
  "11111001111100", "weekdays", 4, 8  => "weekdays from May 2 to 6"
  "11111001111100", "workdays", 0, 13 => "workdays, also May 8"
  "11110000111110", "weekdays", 0, 13 => "weekdays, except May 2, 5, also May 10"
  "11100000011100", "weekdays", 0, 13 => "weekdays, except May 1 to 6"
}

fn listed(digits: Str, is_first: Bool) -> Text {
  fit_dates(marks(digits), Span { first: 0, last: 13 }).text(fortnight(), is_first)
}

test listed {
  "11100110011100", true  => "April 28 to 30, May 3, 4, 7 to 9"
  "10111100000000", true  => "April 28, April 30 to May 3"
  "10111100000000", false => "also April 28, April 30 to May 3"
}

test "a clause with a season corrects the days on both sides of it" {
  school_days = Pattern { weekdays: 0b001_1111, side: Side { relation: :outside, season: 0 } }
  expect fit(fortnight(), marks("10101001110000"), school_days, Span { first: 0, last: 9 })
      .text(fortnight())
    == "weekdays outside works until May 7, except April 29, also May 2"
}

fn paired(digits: Str, name: Str, relation: Relation) -> Text {
  weekly = pattern.parse(name) else panic("not a pattern")
  fit_side(fortnight(), marks(digits), Pattern { ..weekly, side: Side { relation, season: 0 } })
    .text(fortnight())
}

test paired {
  "10101011110010", "weekdays", :outside => "weekdays outside works, except April 29, May 8, also May 10"
  "10101011110010", "weekends", :inside  => "weekends in works, except May 3, also May 2"
  "10000000111100", "weekdays", :outside => "weekdays outside works, except April 29 to May 5"
  "10010000111100", "weekdays", :outside => "weekdays outside works, except April 29, 30, May 5"
  "00000111111100", "Sundays", :inside   => "Sundays in works, also May 3, 9"
  "00001111111100", "Sundays", :inside   => "Sundays in works, also May 2 to 9"
}

type Position = Int where 0 <= it < 14

test "a clause reads back as the running days in its span" (
  runs: [Bool; 14],
  choice: u16,
  relation: Relation?,
  a: Position,
  b: Position,
) {
  patterns = all_patterns(true)
  span = Span { first: min(a, b), last: max(a, b) }
  side = relation.map(chosen => Side { relation: chosen, season: 0 })
  text = fit(fortnight(), runs, Pattern { ..patterns[choice % patterns.size], side }, span)
    .text(fortnight())
  expect reader.expand(text, fortnight())
    == List.filled_by(14, at => runs[at] and span.first <= at <= span.last)
}
