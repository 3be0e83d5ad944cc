import ./helpers { dates, day, marks }
import ./pattern { all_patterns }
import ./reader

// Monday April 28 to Sunday May 11, with a holiday on May 8.
fn fortnight() -> Calendar {
  Calendar(dates("2025-04-28", "2025-05-11"), Set.of([day("2025-05-08")]))
}

fn fitted(digits: Str, name: Str, first: Size, last: Size) -> Text {
  fit(fortnight(), marks(digits), pattern.parse(name) else no_days, Span { first, last })
    .text(fortnight())
}

test fitted {
  "11111001111100", "weekdays", 0, 13 => "weekdays"
  "11111001111100", "weekdays", 0, 8  => "weekdays until May 6"
  "11111001111100", "weekdays", 1, 13 => "weekdays from April 29"
  "11111001111100", "weekdays", 4, 8  => "weekdays from May 2 to 6"
  "11111001111100", "workdays", 0, 13 => "workdays, also May 8"
  "11110000111110", "weekdays", 0, 13 => "weekdays, except May 2, 5, also May 10"
  "11100000011100", "weekdays", 0, 13 => "weekdays, except May 1 to 6"
  "11100110011100", "", 0, 13         => "April 28 to 30, May 3, 4, 7 to 9"
  "10111100000000", "", 0, 13         => "April 28, April 30 to May 3"
}

type Position = Int where 0 <= it < 14

test "a clause reads back as the running days in its span" (
  runs: [Bool; 14],
  choice: u16,
  a: Position,
  b: Position,
) {
  patterns = all_patterns(true)
  span = Span { first: min(a, b), last: max(a, b) }
  text = fit(fortnight(), runs, patterns[choice % patterns.size], span).text(fortnight())
  expect reader.expand(text, fortnight())
    == List.filled_by(14, at => runs[at] and span.first <= at <= span.last)
}
