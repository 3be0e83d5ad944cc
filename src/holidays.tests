import ./helpers { day }

test "a holiday's date is a whole word" {
  expect parse_holiday("  2025-05-08 Victory Day") == day("2025-05-08")
  expect parse_holiday(each("2025-05-081", "2025-05-08,2025-05-09", "2025-5-8")) fails BadLine {
    ..,
  }
}

test "a second date on a holiday's line isn't taken for its name" {
  line = each(
    "2024-12-24 - 2024-12-26 Christmas",
    "2025-05-01 2025-05-08",
    "2024-12-26 St Stephen's Day2025-01-01 New Year's Day",
  )
  expect parse_holiday(line) fails BadLine { .. }
}

table Piece | text: Str {
  space     | " "
  tab       | "\t"
  dash      | "-"
  name      | "Den vítězství"
  year      | "1945"
  date      | "2025-12-24"
}

test "a holiday's line is read just when no date on it would be lost" (pieces: List<Piece>) {
  line = "2025-05-08 " + pieces.map(piece => piece.text).join("")
  if pieces.has(:date) {
    expect parse_holiday(line) fails BadLine { .. }
  } else {
    expect parse_holiday(line) == day("2025-05-08")
  }
}

test "a holiday isn't read if it's a range, however the end is written, but a name may have to" {
  indent = each("", " ")
  gap = each(" ", "  ", "\t")
  end = each("26", "26.12.", "December 26", "12-26 Christmas", "2026-12-24", "2026-12-26", "")
  start = "{indent}2026-12-24{gap}"
  expect parse_holiday("{start}to{gap}{end}".trim_end()) fails BadLine { message }
    and message.ends_with("each holiday needs a line of its own")

  for name in ["today", "Otto", "next to", "Toleration Day", "- to"] {
    expect parse_holiday("{start}{name}{gap}26") == day("2026-12-24")
  }
}
