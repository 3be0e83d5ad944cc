import ./helpers { dates }

test "a listed note is refused if any byte before the note is damaged" {
  var line = copy "  9512 2025-05-05 2025-05-11 weekdays".bytes
  expect parse_listed_note(line)
    == ListedNote { train: 9512, period: dates("2025-05-05", "2025-05-11"), note: "weekdays" }
  line[each(0..29)] = 'x'
  expect parse_listed_note(line) fails BadLine { .. }
}

test "a listed note has to be UTF-8" {
  line = concat(["  9512 2025-05-05 2025-05-11 weekdays", [0xff]])
  expect parse_listed_note(line) fails BadLine { message: "the note isn't UTF-8" }
}
