// Writes timetables, holidays and seasons from a test's generated values.
import random
import time { Date }
import server/scenarios { CommandResult, run_command, write_file }
import ../helpers { day }
import ./tool { FileNumber, deal }

// Days are counted from Monday 2026-12-21. There are few of them, so that periods often overlap or
// are the same, and holidays fall on their ends.
type Offset = Int where 0 <= it < 16
pub type Offsets = List<Offset> where it.size <= 5
type Week = u8 where it < 128

const drawn_periods: [(Int, Int); 4] = [(0, 13), (0, 15), (3, 13), (4, 10)]

type PeriodChoice = Int where 0 <= it < 4
pub data DrawnTrain { period: PeriodChoice, week: Week, on_holidays: Bool?, exception: Offset? }
pub type DrawnTrains = List<DrawnTrain> where it.size <= 4

pub fn date_at(offset: Int) -> Date { Date.from_day_number(day("2026-12-21") + offset) }

pub fn holiday_file(offsets: [Offset]) -> Text {
  offsets.map(offset => "{date_at(offset)}\n").join("")
}

// Beside the drawn trains, one runs on workdays. Another runs until June 10, which can be cut to 1.
pub fn write_timetable(drawn: [DrawnTrain], days_off: [Offset]) {
  workdays = DrawnTrain { period: 0, week: 0b001_1111, on_holidays: false, exception: none }
  var input = "T 999999      1 2027-06-01 2027-06-14 11111111110000\n"
  for number, train in [workdays] + drawn {
    (first, last) = drawn_periods[train.period]
    input.add("T {number.zero_pad(6)}      1 {date_at(first)} {date_at(last)} ")
    for at in first..=last {
      var is_running = (train.week >> (at % 7)) % 2 == 1
      if days_off.has(at) and train.on_holidays is some(runs) { is_running = runs }
      input.add(if is_running != (train.exception == at) { "1" } else { "0" })
    }

    input.add("\n")
  }

  write_file("timetable", input)
  write_file("days_off", holiday_file(days_off))
}

type StretchSize = Int where 1 <= it <= 4
pub data Stretch { first: Offset, size: StretchSize }
pub type Stretches = List<Stretch> where it.size <= 4

pub fn Stretch.has(self, offset: Int) -> Bool { @first <= offset < @first + @size }

pub fn Stretch.range_text(self) -> Text { "{date_at(@first)} to {date_at(@first + @size - 1)}" }

// Each season has these days too, so that notes usually name it.
pub const drawn_seasons: [(Str, [Int; 4]); 2] = [
  ("holidays off", [1, 4, 8, 12]),
  ("a to b", [0, 3, 9, 11]),
]

pub fn season_offsets(number: Int, stretches: [Stretch]) -> List<Int> {
  copy drawn_seasons[number].1[..]
    + stretches.flat_map(stretch => List.filled_by(stretch.size, at => stretch.first + at))
}

pub fn season_file(drawn: [Stretches; 2]) -> Text {
  var file = ""
  for number, stretches in drawn {
    entries = drawn_seasons[number].1.map(offset => "{date_at(offset)}")
      + stretches.map(stretch => stretch.range_text())
    file.add("{drawn_seasons[number].0}: {entries.join(", ")}\n")
  }

  file
}

// Adds trains that run in each season, outside it, and differently on its two sides.
pub fn write_seasonal_timetable(drawn: [DrawnTrain], days_off: [Offset], seasons: [Stretches; 2]) {
  write_timetable(drawn, days_off)
  var input = ""
  for number, stretches in seasons {
    offsets = season_offsets(number, stretches)
    for kind, (outside, inside) in [(0, 127), (127, 0), (31, 96)] {
      input.add("T    1{number}{kind}      1 {date_at(0)} {date_at(15)} ")
      for at in 0..=15 {
        week = if offsets.has(at) { inside } else { outside }
        input.add("{(week >> (at % 7)) % 2}")
      }

      input.add("\n")
    }
  }

  write_file("seasonal", input)
  write_file("seasons", season_file(seasons))
}

// Runs `notes` on the files that `write_seasonal_timetable` wrote.
pub fn seasonal_notes(season_options: Str = "--seasons seasons") -> CommandResult {
  run_command("notes --holidays days_off {season_options} timetable seasonal")
}

// Shuffles the lines among three season files, and returns the options that name those.
pub fn deal_seasons(take lines: List<Text>, edit rng: random.Rng) -> Text {
  rng.shuffle(edit lines)
  places = List.filled_by(lines.size, _ => FileNumber(rng.below(3)))
  deal("split", lines, places).map(name => "--seasons {name}").join(" ")
}

pub fn without_headers(list: Str) -> Text {
  list.lines().filter(line => not line.contains("=")).join("\n") + "\n"
}
