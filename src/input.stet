// Reads the files that a command names, a line at a time. No other module reads anything.
import cli
import io
import time { DayNumber }
import ./amendments { Train }
import ./headers { Header, Supplied }
import ./holidays { parse_holiday }
import ./lines { BadLine, Located, Place }
import ./records { Record }
import ./season_lines
import ./seasons { SeasonLine, Seasons }

// A BadLine, with the place where it was found.
pub data InputError { place: Place, message: Text }

pub InputError is Shown {
  fn text(self) -> Text { "{@place}: {@message}" }
}

// A file of records that has no bytes at all, as a failed transfer leaves it.
pub data EmptyFile { source: Text }

pub EmptyFile is Shown {
  fn text(self) -> Text { "{@source} is empty, so its records may have been lost" }
}

// Only the last line of a file can be without its ending.
data Line { bytes: [u8], has_ending: Bool, place: read Place }

const byte_order_mark = "\u{feff}"

// A path is none for standard input, which is also what's read if no file is named.
fn paths_of(files: [cli.FileOrDash]) -> List<Path?> {
  if files.is_empty() { [none] } else { files.map(file => file.path()) }
}

fn source_name(path: Path?) -> Text {
  if path is some(named) { "{named}" } else { "standard input" }
}

// Passes on each line that isn't blank or a comment. `each_line` wouldn't say whether it was ended.
// Returns the number of lines, including those that were skipped.
fn read_file(path: Path?, handle: fn(Line) fails BadLine) -> Int {
  var input = io.reader_or_stdin(path), place = Place { source: source_name(path), line_number: 0 }
  loop {
    start = input.position()
    raw = input.read_until('\n') else break
    has_ending = input.position() > start + raw.size
    var bytes = raw[..]
    if start == 0 { bytes = bytes.strip_prefix(byte_order_mark) else bytes }
    if has_ending { bytes = bytes.strip_suffix("\r") else bytes }
    place.line_number += 1
    {
      lines.check_line_ending(bytes)
      if not lines.is_blank_or_comment(bytes) { handle(Line { bytes, has_ending, place }) }
    } catch e {
      fail InputError { place, message: e.message }
    }
  }

  place.line_number
}

pub fn read_trains(files: [cli.FileOrDash]) -> List<Train> {
  var all_records = List<Record>(), has_read_standard_input = false
  for path in paths_of(files) {
    line_count = read_file(path, line => all_records.push(records.parse_record(line.bytes)))
    if path is none {
      if has_read_standard_input { continue }  // The first "-" may have taken all of it.
      has_read_standard_input = true
    }

    if line_count == 0 { fail EmptyFile { source: source_name(path) } }
  }

  amendments.apply(all_records)
}

fn read_holidays(files: [cli.File]) -> Set<DayNumber> {
  var holidays = Set<DayNumber>()
  for file in files {
    _ = read_file(file.path(), line => { holidays.add(parse_holiday(line.bytes)) })
  }

  holidays
}

pub fn read_seasons(files: [cli.File]) -> Seasons {
  claim if succeeds { seasons.combine never failed }

  var all_lines = List<Located<SeasonLine>>()
  for file in files {
    _ = read_file(file.path(), line => {
      all_lines.push(Located { item: season_lines.parse_season(line.bytes), place: line.place })
    })
  }

  seasons.combine(all_lines)
}

pub fn read_supplied(holidays: [cli.File], seasons: [cli.File]) -> Supplied {
  Supplied {
    holidays: if holidays.is_empty() { none } else { some(read_holidays(holidays)) },
    seasons: read_seasons(seasons),
  }
}

// A header may come after its notes, so their lines are kept until every file has been read.
pub data NoteList { headers: List<Located<Header>> = [], note_lines: List<Located<List<u8>>> = [] }

pub fn read_list(files: [cli.FileOrDash]) -> NoteList {
  var list = NoteList {}
  for path in paths_of(files) {
    _ = read_file(path, line => {
      // What's left of a note that's cut off may be another note.
      if not line.has_ending {
        fail BadLine { message: "the line ending is missing, so the list may have been cut off" }
      }

      if headers.is_header(line.bytes) {
        list.headers.push(Located { item: headers.parse_header(line.bytes), place: line.place })
      } else {
        list.note_lines.push(Located { item: line.bytes, place: line.place })
      }
    })
  }

  list
}
