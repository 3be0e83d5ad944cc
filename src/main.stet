// The command line. This is the only module that reads or prints anything.
import cli
import io
import system
import time { Date, DayNumber }
import ./amendments { Train, TrainError }
import ./headers { Disagreement, Header, Supplied }
import ./holidays { parse_holiday }
import ./lines { BadLine }
import ./listing
import ./output
import ./reader
import ./records { Record }
import ./season_lines
import ./seasons { SeasonLine, Seasons }

// Applies amendments to train records, and describes each train's running days in a short note.
type Command =
  | notes(NotesOptions)    // print each train's note, after its amendments
  | days(RecordFiles)      // print each train's day string, after its amendments
  | expand(ExpandOptions)  // turn a list of notes back into day strings

data RecordFiles {
  // train records and amendments, in any order (default: standard input)
  files: List<cli.FileOrDash>,
}

data NotesOptions {
  holidays: List<cli.File>,  // holidays that notes may refer to, one YYYY-MM-DD on each line
  seasons: List<cli.File>,   // seasons that notes may name, as in "works: 2027-03-01 to 2027-03-07"
  // train records and amendments, in any order (default: standard input)
  files: List<cli.FileOrDash>,
}

data ExpandOptions {
  holidays: List<cli.File>,     // holidays for notes whose period has no "=" line
  seasons: List<cli.File>,      // seasons for notes whose period has no "=" line with that name
  files: List<cli.FileOrDash>,  // lists of notes (default: standard input)
}

Command is cli.Cli

NotesOptions is cli.Cli {
  holidays as "--holidays FILE", seasons as "--seasons FILE", files as "FILE"
}

ExpandOptions is cli.Cli {
  holidays as "--holidays FILE", seasons as "--seasons FILE", files as "FILE"
}

RecordFiles is cli.Cli { files as "FILE" }

data Place { source: Text, line_number: Int }

Place is Shown {
  fn text(self) -> Text { "{@source}:{@line_number}" }
}

// A BadLine, with the place where it was found.
data InputError { place: Place, message: Text }

// A file of records that has no bytes at all, as a failed transfer leaves it.
data EmptyFile { source: Text }

// Only the last line of a file can be without its ending.
data Line { bytes: [u8], has_ending: Bool, place: read Place }

const byte_order_mark = "\u{feff}"

// Passes on each line that isn't blank or a comment. `each_line` wouldn't say whether it was ended.
fn read_file(path: Path?, may_be_empty: Bool, handle: fn(Line) fails BadLine) {
  source = if path is some(named) { "{named}" } else { "standard input" }
  var input = io.reader_or_stdin(path), place = Place { source, line_number: 0 }
  loop {
    start = input.position()
    raw = input.read_until('\n') else break
    has_ending = input.position() > start + raw.size
    var bytes = raw[..]
    if start == 0 { bytes = bytes.strip_prefix(byte_order_mark) else bytes }
    if has_ending { bytes = bytes.strip_suffix("\r") else bytes }
    place.line_number += 1
    {
      lines.check_line_ending(bytes)
      if not lines.is_blank_or_comment(bytes) { handle(Line { bytes, has_ending, place }) }
    } catch e {
      fail InputError { place, message: e.message }
    }
  }

  if place.line_number == 0 and not may_be_empty { fail EmptyFile { source } }
}

fn read_files(files: [cli.FileOrDash], may_be_empty: Bool, handle: fn(Line) fails BadLine) {
  if files.is_empty() { read_file(none, may_be_empty, handle) }
  first_dash = files.find_where(file => file.path() is none)
  for at, file in files {
    is_used_up = file.path() is none and first_dash != at  // The first "-" read standard input.
    read_file(file.path(), may_be_empty or is_used_up, handle)
  }
}

fn read_trains(files: [cli.FileOrDash]) -> List<Train> {
  var input = List<Record>()
  read_files(files, may_be_empty: false, line => input.push(records.parse_record(line.bytes)))
  amendments.apply(input)
}

fn read_holidays(files: [cli.File]) -> Set<DayNumber> {
  var holidays = Set<DayNumber>()
  for file in files {
    read_file(file.path(), may_be_empty: true, line => { holidays.add(parse_holiday(line.bytes)) })
  }

  holidays
}

fn read_seasons(files: [cli.File]) -> Seasons {
  claim if succeeds { seasons.combine never failed }

  var lines = List<SeasonLine>(), places = List<Place>()
  for file in files {
    read_file(file.path(), may_be_empty: true, line => {
      lines.push(season_lines.parse_season(line.bytes))
      places.push(line.place)
    })
  }

  seasons.combine(lines) catch unknown {
    name = lines[unknown.at].name
    message = "no line gives \"{name}\" any days, so none can be taken out"
    fail InputError { place: places[unknown.at], message }
  }
}

fn read_supplied(holidays: [cli.File], seasons: [cli.File]) -> Supplied {
  Supplied {
    holidays: if holidays.is_empty() { none } else { some(read_holidays(holidays)) },
    seasons: read_seasons(seasons),
  }
}

fn explain(conflict: Disagreement, all_headers: [Header], places: [Place]) -> InputError {
  date = Date.from_day_number(conflict.day)
  header = all_headers[conflict.at]
  (kind, option) = match header.topic {
    :holidays => ("a holiday", "--holidays")
    :season(name) => ("a day of \"{name}\"", "--seasons")
  }

  other = if conflict.other is some(at) { "at {places[at]}" } else { "in {option}" }
  message = if header.days.has(conflict.day) {
    "{date} is {kind} on this line, but not {other}"
  } else {
    "{date} is {kind} {other}, but not on this line"
  }

  InputError { place: places[conflict.at], message }
}

fn expand_notes(input: ExpandOptions) -> List<Train> {
  claim if succeeds { reader.expand never failed }

  // No note is read with a calendar that ignores the headers.
  claim before reader.expand(_, year) { last headers.Settled.calendar returned year }

  supplied = read_supplied(input.holidays, input.seasons)

  // A header may come after its notes, so none of them is expanded until every file has been read.
  var all_headers = List<Header>(), header_places = List<Place>(), notes = List<(List<u8>, Place)>()
  read_files(input.files, may_be_empty: true, line => {
    // What's left of a note that's cut off may be another note.
    if not line.has_ending {
      fail BadLine { message: "the line ending is missing, so the list may have been cut off" }
    }

    if headers.is_header(line.bytes) {
      all_headers.push(headers.parse_header(line.bytes))
      header_places.push(line.place)
    } else {
      notes.push((line.bytes, line.place))
    }
  })

  settled = headers.settle(all_headers, supplied) catch conflict {
    fail explain(conflict, all_headers, header_places)
  }

  var trains = List<Train>()
  for (line, place) in notes {
    {
      listed = listing.parse_listed_note(line)
      runs = reader.expand(listed.note, settled.calendar(listed.period, reader.topics(listed.note)))
      trains.push(Train { number: listed.train, period: listed.period, runs })
    } catch e {
      fail InputError { place, message: e.message }
    }
  }

  trains
}

// Returns the whole output, so that nothing is printed if any of the input is refused.
fn run(command: Command) -> Text {
  claim never uses Stdout

  // No line that's refused is passed over.
  claim if succeeds {
    lines.check_line_ending never failed
      and records.parse_record never failed
      and parse_holiday never failed
      and season_lines.parse_season never failed
      and read_seasons never failed
      and listing.parse_listed_note never failed
      and headers.parse_header never failed
      and headers.settle never failed
      and expand_notes never failed
      and amendments.apply never failed
  }

  // Nor is a file that can't be opened, or read to its end.
  claim if succeeds {
    io.reader_or_stdin never failed and io.Reader.read_until never failed
  }

  match command {
    :notes(input) =>
      output.list_notes(read_trains(input.files), read_supplied(input.holidays, input.seasons))
    :days(input) => output.list_days(read_trains(input.files))
    :expand(input) => output.list_days(expand_notes(input))
  }
}

fn report(exit_code: u8, message: Str) -> u8 {
  io.report(exit_code, "daynotes: {system.unquoted_line(message)}")
}

// Returns the exit code.
fn print(text: Str) -> u8 {
  io.with_stdout(add => add(text)) catch e { return report(3, "the output is incomplete: {e}") }

  0
}

fn main() -> u8 {
  // Only the help is printed without a run that succeeded.
  claim before io.with_stdout(_) {
    run returned _ or (run never called and any cli.read failed stop { stop.reason == :help })
  }

  claim never uses Stdout except [io.with_stdout, cli.read, cli.report]  // cli is able to print.
  claim if io.with_stdout failed _ { result == 3 }
  claim if run failed _ { result != 0 }

  // If cli printed the help itself, a full disk would end the program with 101.
  command = cli.read<Command>("daynotes", prints_help: false) catch e {
    if e.reason != :help { return cli.report(e) }
    return print(e.help.map(line => "{line}\n").join(""))
  }

  text = run(command) catch e {
    return match e {
      InputError(bad) => report(1, "{bad.place}: {bad.message}")
      EmptyFile(empty) => report(1, "{empty.source} is empty, so its records may have been lost")
      TrainError(conflict) => report(1, "{conflict}")
      io.Error(unreadable) => report(2, unreadable.unquoted())
    }
  }

  print(text)
}
