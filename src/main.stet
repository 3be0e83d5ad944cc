// The command line and its three commands. No other module prints anything.
import cli
import io
import system
import ./amendments { Train, TrainError }
import ./headers { Disagreement }
import ./holidays
import ./input { EmptyFile, InputError }
import ./lines
import ./listing
import ./output
import ./reader
import ./records
import ./season_lines
import ./seasons { UnknownSeason }

// Applies amendments to train records, and describes each train's running days in a short note.
type Command =
  | notes(NotesOptions)    // print each train's note, after its amendments
  | days(RecordFiles)      // print each train's day string, after its amendments
  | expand(ExpandOptions)  // turn a list of notes back into day strings

data RecordFiles {
  // train records and amendments, in any order (default: standard input)
  files: List<cli.FileOrDash>,
}

data NotesOptions {
  holidays: List<cli.File>,  // holidays that notes may refer to, one YYYY-MM-DD on each line
  seasons: List<cli.File>,   // seasons that notes may name, as in "works: 2027-03-01 to 2027-03-07"
  // train records and amendments, in any order (default: standard input)
  files: List<cli.FileOrDash>,
}

data ExpandOptions {
  holidays: List<cli.File>,     // holidays for notes whose period has no "=" line
  seasons: List<cli.File>,      // seasons for notes whose period has no "=" line with that name
  files: List<cli.FileOrDash>,  // lists of notes (default: standard input)
}

Command is cli.Cli

NotesOptions is cli.Cli {
  holidays as "--holidays FILE", seasons as "--seasons FILE", files as "FILE"
}

ExpandOptions is cli.Cli {
  holidays as "--holidays FILE", seasons as "--seasons FILE", files as "FILE"
}

RecordFiles is cli.Cli { files as "FILE" }

fn expand_notes(options: ExpandOptions) -> List<Train> {
  claim if succeeds { reader.expand never failed }

  // No note is read with a calendar that ignores the headers.
  claim before reader.expand(_, year) { last headers.Settled.calendar returned year }

  supplied = input.read_supplied(options.holidays, options.seasons)
  list = input.read_list(options.files)
  settled = headers.settle(list.headers, supplied)
  var trains = List<Train>()
  for line in list.note_lines {
    {
      listed = listing.parse_listed_note(line.item)
      runs = reader.expand(listed.note, settled.calendar(listed.period, reader.topics(listed.note)))
      trains.push(Train { number: listed.train, period: listed.period, runs })
    } catch e {
      fail InputError { place: line.place, message: e.message }
    }
  }

  trains
}

// Returns the whole output, so that nothing is printed if any of the input is refused.
fn run(command: Command) -> Text {
  claim never uses Stdout

  // No line that's refused is passed over.
  claim if succeeds {
    lines.check_line_ending never failed
      and records.parse_record never failed
      and holidays.parse_holiday never failed
      and season_lines.parse_season never failed
      and input.read_seasons never failed
      and listing.parse_listed_note never failed
      and headers.parse_header never failed
      and headers.settle never failed
      and expand_notes never failed
      and amendments.apply never failed
  }

  // Nor is a file that can't be opened, or read to its end.
  claim if succeeds {
    io.reader_or_stdin never failed and io.Reader.read_until never failed
  }

  match command {
    :notes(options) => {
      trains = input.read_trains(options.files)
      output.list_notes(trains, input.read_supplied(options.holidays, options.seasons))
    }
    :days(options) => output.list_days(input.read_trains(options.files))
    :expand(options) => output.list_days(expand_notes(options))
  }
}

fn report(exit_code: u8, message: Str) -> u8 {
  io.report(exit_code, "daynotes: {system.unquoted_line(message)}")
}

// Returns the exit code.
fn print(text: Str) -> u8 {
  io.with_stdout(add => add(text)) catch e { return report(3, "the output is incomplete: {e}") }

  0
}

fn main() -> u8 {
  // Only the help is printed without a run that succeeded.
  claim before io.with_stdout(_) {
    run returned _ or (run never called and any cli.read failed stop { stop.reason == :help })
  }

  claim never uses Stdout except [io.with_stdout, cli.read, cli.report]  // cli is able to print.
  claim if io.with_stdout failed _ { result == 3 }
  claim if run failed _ { result != 0 }

  // If cli printed the help itself, a full disk would end the program with 101.
  command = cli.read<Command>("daynotes", prints_help: false) catch e {
    if e.reason != :help { return cli.report(e) }
    return print(e.help.map(line => "{line}\n").join(""))
  }

  text = run(command) catch e {
    return match e {
      InputError(bad) => report(1, "{bad}")
      EmptyFile(empty) => report(1, "{empty}")
      UnknownSeason(unknown) => report(1, "{unknown}")
      Disagreement(conflict) => report(1, "{conflict}")
      TrainError(conflict) => report(1, "{conflict}")
      io.Error(unreadable) => report(2, unreadable.unquoted())
    }
  }

  print(text)
}
