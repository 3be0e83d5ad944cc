// A list that's cut off never gives a train wrong days.
import server/scenarios { CommandResult, run_command, write_file }
import ./timetables {
  DrawnTrains, Offsets, Stretch, seasonal_notes, write_seasonal_timetable, write_timetable,
}
import ./tool { refusal, weekdays_note, with_tool }

const cut_off = "the line ending is missing, so the list may have been cut off"

test "a note that's cut off from June 10 to June 1 is refused" with scenarios {
  with_tool(() => {
    write_file("cut", "  9512 2027-06-01 2027-06-14 daily until June 1")
    write_file("whole", "   671 2027-06-01 2027-06-14 daily\n")
    expect run_command("expand cut whole") == refusal(1, "cut:1: {cut_off}")
  })
}

test "a list may end with a blank or a comment that has no line ending" with scenarios {
  with_tool(() => {
    for last in [" \t", "\r", "# the end"] {
      expect run_command("expand", input: "\u{feff}{weekdays_note}{last}")
        == CommandResult { stdout: "  9512 2026-12-21 2027-01-03 11111001111100\n" }
      expect run_command("expand", input: "\u{feff}{last}") == CommandResult {}
    }

    expect run_command("expand", input: "\u{feff}{weekdays_note.trim_end()}")
      == refusal(1, "standard input:1: {cut_off}")
  })
}

test "files of records and of holidays may end without a line ending" with scenarios {
  with_tool(() => {
    write_file("unended", "2025-05-08")
    header = "     = 2025-05-05 2025-05-11 holidays: 2025-05-08\n"
    note = "     1 2025-05-05 2025-05-11 workdays\n"
    expect run_command(
      "notes --holidays unended",
      input: "T      1      1 2025-05-05 2025-05-11 1110100",
    ) == CommandResult { stdout: header + note }
    expect run_command("expand --holidays unended", input: note)
      == CommandResult { stdout: "     1 2025-05-05 2025-05-11 1110100\n" }
  })
}

test "a list that's cut off at any byte gives just its whole lines' days, or is refused" (
  drawn: DrawnTrains,
  days_off: Offsets,
  is_from_windows: Bool,
  is_piped: Bool,
) with scenarios {
  with_tool(() => {
    write_timetable(drawn, days_off)
    days = run_command("days timetable").stdout.lines().map(line => "{line}\n")
    var notes = run_command("notes --holidays days_off timetable").stdout
    if is_from_windows { notes = notes.replace("\n", "\r\n") }

    for size in 0..=notes.size {
      write_file("list", notes[..size])
      outcome = run_command(if is_piped { "expand" } else { "expand list" }, input: notes[..size])
      lines = notes[..size].split_text("\n")
      if lines[lines.size - 1].is_blank() {
        whole_notes = lines.count(line => not line.is_blank() and not line.contains("="))
        expect outcome == CommandResult { stdout: days[..whole_notes].join("") }
      } else {
        source = if is_piped { "standard input" } else { "list" }
        expect outcome == refusal(1, "{source}:{lines.size}: {cut_off}")
      }
    }
  })
}

test "a list with seasons that's cut off at any byte gives no train wrong days" with scenarios {
  with_tool(() => {
    write_seasonal_timetable([], [2], [[], [Stretch { first: 13, size: 3 }]])
    days = run_command("days timetable seasonal").stdout
    notes = seasonal_notes().stdout
    expect notes.contains(" in holidays off\n") and notes.contains(" outside a to b\n")
    for size in 0..=notes.size {
      outcome = run_command("expand", input: notes[..size])
      last_line = notes[..size].cut_last('\n').1 else notes[..size]
      expect outcome.exit_code == if last_line.is_blank() { 0 } else { 1 }
      expect days.starts_with(outcome.stdout)
    }
  })
}
