// Holiday files, and the headers that carry a list's holidays.
import random
import server/scenarios { CommandResult, run_command, write_file }
import ./timetables { DrawnTrains, Offsets, holiday_file, write_timetable }
import ./tool {
  FileNumber, christmas, daily_train, deal, easter, refusal, weekdays_note, with_tool,
  workdays_note,
}

const holidays_2026 = "2026-11-17\n2026-12-24 Christmas Eve\n2026-12-25\n2026-12-26\n"
const holidays_2027 = "2027-01-01 New Year\n2027-03-26\n2027-03-29\n"

fn with_two_years(scene: fn()) {
  with_tool(() => {
    write_file("2026", holidays_2026)
    write_file("2027", holidays_2027)
    scene()
  })
}

test "notes uses the holidays, and expand reads its output" with scenarios {
  with_tool(() => {
    notes = run_command("notes --holidays holidays trains second").stdout
    expect notes.ends_with("  9512 2025-05-05 2025-05-25 workdays, except May 9\n")
    expect run_command("expand --holidays holidays", input: notes)
      == run_command("days trains second")
  })
}

test "a timetable year's holidays can come in a file for each calendar year" with scenarios {
  with_tool(() => {
    write_file("2024", "2024-12-26\n")
    write_file("2025", "2025-01-01\n")
    input = "     1 2024-12-26 2025-01-02 workdays\n"
    expect run_command("expand --holidays 2024 --holidays 2025", input: input)
      == CommandResult { stdout: "     1 2024-12-26 2025-01-02 01001101\n" }
  })
}

test "a range in a holiday file is refused" with scenarios {
  with_tool(() => {
    write_file("holidays.txt", "2027-01-01 New Year\n2026-12-24 to 26\n")
    for (command, input) in [("expand", workdays_note), ("notes", daily_train)] {
      expect run_command("{command} --holidays holidays.txt", input: input) == refusal(
        1,
        `holidays.txt:2: "to" makes a range, and each holiday needs a line of its own`,
      )
    }
  })
}

test "notes prints one header for each period whose notes mention holidays" with scenarios {
  with_two_years(() => {
    input = """
      T   9520      1 2026-12-21 2027-01-03 11100001111000
      T    671      1 2027-03-22 2027-04-04 11110000111100
      T   9512      1 2026-12-21 2027-01-03 11111001111100
      T   9522      1 2026-12-21 2027-01-03 11100001111000
      T    800      1 2026-11-16 2026-11-22 1111111
      """
    notes = """
         671 2027-03-22 2027-04-04 workdays
         800 2026-11-16 2026-11-22 daily
        9512 2026-12-21 2027-01-03 weekdays
        9520 2026-12-21 2027-01-03 workdays
        9522 2026-12-21 2027-01-03 workdays

      """
    expect run_command("notes --holidays 2026 --holidays 2027", input: input)
      == CommandResult { stdout: christmas + easter + notes }
  })
}

test "headers go by first day and then by last, and list each holiday once and in order"
    with scenarios {
  with_two_years(() => {
    input = """
      T      1      1 2026-12-24 2027-01-01 111000001
      T      2      1 2026-12-21 2027-01-04 111000011110001
      T      3      1 2026-12-21 2027-01-03 11100001111000
      """
    stdout =
      run_command("notes --holidays 2027 --holidays 2026 --holidays 2027", input: input).stdout
    listed = "holidays: 2026-12-24, 2026-12-25, 2026-12-26, 2027-01-01"
    expect stdout.starts_with("""
           = 2026-12-21 2027-01-03 {listed}
           = 2026-12-21 2027-01-04 {listed}
           = 2026-12-24 2027-01-01 {listed}
           1
      """)
  })
}

test "a header counts wherever it stands, and may be repeated" with scenarios {
  with_tool(() => {
    write_file("a", workdays_note + "   671 2027-03-22 2027-04-04 weekends and holidays\n")
    write_file("b", "{easter}{christmas}{christmas}# the end")
    for files in ["a b", "b a"] {
      expect run_command("expand {files}") == CommandResult {
        stdout: "  9520 2026-12-21 2027-01-03 11100001111000\n   671 2027-03-22 2027-04-04 00001111000011\n",
      }
    }
  })
}

test "a header is only for the notes that have exactly its period" with scenarios {
  with_two_years(() => {
    expect run_command("expand", input: christmas + "  9520 2026-12-21 2026-12-27 workdays\n")
      == refusal(
        1,
        `standard input:2: "workdays" needs --holidays, with the holidays from 2026-12-21 to 2026-12-27`,
      )

    input = christmas
      + workdays_note
      + "  9520 2026-12-21 2027-01-03 weekdays\n   671 2027-03-22 2027-04-04 workdays\n"
    stdout = """
        9520 2026-12-21 2027-01-03 11100001111000
        9520 2026-12-21 2027-01-03 11111001111100
         671 2027-03-22 2027-04-04 11110000111100

      """
    expect run_command("expand --holidays 2026 --holidays 2027", input: input)
      == CommandResult { stdout }
  })
}

test "expand refuses a list for Christmas if it's given only next year's holidays" with scenarios {
  with_two_years(() => {
    input = "T   9520      1 2026-12-21 2027-01-03 11100001111000\n"
    notes = run_command("notes --holidays 2026 --holidays 2027", input: input).stdout
    expect run_command("expand --holidays 2027", input: notes)
      == refusal(1, "standard input:1: 2026-12-24 is a holiday on this line, but not in --holidays")
  })
}

test "--holidays has to agree with a header, even one that no note needs" with scenarios {
  with_two_years(() => {
    write_file("empty", "")
    write_file("more", "2027-01-02\n2026-12-31\n")
    for note in [workdays_note, weekdays_note, ""] {
      write_file("list", christmas + note)
      for name in ["2027", "empty"] {
        expect run_command("expand --holidays {name} list")
          == refusal(1, "list:1: 2026-12-24 is a holiday on this line, but not in --holidays")
      }

      expect run_command("expand --holidays 2026 --holidays more list")
        == refusal(1, "list:1: 2026-12-31 is a holiday in --holidays, but not on this line")
    }
  })
}

test "two headers for one period have to agree, even if no note needs them" with scenarios {
  with_tool(() => {
    shorter = christmas.replace(" 2026-12-26,", "")
    expect run_command("expand", input: christmas + workdays_note + shorter + weekdays_note)
      == refusal(
        1,
        "standard input:3: 2026-12-26 is a holiday at standard input:1, but not on this line",
      )

    write_file("a", easter + shorter)
    write_file("b", christmas)
    expect run_command("expand a b")
      == refusal(1, "b:1: 2026-12-26 is a holiday on this line, but not at a:2")
  })
}

test "a damaged header is refused, even if no note needs it" with scenarios {
  with_tool(() => {
    expect run_command("expand", input: christmas.replace("01-01", "01-04") + weekdays_note)
      == refusal(1, "standard input:1: 2027-01-04 isn't a day from 2026-12-21 to 2027-01-03")
  })
}

test "a list of notes expands to its records' days, or is refused for having other holidays" (
  drawn: DrawnTrains,
  days_off: Offsets,
  others: Offsets,
) with scenarios {
  with_tool(() => {
    write_timetable(drawn, days_off)
    days = CommandResult { stdout: run_command("days timetable").stdout }
    notes = run_command("notes --holidays days_off timetable").stdout
    expect days.stdout.lines().size == drawn.size + 2
    expect run_command("expand", input: notes) == days
    expect run_command("expand --holidays days_off", input: notes) == days

    write_file("others", holiday_file(others))
    for options in ["--holidays others", "--holidays days_off --holidays others"] {
      outcome = run_command("expand {options}", input: notes)
      expect outcome == days or (outcome.exit_code == 1 and outcome.stdout == "")
    }
  })
}

test "the order of a list's files and lines changes neither a note's days nor a refusal" (
  drawn: DrawnTrains,
  days_off: Offsets,
  places: [FileNumber; 12],
  seed: u16,
) with scenarios {
  with_tool(() => {
    write_timetable(drawn, days_off)
    days = run_command("days timetable").stdout
    notes = run_command("notes --holidays days_off timetable").stdout
    var lines = notes.lines().map(line => "{line}"), rng = random.new(seed)
    rng.shuffle(edit lines)
    var files = deal("list", lines, places)
    rng.shuffle(edit files)
    expect run_command("expand {files.join(" ")}").stdout.lines().sorted() == days.lines()

    lines += (easter + easter.replace("03-29", "03-28")).lines().map(line => "{line}")
    rng.shuffle(edit lines)
    outcome = run_command("expand {deal("list", lines, places).join(" ")}")
    expect outcome.exit_code == 1 and outcome.stdout == ""
    expect outcome.stderr.contains("2027-03-28 is a holiday")
  })
}
