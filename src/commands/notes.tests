// How `notes` writes a note and `expand` reads one, apart from holidays and seasons.
import server/scenarios { CommandResult, run_command, write_file }
import ./tool { amended_days, refusal, refusal_as_empty, with_tool }

test "notes describes each train after its amendments" with scenarios {
  with_tool(() => {
    expect run_command("notes third trains second") == CommandResult {
      stdout: "    77 2025-05-05 2025-05-25 weekends\n  9512 2025-05-05 2025-05-25 weekdays, except May 9\n",
    }

    expect run_command("notes", input: "\n") == CommandResult {}
    expect run_command("notes") == refusal_as_empty("standard input")
    expect run_command("notes second")
      == refusal(1, "train 9512: 2025-05-08 is amended, but no train record covers it")
  })
}

test "trains share a note only if their periods are the same too" with scenarios {
  with_tool(() => {
    input = """
      T      1      1 2025-05-05 2025-05-11 1111100
      T      2      1 2025-05-06 2025-05-12 1111100
      T      3      1 2025-05-05 2025-05-11 1111100
      """
    expect run_command("notes", input: input).stdout.lines().map(line => line[29..])
      == ["weekdays", "Tue-Sat", "weekdays"]
  })
}

test "a note gives the year of just the dates that occur twice" with scenarios {
  with_tool(() => {
    input = "T  17904      1 2029-12-09 2030-12-14 01000000000000011{"0".repeat(347)}1010100\n"
    note = "December 10 2029, December 24, 25; Tue/Thu/Sun from December 8"
    expect run_command("notes", input: input)
      == CommandResult { stdout: " 17904 2029-12-09 2030-12-14 {note}\n" }
  })
}

test "a list of dates begins with also, unless it's the note's first clause" with scenarios {
  with_tool(() => {
    input = """
      T   9512      1 2027-05-03 2027-07-25 111110011011001111100111110011111001111100000000000000000000000000000000000100000000
      T   9514      1 2027-05-03 2027-07-25 000001100000110000011000001100000110000011000000000000000000000001000000100000000000
      T   9516      1 2027-05-03 2027-07-25 001000000000000000000000000000000000000011000001100000110000011000001100000110000011
      T   9518      1 2027-05-03 2027-07-25 000001100000110000011000001100000000000000001000000000000001100111110011111001111100
      T   9520      1 2027-05-03 2027-07-25 001000000000000000000000000000000000010000000000000000000000000000000000000100000000
      T   9524      1 2027-05-03 2027-07-25 000000100000010000001000000100000010000001000000000100000100000000000000000000000000
      T   9528      1 2027-05-03 2027-07-25 000000100000010000000000000100000010000001000000100000010000001000000100000010010000
      """
    stdout = """
        9512 2027-05-03 2027-07-25 weekdays until June 11, except May 12; also July 17
        9514 2027-05-03 2027-07-25 weekends until June 13; also July 7, 14
        9516 2027-05-03 2027-07-25 May 5; weekends from June 12
        9518 2027-05-03 2027-07-25 weekends until May 30; also June 16; weekdays from July 1
        9520 2027-05-03 2027-07-25 May 5, June 9, July 17
        9524 2027-05-03 2027-07-25 May 9, 16, 23, 30, June 6, 13, 23, 29
        9528 2027-05-03 2027-07-25 Sundays, except May 23, July 25, also July 21

      """
    expect run_command("notes", input: input) == CommandResult { stdout }
  })
}

test "expand turns notes into day strings" with scenarios {
  with_tool(() => {
    write_file(
      "notes",
      "    77 2025-05-05 2025-05-25 weekends\n  9512 2025-05-05 2025-05-25 weekdays, except May 9  \n",
    )
    expect run_command("expand notes") == CommandResult { stdout: amended_days }
    expect run_command(
      "expand --holidays holidays",
      input: "     1 2025-05-05 2025-05-11 workdays\n",
    ) == CommandResult { stdout: "     1 2025-05-05 2025-05-11 1110100\n" }
  })
}

test "expand keeps its input's order" with scenarios {
  with_tool(() => {
    input = "     2 2025-05-05 2025-05-06 daily\n     1 2025-05-05 2025-05-06 May 6\n"
    expect run_command("expand", input: input).stdout
      == "     2 2025-05-05 2025-05-06 11\n     1 2025-05-05 2025-05-06 01\n"
  })
}

test "expand reads a later list of dates with also or without" with scenarios {
  with_tool(() => {
    input = """
        9512 2027-06-01 2027-06-14 weekdays until June 4, except June 2; also June 12
        9514 2027-06-01 2027-06-14 weekdays until June 4, except June 2; June 12
        9516 2027-06-01 2027-06-14 June 1; also June 3, 5 to 7; weekends from June 12

      """
    stdout = """
        9512 2027-06-01 2027-06-14 10110000000100
        9514 2027-06-01 2027-06-14 10110000000100
        9516 2027-06-01 2027-06-14 10101110000110

      """
    expect run_command("expand", input: input) == CommandResult { stdout }
  })
}

test "expand reads a list that was written by hand, on Windows" with scenarios {
  with_tool(() => {
    list = """
        9520 2027-03-01 2027-03-14 Mon-Fri until March 10; Fri-Sun from March 5
      # By hand
         671 2027-03-01 2027-03-14 daily, except March 2 to 9, also March 4 2027

      """
    write_file("list.txt", "\u{feff}" + list.replace("\n", "\r\n"))
    stdout = """
        9520 2027-03-01 2027-03-14 11111111110111
         671 2027-03-01 2027-03-14 10010000011111

      """
    expect run_command("expand list.txt") == CommandResult { stdout }
  })
}

test "expand names a bad note or holiday" with scenarios {
  with_tool(() => {
    write_file("notes", "     1 2025-05-05 2025-05-11 daily\n     2 2025-05-05 2025-05-11 May 12\n")
    expect run_command("expand notes")
      == refusal(1, `notes:2: "May 12" isn't a day from 2025-05-05 to 2025-05-11`)
    expect run_command("expand --holidays second notes")
      == refusal(1, "second:1: a holiday has to begin with a date, as YYYY-MM-DD")
    expect run_command("expand second")
      == refusal(1, "second:1: column 7: expected a space after the train number")
    expect run_command("expand --holidays missing notes")
      == refusal(2, "missing: no such file or folder")
  })
}
