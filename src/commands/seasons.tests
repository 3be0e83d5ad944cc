// Season files, the notes that name seasons, and the headers that carry their days.
import random
import server/scenarios { CommandResult, run_command, write_file }
import ./timetables {
  DrawnTrains, Offsets, Stretches, date_at, deal_seasons, drawn_seasons, holiday_file, season_file,
  season_offsets, seasonal_notes, without_headers, write_seasonal_timetable,
}
import ./tool { easter, refusal, with_tool }

const spring_holidays = "2027-01-01\n2027-03-26 Good Friday\n2027-03-29 Easter Monday\n2027-05-01\n"

test "notes names seasons, and prints their days in each period that needs them" with scenarios {
  with_tool(() => {
    write_file("holidays", spring_holidays)
    write_file(
      "a",
      """
        # spring term
        school breaks: 2027-03-25 to 2027-03-29, 2027-02-15 to 2027-02-19
        summer: 2027-06-01 to 2027-09-30

        """,
    )
    write_file(
      "b",
      """
        school breaks: 2027-02-18 to 2027-02-20, 2027-01-29, 2026-12-23 to 2027-01-03

        school breaks: 2027-02-21, 2027-03-11 to 2027-03-12
        works: 2027-03-02
        """,
    )
    input = """
      T   9520      1 2027-01-25 2027-04-04 1111000111110011111000000000111110011111001110000111110011100000111100
      T   9522      1 2027-01-25 2027-04-04 0000100000000000000001111100000000000000000001100000000000010000000000
      T   9524      1 2027-01-25 2027-04-04 1111000111111010111000000000111110011111001110000111110011100000000000
      T    671      1 2027-01-25 2027-04-04 1111111111111111111111111111111111111111111111111111111111111111111111
      T  17904      1 2027-01-25 2027-02-17 000010000000000000000111
      T   9512      1 2027-03-01 2027-03-07 1111100
      """
    stdout = """
           = 2027-01-25 2027-02-17 school breaks: 2027-01-29, 2027-02-15 to 2027-02-17
           = 2027-01-25 2027-04-04 holidays: 2027-03-26, 2027-03-29
           = 2027-01-25 2027-04-04 school breaks: 2027-01-29, 2027-02-15 to 2027-02-21, 2027-03-11 to 2027-03-12, 2027-03-25 to 2027-03-29
         671 2027-01-25 2027-04-04 daily
        9512 2027-03-01 2027-03-07 weekdays
        9520 2027-01-25 2027-04-04 weekdays outside school breaks
        9522 2027-01-25 2027-04-04 workdays in school breaks
        9524 2027-01-25 2027-04-04 weekdays outside school breaks until March 24, except February 9, also February 6
       17904 2027-01-25 2027-02-17 daily in school breaks

      """
    expect run_command("notes --holidays holidays --seasons a --seasons b", input: input)
      == CommandResult { stdout }
  })
}

const midweeks =
  "2027-03-02 to 2027-03-04, 2027-03-16 to 2027-03-18, 2027-04-06 to 2027-04-08, 2027-04-13"

const odd_days = "2027-03-08, 2027-03-19, 2027-03-27, 2027-04-10, 2027-04-15"
const seasonal_trains = """
  T      1      1 2027-03-01 2027-04-18 0111000000000001110000000000000000001110000100000
  T      2      1 2027-03-01 2027-04-18 1111111011111111110111111101111111111111011110111
  """

test "seasons tie in ASCII order, and their names call for no holidays" with scenarios {
  with_tool(() => {
    write_file("holidays", spring_holidays)
    write_file(
      "seasons",
      "winter holidays: {midweeks}\nschool holidays: {midweeks}\nback to work: {odd_days}\n",
    )
    stdout = """
           = 2027-03-01 2027-04-18 back to work: {odd_days}
           = 2027-03-01 2027-04-18 school holidays: {midweeks}
           1 2027-03-01 2027-04-18 daily in school holidays
           2 2027-03-01 2027-04-18 daily outside back to work

      """
    expect run_command("notes --seasons seasons --holidays holidays", input: seasonal_trains)
      == CommandResult { stdout }
  })
}

test "a period's headers begin with the holidays, and go on by name" with scenarios {
  with_tool(() => {
    write_file("holidays", odd_days.replace(", ", "\n"))
    write_file("seasons", "a b: {midweeks}\na: 2027-03-01, 2027-03-10, 2027-04-18\n")
    input = "{seasonal_trains}\nT      3      1 2027-03-01 2027-04-18 1000000001{"0".repeat(38)}1"
    lines = run_command("notes --seasons seasons --holidays holidays", input: input).stdout.lines()
    expect lines.map(line => line[29..].cut(':').0)
      == ["holidays", "a", "a b", "daily in a b", "daily but not holidays", "daily in a"]
  })
}

test "a note may be a pair, whose clauses each correct their own side" with scenarios {
  with_tool(() => {
    works = "works: 2027-03-01 to 2027-03-07, 2027-03-15 to 2027-03-21, 2027-03-29 to 2027-04-04, 2027-04-12 to 2027-04-18"
    write_file("works", "{works}\n")
    input = """
      T   9512      1 2027-02-22 2027-04-25 111110000000111111100000001111111000000011111110000000111111100
      T   9514      1 2027-02-22 2027-04-25 111110000000111101100000001111111000000111111110000000111111100
      T   9516      1 2027-02-22 2027-04-25 111110011111001101100111110011111001111100111110011111001111100
      """
    stdout = """
           = 2027-02-22 2027-04-25 {works}
        9512 2027-02-22 2027-04-25 weekdays outside works; weekends in works
        9514 2027-02-22 2027-04-25 weekdays outside works, except March 10; weekends in works, also April 2
        9516 2027-02-22 2027-04-25 weekdays, except March 10

      """
    expect run_command("notes --seasons works", input: input) == CommandResult { stdout }
  })
}

const spring_break = "     = 2027-03-22 2027-04-04 school breaks: 2027-03-25 to 2027-03-29\n"
const spring_works = "     = 2027-03-22 2027-04-04 works: 2027-03-23 to 2027-03-24, 2027-04-03\n"

test "expand takes a season after any pattern, from a header wherever it stands" with scenarios {
  with_tool(() => {
    write_file(
      "a",
      """
          9520 2027-03-22 2027-04-04 workdays outside school breaks until April 1, except March 23, also March 27
           671 2027-03-22 2027-04-04 weekdays outside works; weekends in works
           800 2027-03-22 2027-04-04 weekends and holidays in school breaks from March 27; Wednesdays in works
             = 2027-03-22 2027-04-04 works: 2027-04-03, 2027-03-24, 2027-03-23

        """,
    )
    write_file("b", spring_break + spring_works + easter)
    stdout = """
        9520 2027-03-22 2027-04-04 10100100111000
         671 2027-03-22 2027-04-04 10011001111110
         800 2027-03-22 2027-04-04 00100111000000

      """
    for files in ["a b", "b a"] {
      expect run_command("expand {files}") == CommandResult { stdout }
    }
  })
}

test "expand takes a season from --seasons if its period has no header for it" with scenarios {
  with_tool(() => {
    write_file("school", "school holidays: 2027-02-15 to 2027-02-21, 2027-03-25 to 2027-03-29\n")
    notes = """
        9520 2027-02-08 2027-02-21 weekdays outside school holidays
        9520 2027-03-22 2027-04-04 weekdays outside school holidays
         671 2027-03-22 2027-04-04 daily outside works

      """
    stdout = """
        9520 2027-02-08 2027-02-21 11111000000000
        9520 2027-03-22 2027-04-04 11100000111100
         671 2027-03-22 2027-04-04 10011111111101

      """
    input = spring_break.replace("breaks", "holidays") + spring_works + notes
    expect run_command("expand --seasons school", input: input) == CommandResult { stdout }
  })
}

test "a note is refused if its season has no day in its period" with scenarios {
  with_tool(() => {
    write_file("summer", "summer: 2027-06-01 to 2027-09-30\n")
    complaint = "needs --seasons, with its days from 2027-03-22 to 2027-04-04"
    daily = "   671 2027-03-22 2027-04-04 daily\n"
    note = "  9520 2027-03-22 2027-04-04 weekdays outside summer\n"
    other_period = "     = 2027-03-22 2027-04-05 summer: 2027-03-25\n"
    for (options, line) in [("--seasons summer", daily), ("", daily), ("", other_period)] {
      expect run_command("expand {options}", input: line + note)
        == refusal(1, "standard input:2: \"summer\" {complaint}")
    }

    expect run_command("expand", input: easter + note.replace("summer", "holidays"))
      == refusal(1, "standard input:2: \"holidays\" {complaint}")
  })
}

test "--seasons has to agree with a header for one of its names, even if no note needs it"
    with scenarios {
  with_tool(() => {
    write_file("list", spring_break + "   671 2027-03-22 2027-04-04 daily\n")
    for (days, difference) in [
      ("2027-02-15 to 2027-02-21, 2027-03-25 to 2027-03-26, 2027-03-29 to 2027-03-30", "03-27"),
      ("2027-02-15", "03-25"),
    ] {
      write_file("school", "school breaks: {days}\n")
      expect run_command("expand --seasons school list") == refusal(
        1,
        "list:1: 2027-{difference} is a day of \"school breaks\" on this line, but not in --seasons",
      )
    }

    write_file("school", "school breaks: 2027-03-25 to 9999-12-31\n")
    expect run_command("expand --seasons school list") == refusal(
      1,
      `list:1: 2027-03-30 is a day of "school breaks" in --seasons, but not on this line`,
    )
  })
}

test "two headers for one period and name have to agree, and don't add up" with scenarios {
  with_tool(() => {
    write_file("a", easter + spring_works + spring_break)
    write_file("b", spring_break.replace("03-25 to 2027-03-29", "03-30"))
    expect run_command("expand a b")
      == refusal(1, `b:1: 2027-03-25 is a day of "school breaks" at a:3, but not on this line`)
  })
}

test "a bad line in a season file is named, and nothing is printed" with scenarios {
  with_tool(() => {
    write_file("seasons.txt", "summer: 2027-06-01 to 2027-09-30\nworks in march: 2027-03-23\n")
    for (command, input) in [
      ("notes", "T    671      1 2027-03-22 2027-04-04 11111111111111\n"),
      ("expand", "   671 2027-03-22 2027-04-04 daily\n"),
    ] {
      expect run_command("{command} --seasons seasons.txt", input: input)
        == refusal(1, `seasons.txt:2: the name "works in march" can't have the word "in"`)
      expect run_command("{command} --seasons missing", input: input)
        == refusal(2, "missing: no such file or folder")
    }
  })
}

test "a list with seasons expands to its records' days, or is refused for having others" (
  drawn: DrawnTrains,
  days_off: Offsets,
  seasons: [Stretches; 2],
  others: [Stretches; 2],
  other_days_off: Offsets,
  seed: u16,
) with scenarios {
  with_tool(() => {
    write_seasonal_timetable(drawn, days_off, seasons)
    days = CommandResult { stdout: run_command("days timetable seasonal").stdout }
    notes = seasonal_notes().stdout
    expect days.stdout.lines().size == drawn.size + 8
    for options in ["", "--seasons seasons", "--holidays days_off --seasons seasons"] {
      expect run_command("expand {options}", input: notes) == days
    }

    write_file("others", season_file(others))
    write_file("other_days_off", holiday_file(other_days_off))
    for options in [
      "--seasons others",
      "--seasons seasons --seasons others",
      "--holidays other_days_off",
    ] {
      outcome = run_command("expand {options}", input: notes)
      expect outcome == days or (outcome.exit_code == 1 and outcome.stdout == "")
    }

    var lines = notes.lines().map(line => "{line}\n"), rng = random.new(seed)
    rng.shuffle(edit lines)
    expect run_command("expand", input: lines.join("")).stdout.lines().sorted()
      == days.stdout.lines()
  })
}

test "how a season's days are ordered, repeated or split never changes what's printed" (
  drawn: DrawnTrains,
  days_off: Offsets,
  seasons: [Stretches; 2],
  seed: u16,
) with scenarios {
  with_tool(() => {
    write_seasonal_timetable(drawn, days_off, seasons)
    var lines = List<Text>(), rng = random.new(seed)
    for number, stretches in seasons {
      for offset in season_offsets(number, stretches) {
        for _ in 0..rng.between(1, 2) { lines.push("{drawn_seasons[number].0}: {date_at(offset)}") }
      }
    }

    options = deal_seasons(lines, edit rng)
    notes = seasonal_notes()
    expect notes.exit_code == 0
    expect seasonal_notes(options) == notes

    // Without their headers, the notes are read with the files.
    expect run_command("expand --holidays days_off {options}", input: without_headers(notes.stdout))
      == run_command("days timetable seasonal")
  })
}
