// The `except` lines of a season file, which take days out of a season.
import random
import server/scenarios { CommandResult, run_command, write_file }
import ./timetables {
  DrawnTrains, Offsets, Stretches, date_at, deal_seasons, drawn_seasons, season_file,
  season_offsets, seasonal_notes, without_headers, write_seasonal_timetable,
}
import ./tool { refusal, with_tool }

test "notes uses the days that are left in a season, and its header lists just those"
    with scenarios {
  with_tool(() => {
    write_file(
      "works.txt",
      "works: 2027-03-08 to 2027-03-31\nworks: except 2027-03-26 to 2027-03-29, 2027-03-17\n",
    )
    input = """
      T   9520      1 2027-03-01 2027-04-04 11111000000000001000000001001001100
      T   9522      1 2027-03-01 2027-04-04 00000001111111110111111110000110000
      """
    stdout = """
           = 2027-03-01 2027-04-04 works: 2027-03-08 to 2027-03-16, 2027-03-18 to 2027-03-25, 2027-03-30 to 2027-03-31
        9520 2027-03-01 2027-04-04 weekdays outside works
        9522 2027-03-01 2027-04-04 daily in works

      """
    expect run_command("notes --seasons works.txt", input: input) == CommandResult { stdout }
  })
}

test "the header for README.md's except line lists the days that are left" with scenarios {
  with_tool(() => {
    write_file(
      "works.txt",
      "works: 2027-03-01 to 2027-05-31\nworks: except 2027-03-26 to 2027-03-29, 2027-05-01\n",
    )
    days = "{"1".repeat(25)}0000{"1".repeat(32)}0{"1".repeat(30)}"
    stdout = """
           = 2027-03-01 2027-05-31 works: 2027-03-01 to 2027-03-25, 2027-03-30 to 2027-04-30, 2027-05-02 to 2027-05-31
        9520 2027-03-01 2027-05-31 daily in works

      """
    input = "T   9520      1 2027-03-01 2027-05-31 {days}"
    expect run_command("notes --seasons works.txt", input: input) == CommandResult { stdout }
  })
}

test "a file takes days out of just one of another's seasons, whichever comes first"
    with scenarios {
  with_tool(() => {
    write_file(
      "planned.txt",
      "works: 2027-03-08 to 2027-03-21\nfair: 2027-03-10 to 2027-03-12, 2027-03-20\n",
    )
    write_file(
      "mine.txt",
      """
        # Called off
        works: except 2027-03-19 to 2027-03-25, 2027-03-11
        works: except 2027-03-11 to 2027-03-12, 2028-01-01

        """,
    )
    input = """
      T   9520      1 2027-03-01 2027-04-04 00000001110011111100000000000000000
      T   9522      1 2027-03-01 2027-04-04 00000000011100000001000000000000000
      """
    stdout = """
           = 2027-03-01 2027-04-04 fair: 2027-03-10 to 2027-03-12, 2027-03-20
           = 2027-03-01 2027-04-04 works: 2027-03-08 to 2027-03-10, 2027-03-13 to 2027-03-18
        9520 2027-03-01 2027-04-04 daily in works
        9522 2027-03-01 2027-04-04 daily in fair

      """
    for files in ["planned.txt --seasons mine.txt", "mine.txt --seasons planned.txt"] {
      expect run_command("notes --seasons {files}", input: input) == CommandResult { stdout }
    }
  })
}

test "a note doesn't name a season that has no day left in its period" with scenarios {
  with_tool(() => {
    write_file(
      "works.txt",
      """
        works: 2027-03-03, 2027-03-09, 2027-03-18, 2027-03-24, 2027-06-01
        works: except 2027-03-01 to 2027-03-31
        """,
    )
    input = "T   9520      1 2027-03-01 2027-04-04 00100000100000000100000100000000000\n"
    expect run_command("notes --seasons works.txt", input: input)
      == CommandResult { stdout: "  9520 2027-03-01 2027-04-04 March 3, 9, 18, 24\n" }
  })
}

const march_works = "works: 2027-03-03 to 2027-03-19\n"
const called_off = "works: except 2027-03-05 to 2027-03-08, 2027-03-17\n"
const outside_works = "  9520 2027-03-01 2027-03-14 daily outside works\n"

test "expand uses the days that are left, for a note with a header or without" with scenarios {
  with_tool(() => {
    write_file("works.txt", march_works + called_off)
    input = """
           = 2027-03-01 2027-03-14 works: 2027-03-03 to 2027-03-04, 2027-03-09 to 2027-03-14
        9520 2027-03-01 2027-03-14 daily outside works
        9520 2027-03-15 2027-03-21 weekdays in works

      """
    stdout = """
        9520 2027-03-01 2027-03-14 11001111000000
        9520 2027-03-15 2027-03-21 1101100

      """
    expect run_command("expand --seasons works.txt", input: input) == CommandResult { stdout }
  })
}

test "expand refuses a header that has a day which was taken out" with scenarios {
  with_tool(() => {
    input = "     = 2027-03-01 2027-03-14 works: 2027-03-03 to 2027-03-14\n" + outside_works
    complaint = `is a day of "works" on this line, but not in --seasons`
    write_file("works.txt", march_works + called_off)
    expect run_command("expand --seasons works.txt", input: input)
      == refusal(1, "standard input:1: 2027-03-05 {complaint}")

    // A season that has lost all its days is still compared.
    write_file("works.txt", march_works + "works: except 2027-01-01 to 2027-12-31\n")
    expect run_command("expand --seasons works.txt", input: input)
      == refusal(1, "standard input:1: 2027-03-03 {complaint}")
    expect run_command("expand --seasons works.txt", input: outside_works) == refusal(
      1,
      `standard input:1: "works" needs --seasons, with its days from 2027-03-01 to 2027-03-14`,
    )
  })
}

const march_train = "T   9520      1 2027-03-01 2027-03-14 11111001111100\n"

test "a damaged except line is refused, and so is a header with except" with scenarios {
  with_tool(() => {
    write_file(
      "works.txt",
      march_works + "works: except 2027-03-05\nworks: except 2027-03-10 to 2027-03-09\n",
    )
    expect run_command("notes --seasons works.txt", input: march_train)
      == refusal(1, `works.txt:3: "2027-03-10 to 2027-03-09" ends before it starts`)

    input = """
           = 2027-03-01 2027-03-14 works: except 2027-03-05
        9520 2027-03-01 2027-03-14 weekdays

      """
    expect run_command("expand", input: input)
      == refusal(1, `standard input:1: a header lists a season's days, and can't have "except"`)
  })
}

test "an except line for a season that was given no days is refused" with scenarios {
  with_tool(() => {
    write_file("works.txt", march_works + "wroks: except 2027-03-05\n")
    write_file("planned.txt", march_works)
    write_file("mine.txt", "# Called off\n{called_off}\nfair: except 2028-01-01\n{called_off}")
    header = "     = 2027-03-01 2027-03-14 works: 2027-03-03\n"
    for (files, place, name) in [
      ("works.txt", "works.txt:2", "wroks"),
      ("mine.txt", "mine.txt:2", "works"),
      ("planned.txt --seasons mine.txt", "mine.txt:4", "fair"),
      ("mine.txt --seasons works.txt", "mine.txt:4", "fair"),
    ] {
      // A header doesn't count as giving days, and it makes no difference that there's no train.
      for (command, input) in [("notes", march_train), ("notes", "\n"), ("expand", header)] {
        expect run_command("{command} --seasons {files}", input: input)
          == refusal(1, "{place}: no line gives \"{name}\" any days, so none can be taken out")
      }
    }
  })
}

test "except on the wrong side of the colon is refused, in a season file or an old list"
    with scenarios {
  with_tool(() => {
    works = "works: 2027-03-01 to 2027-05-31\n"
    note = "  9520 2027-03-22 2027-04-04 daily outside works\n"
    for name in ["works except", "except works"] {
      complaint = "the name \"{name}\" can't have the word \"except\""
      line = "{name}: 2027-03-26 to 2027-03-29\n"
      write_file("works.txt", works + line)
      for (command, input) in [("expand", note), ("notes", march_train)] {
        expect run_command("{command} --seasons works.txt", input: input)
          == refusal(1, "works.txt:2: {complaint}")
      }

      old_note = note.replace("works", name)
      expect run_command("expand", input: "     = 2027-03-22 2027-04-04 {line}{old_note}")
        == refusal(1, "standard input:1: {complaint}")

      // Nothing can give such a season days, so a note that names it is always refused.
      write_file("works.txt", works)
      expect run_command("expand --seasons works.txt", input: note + old_note) == refusal(
        1,
        "standard input:2: \"{name}\" needs --seasons, with its days from 2027-03-22 to 2027-04-04",
      )
    }
  })
}

// It's after every period, so that a season always has a day left to be written with.
const far_offset = 400

test "a season with days taken out is the same as one that's written with just those left" (
  drawn: DrawnTrains,
  days_off: Offsets,
  seasons: [Stretches; 2],
  cuts: [Stretches; 2],
  seed: u16,
) with scenarios {
  with_tool(() => {
    write_seasonal_timetable(drawn, days_off, seasons)
    var lines = season_file(seasons).lines().map(line => "{line}, {date_at(far_offset)}")
    var left = "", rng = random.new(seed)
    for number, stretches in seasons {
      name = drawn_seasons[number].0
      for cut in cuts[number] {
        line = "{name}: except {cut.range_text()}"
        for _ in 0..rng.between(1, 2) { lines.push(line) }
      }

      for offset in season_offsets(number, stretches) + [far_offset] {
        if not cuts[number].any(cut => cut.has(offset)) { left.add("{name}: {date_at(offset)}\n") }
      }
    }

    write_file("left", left)
    options = deal_seasons(lines, edit rng)
    notes = seasonal_notes(options)
    expect notes == seasonal_notes("--seasons left")

    days = run_command("days timetable seasonal")
    expect run_command("expand", input: notes.stdout) == days
    expect run_command("expand {options}", input: notes.stdout) == days

    // A list from before the days were taken out is refused, or read, in the same way too.
    earlier = seasonal_notes().stdout
    for input in [earlier, without_headers(earlier)] {
      expect run_command("expand --holidays days_off {options}", input: input)
        == run_command("expand --holidays days_off --seasons left", input: input)
    }
  })
}
