// How records and amendments decide a train's days, and which are refused.
import server/scenarios { CommandResult, run_command, write_file }
import ./tool { amended_days, refusal, with_tool }

test "days applies amendments, whatever order the files are in" with scenarios {
  with_tool(() => {
    for files in ["trains second third", "third second trains", "second third trains second"] {
      expect run_command("days {files}") == CommandResult { stdout: amended_days }
    }
  })
}

test "issues go by their numbers, and a reissued train record replaces lower ones" with scenarios {
  with_tool(() => {
    write_file(
      "trains.txt",
      """
        T 009512 000001 2027-03-01 2027-03-14 11111001111100
        T    671      1 2027-03-01 2027-03-14 11111111111111

        """,
    )
    write_file(
      "early.txt",
      """
        C   9512      9 2027-03-02 2027-03-05 1101
        C    671      2 2027-03-06 2027-03-06 1
        C    671      4 2027-03-14 2027-03-14 1

        """,
    )
    write_file(
      "late.txt",
      """
        A   9512     10 2027-03-03 2027-03-03 1
        T    671      3 2027-03-01 2027-03-14 00000110000011

        """,
    )
    stdout = """
         671 2027-03-01 2027-03-14 00000110000010
        9512 2027-03-01 2027-03-14 10110001111100

      """
    expect run_command("days late.txt trains.txt early.txt late.txt") == CommandResult { stdout }
  })
}

test "a train gets a line for each period, and a later issue settles a disputed day"
    with scenarios {
  with_tool(() => {
    input = """
      T   9512      1 2027-03-08 2027-03-14 1111100
      C   9512      4 2027-03-13 2027-03-13 1
      T   9512      1 2027-03-01 2027-03-07 1111100
      C   9512      2 2027-03-05 2027-03-08 1001
      A   9512      3 2027-03-13 2027-03-13 1
      C   9512      3 2027-03-13 2027-03-13 1

      """
    stdout = "  9512 2027-03-01 2027-03-07 Mon-Thu\n  9512 2027-03-08 2027-03-14 Tue-Fri\n"
    expect run_command("notes", input: input) == CommandResult { stdout }
  })
}

const march_weekdays = "T   9512      1 2027-03-01 2027-03-14 11111001111100\n"

test "an issue that both adds and cancels a day is refused" with scenarios {
  with_tool(() => {
    issue = "A   9512      2 2027-03-06 2027-03-07 11\nC   9512      2 2027-03-05 2027-03-06 11\n"
    expect run_command("days", input: march_weekdays + issue)
      == refusal(1, "train 9512: records with the same issue number disagree about 2027-03-06")
  })
}

test "a train whose periods overlap is refused" with scenarios {
  with_tool(() => {
    input = march_weekdays + "T   9512      2 2027-03-14 2027-03-20 0111110\n"
    expect run_command("notes", input: input) == refusal(
      1,
      "train 9512: the train records for 2027-03-01 to 2027-03-14 and for 2027-03-14 to 2027-03-20 overlap",
    )
  })
}

test "an amendment that marks a day outside its train's periods is refused" with scenarios {
  with_tool(() => {
    input = march_weekdays + "A   9512      2 2027-03-14 2027-03-16 101\n"
    expect run_command("days", input: input)
      == refusal(1, "train 9512: 2027-03-16 is amended, but no train record covers it")
  })
}

test "a cancellation that's written with 0 is refused" with scenarios {
  with_tool(() => {
    complaint = "the day string has no 1, and 1 marks the days to cancel or add"
    zero = "C   9512      2 2025-05-09 2025-05-09 0\n"
    write_file("trains.txt", "T   9512      1 2025-05-05 2025-05-18 11111001111100\n")
    write_file("amendments.txt", "C   9512      2 2025-05-07 2025-05-09 010\n{zero}")
    expect run_command("days trains.txt amendments.txt")
      == refusal(1, "amendments.txt:2: {complaint}")
    expect run_command("notes", input: zero) == refusal(1, "standard input:1: {complaint}")
  })
}
