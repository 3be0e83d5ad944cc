// How the commands read their files, whatever is in them. Each other subject has its tests in
// commands/.
import random
import time { Date }
import server/scenarios { CommandResult, run_command, write_file }
import ./commands/timetables { date_at }
import ./commands/tool {
  FileNumber, amended_days, christmas, daily_train, deal, refusal, refusal_as_empty, second_issue,
  third_issue, trains, with_tool, workdays_note,
}

test "every file is read, however many there are" with scenarios {
  with_tool(() => {
    write_file("blank", "\n")
    expect run_command("days trains {"blank ".repeat(50)}second third").stdout == amended_days
  })
}

test "standard input is read for a dash, or if there are no files" with scenarios {
  with_tool(() => {
    expect run_command("days trains - second", input: third_issue).stdout == amended_days
    expect run_command("days", input: third_issue + second_issue + trains).stdout == amended_days
    expect run_command("days", input: "\n") == CommandResult {}
    expect run_command("days") == refusal_as_empty("standard input")
  })
}

test "every line counts, however the input is split among files and whatever their order" (
  holiday_places: [FileNumber; 3],
  record_places: [FileNumber; 4],
  seed: u16,
) with scenarios {
  with_tool(() => {
    // The note is "workdays" only if all three holidays and all three cancellations are read.
    days_off = ["2025-04-29", "2025-05-01", "2025-05-07"].map(date => "{date}")
    input = days_off.map(date => "C      1      2 {date} {date} 1")
      + ["T      1      1 2025-04-28 2025-05-11 11111001111100"]
    var options = deal("holidays", days_off, holiday_places).map(name => "--holidays {name}")
    var arguments = options + deal("records", input, record_places, top: "# Records\n")
    var rng = random.new(seed)
    rng.shuffle(edit options)
    rng.shuffle(edit arguments)

    header = "     = 2025-04-28 2025-05-11 holidays: 2025-04-29, 2025-05-01, 2025-05-07\n"
    note = "     1 2025-04-28 2025-05-11 workdays\n"
    expect run_command("notes {arguments.join(" ")}") == CommandResult { stdout: header + note }
    expect run_command("expand {options.join(" ")}", input: note)
      == CommandResult { stdout: "     1 2025-04-28 2025-05-11 10101001101100\n" }
  })
}

test "a file from Windows is read" with scenarios {
  with_tool(() => {
    write_file("windows", "\u{feff}" + trains.replace("\n", "\r\n"))
    expect run_command("days windows second third").stdout == amended_days
  })
}

test "a line that ends with a bare CR is refused, and doesn't hide the lines after it"
    with scenarios {
  with_tool(() => {
    complaint = "a line has to end with LF or CR LF, and not with CR alone"
    write_file("commented", "# Issue 2\r" + second_issue)
    expect run_command("days trains commented") == refusal(1, "commented:1: {complaint}")
    write_file("one_line", "2025-05-01\r2025-05-08\r")
    expect run_command("notes --holidays one_line trains") == refusal(1, "one_line:1: {complaint}")
  })
}

test "bad input is named, and nothing else is printed" with scenarios {
  with_tool(() => {
    write_file("bad", "# A comment counts as a line\nC   9512      2 2025-05-08 2025-05-09 1\n")
    expect run_command("days trains bad")
      == refusal(1, "bad:2: the day string has 1 day, but its period has 2")
    expect run_command("days", input: "T") == refusal(1, "standard input:1: the line is cut short")
    expect run_command("days second")
      == refusal(1, "train 9512: 2025-05-08 is amended, but no train record covers it")
    expect run_command("days trains missing") == refusal(2, "missing: no such file or folder")
    expect run_command("").exit_code == 2
  })
}

test "no note is printed if a file of amendments is missing" with scenarios {
  with_tool(() => {
    expect run_command("notes trains amendments.txt")
      == refusal(2, "amendments.txt: no such file or folder")
  })
}

test "amendments that arrive empty are refused, from a file or standard input" with scenarios {
  with_tool(() => {
    write_file("trains.txt", daily_train)
    write_file("amendments.txt", "")
    expect run_command("notes trains.txt amendments.txt") == refusal_as_empty("amendments.txt")
    expect run_command("days trains.txt -") == refusal_as_empty("standard input")
  })
}

// What a transfer leaves of a file that cancels one day, or what's sent if there's nothing to say.
type Arrival = whole | emptied | comment | blank_line | space | byte_order_mark

fn Arrival.contents(self, date: Date) -> Text {
  match self {
    :whole => "C    671      2 {date} {date} 1\n"
    :emptied => ""
    :comment => "# None this week"
    :blank_line => "\n"
    :space => " "
    :byte_order_mark => "\u{feff}"
  }
}

type Dashes = Int where 0 <= it <= 3

test "records are refused just when a source that's read has no bytes, wherever it's named" (
  arrivals: [Arrival; 3],
  dashes: Dashes,
  wants_notes: Bool,
  seed: u16,
) with scenarios {
  with_tool(() => {
    sources = ["a", "b", "-"]
    write_file("daily", daily_train)
    for at in 0..2 { write_file(sources[at], arrivals[at].contents(date_at(at))) }
    var files = copy ["daily", "a", "b"][..] + List.filled(dashes, "-"), rng = random.new(seed)
    rng.shuffle(edit files)
    command = if wants_notes { "notes" } else { "days" }
    outcome = run_command("{command} {files.join(" ")}", input: arrivals[2].contents(date_at(2)))

    read = files.filter_map(file => sources.find(file))
    if read.first_where(at => arrivals[at] == :emptied) is some(at) {
      expect outcome == refusal_as_empty(if at == 2 { "standard input" } else { sources[at] })
      return
    }

    days = List.filled_by(14, at => if read.has(at) and arrivals[at] == :whole { "0" } else { "1" })
    expect outcome.exit_code == 0
    expect (if wants_notes { run_command("expand", input: outcome.stdout) } else { outcome })
      == CommandResult { stdout: "   671 2026-12-21 2027-01-03 {days.join("")}\n" }
  })
}

test "what only looks like an empty file, a misplaced except or a range is still read"
    with scenarios {
  with_tool(() => {
    write_file(
      "holidays.txt",
      """
        2026-12-24 today is Christmas Eve
        2026-12-25 - 1st day of Christmas
        2026-12-26 next to Christmas Day
        2027-01-01

        """,
    )
    write_file("none.txt", "")
    write_file("works.txt", "exceptional works: 2026-12-29")
    write_file(
      "trains.txt",
      """
        T   9520      1 2026-12-21 2027-01-03 11100001111000
        T   9522      1 2026-12-21 2027-01-03 00000000000000

        """,
    )
    write_file("amendments.txt", "# None this week")
    write_file("blank.txt", "\n")
    options = "--holidays holidays.txt --holidays none.txt --seasons works.txt"
    stdout = "{christmas}{workdays_note}  9522 2026-12-21 2027-01-03 never\n"
    for more in ["", "--seasons none.txt"] {
      expect run_command("notes {options} {more} trains.txt amendments.txt blank.txt")
        == CommandResult { stdout }
    }

    expect run_command("expand {options} none.txt -") == CommandResult {}
  })
}
