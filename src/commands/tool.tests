// Runs the real main on a simulated machine. The other files in this folder each test one subject
// that way, and the samples that several of them use are here.
import server/scenarios { CommandResult, write_file }
import ../main

pub const trains = """
  # Three weeks in May
  T   9512      1 2025-05-05 2025-05-25 111110011111001111100

  T     77      1 2025-05-05 2025-05-25 000001100000110000011
  """
pub const second_issue = "C   9512      2 2025-05-08 2025-05-09 11\n"
pub const third_issue = "A   9512      3 2025-05-08 2025-05-08 1\n"
const holidays = "# Czech Republic\n2025-05-01\n2025-05-08\tDen vítězství\n"

pub const amended_days = """
      77 2025-05-05 2025-05-25 000001100000110000011
    9512 2025-05-05 2025-05-25 111100011111001111100

  """

pub const christmas =
  "     = 2026-12-21 2027-01-03 holidays: 2026-12-24, 2026-12-25, 2026-12-26, 2027-01-01\n"

pub const easter = "     = 2027-03-22 2027-04-04 holidays: 2027-03-26, 2027-03-29\n"
pub const workdays_note = "  9520 2026-12-21 2027-01-03 workdays\n"
pub const weekdays_note = "  9512 2026-12-21 2027-01-03 weekdays\n"

pub const daily_train = "T    671      1 2026-12-21 2027-01-03 11111111111111\n"

pub fn with_tool(scene: fn()) {
  files = [
    ("trains", trains),
    ("second", second_issue),
    ("third", third_issue),
    ("holidays", holidays),
  ]
  scenarios.run(
    main.main,
    autostart: false,
    files: files.map(((name, text)) => (name, text.bytes)),
    scene,
  )
}

pub fn refusal(exit_code: u8, message: Str) -> CommandResult {
  CommandResult { exit_code, stderr: "daynotes: {message}\n" }
}

pub fn refusal_as_empty(source: Str) -> CommandResult {
  refusal(1, "{source} is empty, so its records may have been lost")
}

pub type FileNumber = Int where 0 <= it < 3

// Deals the lines among three files that begin with `top`, and returns the files' names.
pub fn deal(kind: Str, lines: [Text], places: [FileNumber], top: Str = "") -> List<Text> {
  List.filled_by(3, file => {
    var contents = "{top}"
    for at, line in lines {
      if places[at] == file { contents.add("{line}\n") }
    }

    write_file("{kind}{file}", contents)
    "{kind}{file}"
  })
}
