// What holds for a line in any of the files that the program reads.

// Why a line is refused.
pub type BadLine { pub message: Text }

// Lines that end with CR alone arrive as one, and a comment or a holiday's name would hide the
// rest.
pub fn check_line_ending(line: [u8]) {
  if line.trim_end().has('\r') {
    fail BadLine { message: "a line has to end with LF or CR LF, and not with CR alone" }
  }
}

pub fn is_blank_or_comment(line: [u8]) -> Bool { line.trim().is_empty() or line.starts_with("#") }

pub data Place { source: Text, line_number: Int }

pub Place is Shown {
  fn text(self) -> Text { "{@source}:{@line_number}" }
}

// What was read from a line, with its place, so that it can still be named in a later refusal.
pub data Located<T> { item: T, place: Place }
