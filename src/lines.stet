// What the lines of a list of changes and of a register have in common.
import ./door { Hours, Tag }
import ./notation

// What's wrong with a line. A list and a register each have more kinds of their own.
pub data Mistake { message: LogLine }

pub data BadLine { number: Int, mistake: Mistake }

pub const bad_tag = Mistake { message: "expected a tag's hexadecimal number, such as 04a1b2c3" }
pub const bad_hours = Mistake { message: "expected two different times, such as 07:00-22:00" }
pub const repeated = Mistake { message: "an earlier line has the same tag" }

pub const other_break = Mistake {
  message: "expected lines that end in LF or CR LF, and no other kind of line break",
}

pub fn parse_tag(text: Str) -> Tag { notation.parse_tag(text) else fail bad_tag }

pub fn parse_hours(text: Str) -> Hours { notation.parse_hours(text) else fail bad_hours }

// Unicode's line breaks besides LF: CR, VT, FF, NEL, and the line and paragraph separators.
fn is_other_break(char: Char) -> Bool {
  char is '\r' | '\u{b}' | '\u{c}' | '\u{85}' | '\u{2028}' | '\u{2029}'
}

// The words that come before a line's comment.
pub fn words_of(line: Str) -> List<Str> {
  // An editor may show what follows as another line, which a comment would swallow unnoticed.
  if line.trim().chars.any(is_other_break) { fail other_break }
  (uncommented, _) = line.cut('#')
  uncommented.words().list()
}

// The last line's number, if it has no LF. What's left of a line can be another valid one, as
// `remove 1` is of `remove 12`.
pub fn unfinished_line(bytes: [u8]) -> Int? {
  if try bytes.last() == '\n' { none } else { bytes.count(byte => byte == '\n') + 1 }
}
