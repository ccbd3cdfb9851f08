// The register of who may use the laundry, and the changes that make a table match it.
import ./changes { BadLine, Mistake }
import ./door { Hours, Tag }
import ./notation

// The tags are in the order of their lines.
pub data Register { hours: Map<Tag, Hours> = Map() }

// The register may have lost its last lines. This has the first bad one among the rest, if any.
pub data NoEnd { bad_line: BadLine? }

fn is_end(line: Str) -> Bool {
  words = changes.words_of(line) catch _ { return false }
  words is ["end"]
}

fn Register.parse_line(edit self, line: Str, is_after_end: Bool) {
  words = changes.words_of(line)
  if is_after_end and not words.is_empty() { fail Mistake.after_end }
  if words is [] | ["end"] { return }

  [tag_word, hours_word] = words else fail Mistake.bad_entry
  tag = notation.parse_tag(tag_word) else fail Mistake.bad_tag
  hours = notation.parse_hours(hours_word) else fail Mistake.bad_hours
  if @hours.has(tag) { fail Mistake.repeated }
  @hours[tag] = hours
}

pub fn parse(bytes: [u8]) -> Register {
  if changes.unfinished_line(bytes) is some(number) {
    fail BadLine { number, mistake: :entry_cut_off }
  }

  text = bytes.utf8_lossy()
  lines = text.lines()
  end = lines.find_where(is_end)
  var register = Register {}
  for index, line in lines {
    register.parse_line(line, is_after_end: end is some(at) and index > at) catch mistake {
      bad_line = BadLine { number: index + 1, mistake }
      if end is none { fail NoEnd { bad_line } }
      fail bad_line
    }
  }

  if end is none { fail NoEnd { bad_line: none } }
  register
}
