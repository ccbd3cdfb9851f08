// The register of who may use the laundry, and the changes that make a table match it.
import ./changes { BadLine, Change, Changes, Mistake }
import ./door { Hours, Slots, Tag }
import ./notation

pub data Register {
  hours: Map<Tag, Hours> = Map(),  // in the order of their lines

  // The line of each tag whose hours a list of changes couldn't give. `show` prints such hours if
  // another program stored them, so the line is only bad if the door doesn't have them already.
  odd_lines: Map<Tag, Int> = Map(),
}

// The register may have lost its last lines. This has the first bad one among the rest, if any.
pub data NoEnd { bad_line: BadLine? }

fn is_end(line: Str) -> Bool {
  words = changes.words_of(line) catch _ { return false }
  words is ["end"]
}

fn Register.parse_line(edit self, number: Int, line: Str, is_after_end: Bool) {
  words = changes.words_of(line)
  if is_after_end and not words.is_empty() { fail Mistake.after_end }
  if words is [] | ["end"] { return }

  [tag_word, hours_word] = words else fail Mistake.bad_entry
  tag = notation.parse_tag(tag_word) else fail Mistake.bad_tag
  usual = notation.parse_hours(hours_word)
  hours = usual else notation.parse_stored_hours(hours_word) else fail Mistake.bad_hours
  if @hours.has(tag) { fail Mistake.repeated }
  @hours[tag] = hours
  if usual is none { @odd_lines[tag] = number }
}

pub fn parse(bytes: [u8]) -> Register {
  if changes.unfinished_line(bytes) is some(number) {
    fail BadLine { number, mistake: :entry_cut_off }
  }

  text = bytes.utf8_lossy()
  lines = text.lines()
  end = lines.find_where(is_end)
  var register = Register {}
  for index, line in lines {
    number = index + 1
    register.parse_line(number, line, is_after_end: end is some(at) and index > at) catch mistake {
      bad_line = BadLine { number, mistake }
      if end is none { fail NoEnd { bad_line } }
      fail bad_line
    }
  }

  if end is none { fail NoEnd { bad_line: none } }
  register
}

// The register may be another building's.
pub data TooManyRemovals { count: Int, limit: Int }

// The changes after which the door finds just the register's tags, each with its hours. The
// additions are in the register's order, which is the order that they get room in.
pub fn Register.changes_for(self, slots: Slots, max_removals: Int) -> Changes {
  for tag, number in @odd_lines {
    if door.find(slots, tag) != @hours.get(tag) { fail BadLine { number, mistake: :bad_hours } }
  }

  unlisted = door.records(slots).filter(record => not @hours.has(record.tag))
  if unlisted.size > max_removals {
    fail TooManyRemovals { count: unlisted.size, limit: max_removals }
  }

  var needed = Map.of(unlisted, record => (record.tag, Change.remove))
  for tag, hours in @hours {
    match door.find(slots, tag) {
      none => needed[tag] = :add(hours)
      some(current) => if current != hours { needed[tag] = :change(hours) }
    }
  }

  needed
}
