// Reading a register, whose file may change while a reconcile waits for the table.
import io
import ./lines { BadLine, Mistake, bad_hours, parse_tag, repeated, unfinished_line, words_of }
import ./notation
import ./register { Register }

// A register, and where it came from.
pub type RegisterFile {
  pub readonly register: Register,
  source: Source?,  // Standard input and pipes have none, since they can't be read again.
}

// What an ordinary file held when the register was read from it.
type Source { path: Path, bytes: List<u8> }

pub data Outdated {}

// The register may have lost its last lines. This has the first bad one among the rest, if any.
pub data NoEnd { bad_line: BadLine? }

const bad_entry = Mistake { message: "expected `TAG HOURS` or `end`" }
const after_end = Mistake { message: "expected only comments and blank lines after `end`" }

const cut_off = Mistake {
  message: "the register may be cut off, since it needs `end` and a final line ending",
}

// Reads standard input if there's no path.
pub fn read(path: Path?) -> RegisterFile {
  // No register is taken from a file that stops before its `end`, or partway through a line.
  claim if succeeds {
    io.Reader.read_all.calls.size == 1
      and every io.Reader.read_all(_, _) returned bytes { bytes.last() == '\n' and has_end(bytes) }
  }

  reader = io.reader_or_stdin(path)
  is_ordinary = reader.size() is not none
  bytes = reader.read_all()
  RegisterFile {
    register: parse(bytes),
    source: if path is some(named) and is_ordinary { Source { path: named, bytes } } else { none },
  }
}

// Fails if the register came from an ordinary file, whose name no longer holds the same bytes.
pub fn RegisterFile.check_unchanged(self) {
  source = @source else return
  is_same = {
    // The size comes first, since a pipe may have taken the name, and reading it would wait.
    reader = io.reader(source.path)
    reader.size() == source.bytes.size and reader.read_all() == source.bytes
  } catch _ {
    false
  }

  if not is_same { fail Outdated {} }
}

fn is_end(line: Str) -> Bool {
  words = words_of(line) catch _ { return false }
  words is ["end"]
}

spec fn has_end(bytes: [u8]) -> Bool {
  any line in bytes.utf8_lossy().lines() { is_end(line) }
}

fn parse_line(edit listed: Register, number: Int, line: Str, is_after_end: Bool) {
  words = words_of(line)
  if is_after_end and not words.is_empty() { fail after_end }
  if words is [] | ["end"] { return }

  [tag_word, hours_word] = words else fail bad_entry
  tag = parse_tag(tag_word)
  usual = notation.parse_hours(hours_word)
  hours = usual else notation.parse_stored_hours(hours_word) else fail bad_hours
  if listed.hours.has(tag) { fail repeated }
  listed.hours[tag] = hours
  if usual is none { listed.odd_lines[tag] = number }
}

fn parse(bytes: [u8]) -> Register {
  claim if succeeds { bytes.last() == '\n' and has_end(bytes) }

  if unfinished_line(bytes) is some(number) { fail BadLine { number, mistake: cut_off } }

  text = bytes.utf8_lossy()
  lines = text.lines()
  end = lines.find_where(is_end)
  var listed = Register {}
  for index, line in lines {
    number = index + 1
    is_after_end = end is some(at) and index > at
    parse_line(edit listed, number, line, is_after_end) catch mistake {
      bad_line = BadLine { number, mistake }
      if end is none { fail NoEnd { bad_line } }
      fail bad_line
    }
  }

  if end is none { fail NoEnd { bad_line: none } }
  listed
}
