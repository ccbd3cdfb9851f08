// Reading a list of changes.
import io
import ./change_list { ChangeList }
import ./changes { Change }
import ./lines { BadLine, Mistake, parse_hours, parse_tag, unfinished_line, words_of }

const bad_form = Mistake {
  message: "expected `add TAG HOURS`, `change TAG HOURS`, `remove TAG` or `replace OLD NEW`",
}

const cut_off = Mistake {
  message: "the list may be cut off, since its last line needs a line ending",
}

// Reads standard input if there's no path.
pub fn read(path: Path?) -> ChangeList {
  // No changes come from a list that stops partway through a line.
  claim if succeeds {
    io.Reader.read_all.calls.size == 1
      and every io.Reader.read_all(_, _) returned bytes { bytes.is_empty() or bytes.last() == '\n' }
  }

  parse(io.reader_or_stdin(path).read_all())
}

fn parse_line(edit list: ChangeList, line: Str) {
  words = words_of(line)
  change: Change = match words {
    [] => return
    ["add", _, hours] => :add(parse_hours(hours))
    ["change", _, hours] => :change(parse_hours(hours))
    ["remove", _] => :remove
    ["replace", lost, new] => return list.add_replacement(parse_tag(lost), parse_tag(new))
    else => fail bad_form
  }

  list.add_change(parse_tag(words[1]), change)
}

fn parse(bytes: [u8]) -> ChangeList {
  if unfinished_line(bytes) is some(number) { fail BadLine { number, mistake: cut_off } }

  // Bytes that aren't UTF-8 are harmless in a comment, and are refused anywhere else.
  text = bytes.utf8_lossy()
  var list = ChangeList.new()
  for index, line in text.lines() {
    parse_line(edit list, line) catch mistake { fail BadLine { number: index + 1, mistake } }
  }

  list
}
