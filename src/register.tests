import ./lines { bad_tag, other_break }
import ./samples { asked, drawn, hours, tag }

fn entries(register: Register) -> List<(u64, Hours)> {
  register.hours.map((listed, span) => (listed.number, span))
}

test "reads the tags in order, and skips comments and blank lines" {
  text = "# March\r\n0E 07:00-22:00  # Åsa\n\n add\t08:00-22:00\r\n1 09:00-22:00# end\n"
  end = each("end\n", " end\r\n", "end# 2 07:00-22:00\n", "end\n\n  # checked\n\t\n")
  expect entries(parse(text + end)) == [(0xe, hours(7)), (0xadd, hours(8)), (1, hours(9))]
  expect entries(parse(end)).is_empty()
}

table BadEntry | line: Str              | mistake: Mistake {
  no_hours     | "2"                    | bad_entry
  change       | "add 2 07:00-22:00"    | bad_entry
  upper_case   | "END"                  | bad_entry
  end_as_tag   | "end 07:00-22:00"      | bad_tag
  removal      | "remove 2"             | bad_tag
  short_hours  | "2 7-22"               | bad_hours
  same_tag     | "00A 07:00-22:00"      | repeated
  hidden_entry | "# new\r2 07:00-22:00" | other_break
  hidden_end   | "# that's all\u{b}end" | other_break
}

test "names the first bad line, and a missing `end` as well" {
  bad = each(BadEntry.all)
  text = "a 07:00-22:00\n\n{bad.line}\nkey\n"
  expected = BadLine { number: 3, mistake: bad.mistake }
  expect parse(text + "end\n") fails BadLine { number: 3, mistake: expected.mistake }
  expect parse(text) fails NoEnd { bad_line: some(expected) }
}

test "a register needs `end`, even if it's empty" {
  expect parse(each("", "\n", "# end\n", "1 07:00-22:00  # end\n")) fails NoEnd { bad_line: none }
}

test "nothing but comments may follow `end`" {
  expect parse("end\n\n{each("1 07:00-22:00", "end", "key")}\n") fails BadLine {
    number: 3,
    mistake: after_end,
  }

  expect parse("end\n# new\r1 07:00-22:00\n") fails BadLine { number: 2, mistake: other_break }
  expect parse("end  # new\r1 07:00-22:00\n") fails NoEnd { bad_line: some(_) }
}

table Ending   | text: Str {
  plain        | "\n"
  windows      | "\r\n"
  comment      | " # end\n"
  blank_lines  | " \n\n\t\n"
  comment_line | "\n#end\n"
}

test "wherever a register is cut, it's refused or has all of its tags" (
  lines: List<(u64, Ending)>,
  last: Ending,
) {
  var text = "", whole = List<(u64, Hours)>()
  for (number, ending) in lines.first_items(4) {
    if whole.has((number, hours(7))) { continue }
    whole.push((number, hours(7)))
    text.add("{number.hex(1)} 07:00-22:00{ending.text}")
  }

  end_at = text.size
  text.add("end{last.text}")
  var line_number = 1
  for at, byte in text.bytes {
    cut = text.bytes[..at + 1]
    if byte != '\n' {
      expect parse(cut) fails BadLine { number: line_number, mistake: cut_off }
      continue
    }

    line_number += 1
    if at < end_at {
      expect parse(cut) fails NoEnd { bad_line: none }
    } else {
      expect entries(parse(cut)) == whole
    }
  }
}

// Reads a drawing such as "a0=7 b1=8", for a table of `size` slots.
fn listing(drawing: Str, size: Size) -> Register {
  words = drawing.words().list()
  Register { hours: Map.of(words, word => (tag(word, size), hours(Int(word[3] - '0')))) }
}

test "only what differs is changed, and additions keep the register's order" {
  needed = listing("b4=7 a1=8 a0=7 a3=7 a4=7", 5).changes_for(drawn("a0=7 a1=7 a2=7 . ."), 1)
  expect needed.entry_list() == asked("-a2 +b4=7 ~a1=8 +a3=7 +a4=7", 5).entry_list()
}

test "a stranded tag is added again, and a spare copy's hours don't count" {
  expect listing("a0=6 b0=9", 5).changes_for(drawn("a0=7 a0=6 . b0=9 ."), 0)
    == asked("~a0=6 +b0=9", 5)
}

test "only the tags that the door finds count toward the limit, which may be reached" {
  slots = drawn("a0=7 a0=6 a2=7 . b0=9 x")
  expect listing("", 6).changes_for(slots, 2) == asked("-a0 -a2", 6)
  expect listing("", 6).changes_for(slots, 1) fails TooManyRemovals { count: 2, limit: 1 }
  expect listing("a0=7 a3=7", 6).changes_for(slots, 0) fails TooManyRemovals { count: 1, limit: 0 }
}
