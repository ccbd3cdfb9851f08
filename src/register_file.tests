import ./door { Hours }
import ./lines { bad_tag, other_break }
import ./samples { Ending, hours }

fn entries(register: Register) -> List<(u64, Hours)> {
  register.hours.map((listed, span) => (listed.number, span))
}

test "reads the tags in order, and skips comments and blank lines" {
  text = "# March\r\n0E 07:00-22:00  # Åsa\n\n add\t08:00-22:00\r\n1 09:00-22:00# end\n"
  end = each("end\n", " end\r\n", "end# 2 07:00-22:00\n", "end\n\n  # checked\n\t\n")
  expect entries(parse(text + end)) == [(0xe, hours(7)), (0xadd, hours(8)), (1, hours(9))]
  expect entries(parse(end)).is_empty()
}

table BadEntry | line: Str              | mistake: Mistake {
  no_hours     | "2"                    | bad_entry
  change       | "add 2 07:00-22:00"    | bad_entry
  upper_case   | "END"                  | bad_entry
  end_as_tag   | "end 07:00-22:00"      | bad_tag
  removal      | "remove 2"             | bad_tag
  short_hours  | "2 7-22"               | bad_hours
  same_tag     | "00A 07:00-22:00"      | repeated
  hidden_entry | "# new\r2 07:00-22:00" | other_break
  hidden_end   | "# that's all\u{b}end" | other_break
}

test "names the first bad line, and a missing `end` as well" {
  bad = each(BadEntry.all)
  text = "a 07:00-22:00\n\n{bad.line}\nkey\n"
  expected = BadLine { number: 3, mistake: bad.mistake }
  expect parse(text + "end\n") fails BadLine { number: 3, mistake: expected.mistake }
  expect parse(text) fails NoEnd { bad_line: some(expected) }
}

test "a register needs `end`, even if it's empty" {
  expect parse(each("", "\n", "# end\n", "1 07:00-22:00  # end\n")) fails NoEnd { bad_line: none }
}

test "nothing but comments may follow `end`" {
  expect parse("end\n\n{each("1 07:00-22:00", "end", "key")}\n") fails BadLine {
    number: 3,
    mistake: after_end,
  }

  expect parse("end\n# new\r1 07:00-22:00\n") fails BadLine { number: 2, mistake: other_break }
  expect parse("end  # new\r1 07:00-22:00\n") fails NoEnd { bad_line: some(_) }
}

test "wherever a register is cut, it's refused or has all of its tags" (
  lines: List<(u64, Ending)>,
  last: Ending,
) {
  var text = "", whole = List<(u64, Hours)>()
  for (number, ending) in lines.first_items(4) {
    if whole.has((number, hours(7))) { continue }
    whole.push((number, hours(7)))
    text.add("{number.hex(1)} 07:00-22:00{ending.text}")
  }

  end_at = text.size
  text.add("end{last.text}")
  var line_number = 1
  for at, byte in text.bytes {
    cut = text.bytes[..at + 1]
    if byte != '\n' {
      expect parse(cut) fails BadLine { number: line_number, mistake: cut_off }
      continue
    }

    line_number += 1
    if at < end_at {
      expect parse(cut) fails NoEnd { bad_line: none }
    } else {
      expect entries(parse(cut)) == whole
    }
  }
}
