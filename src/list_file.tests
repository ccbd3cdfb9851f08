import ./change_list { same_tag }
import ./door { Hours, Tag }
import ./lines { bad_hours, bad_tag, other_break, repeated }
import ./samples { Ending, hours }

test "reads each kind of change, and skips comments and blank lines" {
  text = "# March\r\nadd 0A 07:00-22:00  # Åsa\n\n change\tb 08:00-22:00\nremove c\n"
  expect parse(text).changes == Map.of_pairs([
    (Tag { number: 10 }, Change.add(hours(7))),
    (Tag { number: 11 }, Change.change(hours(8))),
    (Tag { number: 12 }, Change.remove),
  ])
}

test "names the line that has a mistake" {
  expect parse("\nadd 1\n") fails BadLine { number: 2, mistake: bad_form }
  expect parse("remove 1 2\n") fails BadLine { number: 1, mistake: bad_form }
  expect parse("remove key\n") fails BadLine { number: 1, mistake: bad_tag }
  expect parse("change 1 7-22\n") fails BadLine { number: 1, mistake: bad_hours }
  expect parse("remove 0a\nadd A 07:00-22:00\n") fails BadLine { number: 2, mistake: repeated }
}

test "a replacement is read as its lost tag's removal, and a new tag to take over" {
  list = parse("replace\t0A b  # lost\r\n")
  expect list.changes == Map.of_pairs([(Tag { number: 10 }, Change.remove)])
  expect list.replacements.lost_by_new == Map.of_pairs([(Tag { number: 11 }, Tag { number: 10 })])
}

test "a replacement has two different tags, and nothing else" {
  expect parse("replace{each("", " 1", " 1 2 3", " 1 2 07:00-22:00")}\n") fails BadLine {
    number: 1,
    mistake: bad_form,
  }

  expect parse("replace {each("key 1", "1 key", "1 07:00-22:00")}\n") fails BadLine {
    number: 1,
    mistake: bad_tag,
  }

  expect parse("replace 0a A\n") fails BadLine { number: 1, mistake: same_tag }
}

test "neither of a replacement's tags may be on another line" {
  number = each(1, 2)
  other =
    each("remove {number}", "add {number} 07:00-22:00", "replace {number} 3", "replace 3 {number}")
  expect parse("replace 1 2\n{other}\n") fails BadLine { number: 2, mistake: repeated }
  expect parse("{other}\nreplace 1 2\n") fails BadLine { number: 2, mistake: repeated }
}

test "a last line needs its LF, whatever it holds, but a list may be empty" {
  last = each("remove 2", "replace 2 3", "remove 2\r", "remo", "# lost", "  ", "\r", "\u{2028}")
  expect parse("remove 1\n{last}") fails BadLine { number: 2, mistake: cut_off }
  expect parse("\u{feff}") fails BadLine { number: 1, mistake: cut_off }
  expect parse("").changes.is_empty()
}

test "a comment can't swallow the lines of a file whose lines end in CR alone" {
  expect parse("# March\rremove 1\r") fails BadLine { number: 1, mistake: cut_off }
  expect parse("# March\rremove 1\r\n") fails BadLine { number: 1, mistake: other_break }
  expect parse("\nremove 1  # lost\rremove 2\n") fails BadLine { number: 2, mistake: other_break }
  expect parse("remove 1  # lost\r\r\nremove 2\r\n").changes.size == 2
}

test "a comment can't swallow the line after a word processor's soft break" {
  expect parse("# lost\u{2028}remove 1\n") fails BadLine { number: 1, .. }
}

test "a page break or a CR at either end of a line hides nothing, and is allowed" {
  expect parse("\u{c}remove 1  # lost\u{c}\n\rremove 2\n").changes.size == 2
}

test "a comment may hold any character but one that starts a new line" {
  for code in 0..=0x10_ffff {
    char = Char.of(u32(code)) else continue
    text = "# lost{char}remove 1\n"
    if char == '\n' {
      expect parse(text).changes.size == 1
    } else if char != '\t' and char.is_space() and char.is_unsafe_to_print() {
      // This is all the white space that doesn't just move to the right.
      expect parse(text) fails BadLine { number: 1, .. }
    } else {
      expect parse(text).changes.is_empty()
    }
  }
}

// One line of a list, and the ways in which it may be written.
data Line {
  number: u64,
  verb: Verb,
  from: Minute,
  until: Minute,
  is_upper_case: Bool,
  has_zeros: Bool,
  has_tabs: Bool,
  ending: Ending,
}

type Verb = add | change | remove
type Minute = Int where 0 <= it < 24 * 60

fn Line.text(self) -> Text {
  clock = [@from, @until].map(time => "{(time / 60).zero_pad(2)}:{(time % 60).zero_pad(2)}")
  digits = @number.hex(if @has_zeros { 20 } else { 1 })
  var words: List<Text> = [@verb.name, if @is_upper_case { digits.upper_ascii() } else { digits }]
  if @verb is not :remove { words.push(clock.join("-")) }
  words.join(if @has_tabs { "\t " } else { " " }) + @ending.text
}

test "every line is read, in order, or the first bad one is named" (lines: List<Line>) {
  var text = "", expected = List<(Tag, Change)>()
  for line in lines {
    number = text.count("\n") + 1
    text.add(line.text())
    if line.verb is not :remove and line.from == line.until {
      expect parse(text) fails BadLine { number: number, mistake: bad_hours }
      return
    }

    if expected.any(((earlier, _)) => earlier.number == line.number) {
      expect parse(text) fails BadLine { number: number, mistake: repeated }
      return
    }

    span = Hours { from: u16(line.from), until: u16(line.until) }
    expected.push(
      (
        Tag { number: line.number },
        match line.verb {
          :add => Change.add(span)
          :change => :change(span)
          :remove => :remove
        },
      )
    )
  }

  expect parse(text).changes.map((each_tag, change) => (each_tag, change)) == expected
}

test "wherever a list is cut, it's refused or asks for just what its first lines did" (
  lines: List<Line>,
) {
  var text = "", whole = List<(Tag, Change)>()
  for line in lines.first_items(4) {
    // A list that has a mistake is refused, cut or not.
    list = parse(text + line.text()) catch _ { continue }
    whole = list.changes.map((each_tag, change) => (each_tag, change))
    text.add(line.text())
  }

  var line_number = 1
  for at, last in text.bytes {
    cut = text.bytes[..at + 1]
    if last == '\n' {
      left = parse(cut).changes.map((each_tag, change) => (each_tag, change))
      expect left == whole.first_items(left.size)
      line_number += 1
    } else {
      expect parse(cut) fails BadLine { number: line_number, .. }
    }
  }
}
