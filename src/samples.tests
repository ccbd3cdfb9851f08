// Small tables and changes for the tests, drawn as text, and the ways to end a line.
import ./change_list { ChangeList }
import ./changes { Change, Changes, Replacements, no_replacements }
import ./door { Hours, Record, Slot, Slots, Tag }

// A different set of hours for each digit.
pub fn hours(digit: Int) -> Hours { Hours { from: u16(digit * 60), until: 22 * 60 } }

// The tag that a name such as "b3" stands for in a table of `size` slots. The digit is the slot
// where its search starts, and the letter tells it from the others that start there.
pub fn tag(name: Str, size: Size) -> Tag {
  var to_skip = Int(name[0] - 'a'), candidate = Tag { number: 1 }
  loop {
    if door.start(candidate, size) == name[1] - '0' {
      if to_skip == 0 { return candidate }
      to_skip -= 1
    }

    candidate.number += 1
  }
}

// Reads a drawing such as ". a1=7 x": an empty slot, tag a1 with hours(7), and a removed slot.
pub fn drawn(drawing: Str) -> Slots {
  words = drawing.words().list()
  words.map(word => match word {
    "." => door.blank
    "x" => Slot { ..door.blank, flag: :removed }
    else => Slot {
      flag: :active,
      record: Record { tag: tag(word, words.size), hours: hours(Int(word[3] - '0')) },
    }
  })
}

// Every table of four slots over six kinds of slot, which include two copies of one tag.
pub fn tables_of_four() -> List<Slots> {
  kinds = ["a3=1", "a3=2", "b3=1", "a0=1", "x", "."].map(word => drawn("{word} . . .")[0])
  var tables = List<Slots>()
  for number in 0..kinds.size.pow(4) {
    tables.push(List.filled_by(4, at => kinds[number / kinds.size.pow(at) % kinds.size]))
  }

  tables
}

// Reads changes such as "+a0=7 ~b1=8 -c2", which add, change and remove a tag.
pub fn asked(drawing: Str, size: Size) -> Changes {
  Map.of(drawing.words().list(), word => {
    change: Change = match word[0] {
      '+' => :add(hours(Int(word[4] - '0')))
      '~' => :change(hours(Int(word[4] - '0')))
      else => :remove
    }

    (tag(word[1..], size), change)
  })
}

// Reads replacements such as "a0>b1", in which b1 takes over from a0.
pub fn replaced(drawing: Str, size: Size) -> Replacements {
  var replacements = copy no_replacements
  for word in drawing.words() { replacements.add(tag(word, size), tag(word[3..], size)) }
  replacements
}

// A list that has these changes, and then these replacements.
pub fn listed(drawn_changes: Str, drawn_replacements: Str, size: Size) -> ChangeList {
  var list = ChangeList.new()
  for each_tag, change in asked(drawn_changes, size) { list.add_change(each_tag, change) }
  for new, lost in replaced(drawn_replacements, size).lost_by_new {
    list.add_replacement(lost, new)
  }

  list
}

// The table without the leftover records of its inactive slots, to compare with a drawing.
pub fn without_leftovers(slots: Slots) -> Slots {
  slots.map(slot => if slot.flag is :active {
    slot
  } else {
    Slot { ..door.blank, flag: slot.flag }
  })
}

// What may follow the words of a line in a list or a register. The comments look like lines.
pub table Ending      | text: Str {
  plain               | "\n"
  windows             | "\r\n"
  blank_lines         | " \n\n\t\n"
  change_comment      | "# remove 1 # Åsa\n"
  change_comment_line | "\n  # add 2 07:00-22:00\n"
  end_comment         | " # end\n"
  end_comment_line    | "\n#end\n"
}
