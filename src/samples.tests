// Small tables for the tests, drawn as text.
import ./change_list { ChangeList }
import ./changes { Change, Changes, Replacements, no_replacements }
import ./door { Hours, Record, Slot, Slots, Tag }

// A different set of hours for each digit.
pub fn hours(digit: Int) -> Hours { Hours { from: u16(digit * 60), until: 22 * 60 } }

// The tag that a name such as "b3" stands for in a table of `size` slots. The digit is the slot
// where its search starts, and the letter tells it from the others that start there.
pub fn tag(name: Str, size: Size) -> Tag {
  var to_skip = Int(name[0] - 'a'), candidate = Tag { number: 1 }
  loop {
    if door.start(candidate, size) == name[1] - '0' {
      if to_skip == 0 { return candidate }
      to_skip -= 1
    }

    candidate.number += 1
  }
}

// Reads a drawing such as ". a1=7 x": an empty slot, tag a1 with hours(7), and a removed slot.
pub fn drawn(drawing: Str) -> Slots {
  words = drawing.words().list()
  words.map(word => match word {
    "." => door.blank
    "x" => Slot { ..door.blank, flag: :removed }
    else => Slot {
      flag: :active,
      record: Record { tag: tag(word, words.size), hours: hours(Int(word[3] - '0')) },
    }
  })
}

// Reads changes such as "+a0=7 ~b1=8 -c2", which add, change and remove a tag.
pub fn asked(drawing: Str, size: Size) -> Changes {
  Map.of(drawing.words().list(), word => {
    change: Change = match word[0] {
      '+' => :add(hours(Int(word[4] - '0')))
      '~' => :change(hours(Int(word[4] - '0')))
      else => :remove
    }

    (tag(word[1..], size), change)
  })
}

// Reads replacements such as "a0>b1", in which b1 takes over from a0.
pub fn replaced(drawing: Str, size: Size) -> Replacements {
  var replacements = copy no_replacements
  for word in drawing.words() { replacements.add(tag(word, size), tag(word[3..], size)) }
  replacements
}

// A list that has these changes, and then these replacements.
pub fn listed(drawn_changes: Str, drawn_replacements: Str, size: Size) -> ChangeList {
  var list = ChangeList.new()
  for each_tag, change in asked(drawn_changes, size) { list.add_change(each_tag, change) }
  for new, lost in replaced(drawn_replacements, size).lost_by_new {
    list.add_replacement(lost, new)
  }

  list
}

// The table without the leftover records of its inactive slots, to compare with a drawing.
pub fn without_leftovers(slots: Slots) -> Slots {
  slots.map(slot => if slot.flag is :active {
    slot
  } else {
    Slot { ..door.blank, flag: slot.flag }
  })
}
