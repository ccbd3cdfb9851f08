import ./admission { Admission, admit }
import ./samples { asked, drawn, listed, tag }

test "a new tag gets the lost one's hours, ahead of an earlier addition" {
  needed = listed("+a3=8", "a0>b0", 4).changes_for(drawn("a0=7 a1=6 . ."))
  expect needed.entry_list() == asked("+b0=7 +a3=8 -a0", 4).entry_list()
}

test "the hours are those that the door finds, and not an older copy's" {
  expect listed("", "a0>b0", 4).changes_for(drawn("a0=7 a0=6 . .")) == asked("+b0=7 -a0", 4)
}

test "once the door finds the new tag, a replacement is only a removal" {
  slots = drawn(each("a0=7 b0=7 . .", "a0=7 b0=7 a2=7 .", "b0=8 . . .", "b0=8 . a0=7 ."))
  expect listed("", "a0>b0", 4).changes_for(slots) == asked("-a0", 4)
}

test "a replacement needs one of its tags, and never changes the hours of either" {
  list = listed("", "a0>b0", 4)
  (lost, new) = (tag("a0", 4), tag("b0", 4))
  expect list.changes_for(drawn(". . . .")) fails Conflict.nothing_to_replace(lost)
  expect list.changes_for(drawn(". a0=7 b0=7 .")) fails Conflict.nothing_to_replace(lost)
  expect list.changes_for(drawn("a0=7 b0=8 . .")) fails Conflict.already_there(new)
}

test "an overfilled table keeps its lost tags until another tag is removed" {
  slots = drawn("a0=7 a1=8 a2=9 .")
  expect admit(slots, listed("", "a0>b0 a1>b1", 4).changes_for(slots))
    == Admission { no_room: [tag("b0", 4), tag("b1", 4)] }
  expect admit(slots, listed("-a2", "a0>b0 a1>b1", 4).changes_for(slots))
    == Admission { accepted: asked("+b0=7 +b1=8 -a0 -a1 -a2", 4) }
}
