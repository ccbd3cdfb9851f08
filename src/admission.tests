import ./samples { asked, drawn, tag }

test "a later removal makes room, and the first additions get it" {
  expect admit(drawn("a0=7 a1=7 . . ."), asked("+a2=7 +a3=7 +a4=7 ~a1=8 -a0", 5))
    == Admission { accepted: asked("+a2=7 +a3=7 ~a1=8 -a0", 5), no_room: [tag("a4", 5)] }
}

test "hidden copies and removed slots take no room" {
  expect admit(drawn("a0=7 a0=6 x ."), asked("+a2=7", 4)).no_room.is_empty()
}

test "changes that are already made are passed over" {
  expect admit(drawn("a0=7 a1=8 . ."), asked("+a0=7 ~a1=8 -a2", 4)) == Admission {}
}

test "an overfilled table has no room for new hours until a tag is removed" {
  slots = drawn("a0=7 a1=7 .")
  expect admit(slots, asked("~a0=8", 3)) == Admission { no_room: [tag("a0", 3)] }
  expect admit(slots, asked("~a0=8 -a1", 3)).no_room.is_empty()
}

test "an addition never changes hours, and a change never adds a tag" {
  slots = drawn("a0=7 . . .")
  expect admit(slots, asked("+a0=8", 4)) fails :already_there(_)
  expect admit(slots, asked("~b0=8", 4)) fails :not_there(_)
}
