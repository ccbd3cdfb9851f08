import ./samples { asked, drawn, hours, tag }

// Reads a drawing such as "a0=7 b1=8", for a table of `size` slots.
fn listing(drawing: Str, size: Size) -> Register {
  words = drawing.words().list()
  Register { hours: Map.of(words, word => (tag(word, size), hours(Int(word[3] - '0')))) }
}

test "only what differs is changed, and additions keep the register's order" {
  needed = listing("b4=7 a1=8 a0=7 a3=7 a4=7", 5).changes_for(drawn("a0=7 a1=7 a2=7 . ."), 1)
  expect needed.entry_list() == asked("-a2 +b4=7 ~a1=8 +a3=7 +a4=7", 5).entry_list()
}

test "a stranded tag is added again, and a spare copy's hours don't count" {
  expect listing("a0=6 b0=9", 5).changes_for(drawn("a0=7 a0=6 . b0=9 ."), 0)
    == asked("~a0=6 +b0=9", 5)
}

test "only the tags that the door finds count toward the limit, which may be reached" {
  slots = drawn("a0=7 a0=6 a2=7 . b0=9 x")
  expect listing("", 6).changes_for(slots, 2) == asked("-a0 -a2", 6)
  expect listing("", 6).changes_for(slots, 1) fails TooManyRemovals { count: 2, limit: 1 }
  expect listing("a0=7 a3=7", 6).changes_for(slots, 0) fails TooManyRemovals { count: 1, limit: 0 }
}
