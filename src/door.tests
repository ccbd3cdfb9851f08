import ./samples { drawn, hours, tag }

test "a search passes other tags and removed slots, and wraps around" {
  expect find(drawn("b2=7 . a2=6 x"), tag("b2", 4)) == hours(7)
}

test "a search stops at an empty slot, which hides what's behind it" {
  slots = drawn("a0=6 . b0=7 .")
  expect find(slots, tag("b0", 4)) is none
  expect hidden(slots) == [2]
}

test "the first copy of a tag hides the second" {
  slots = drawn("a3=6 . . a3=7")
  expect records(slots) == [Record { tag: tag("a3", 4), hours: hours(7) }]
  expect hidden(slots) == [0]
}

test "a removed slot doesn't open for the tag that it held" {
  var slots = drawn("a0=6 . .")
  slots[0].flag = :removed
  expect find(slots, tag("a0", 3)) is none
}

test "a search of a table with no empty slot ends" {
  expect find(drawn("a0=6 x x"), tag("b0", 3)) is none
}

// The door works these out for itself, so they can never change.
test "starting slots" {
  expect start(Tag { number: 1 }, 1000) == 769
  expect start(Tag { number: 0xffff_ffff_ffff_ffff }, 1000) == 526
}

test "the longest scan counts the empty slot that ends it" {
  expect longest_scan(drawn(". . .")) == 1
  expect longest_scan(drawn("x . a2=7 . a4=7")) == 3
  expect longest_scan(drawn("x x x")) == 3
}
