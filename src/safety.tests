// The proofs show that an unsafe round is refused. These name the classic mistakes, and show that
// the right way to do each job is allowed.
import ./changes { no_replacements }
import ./rounds { Write }
import ./samples { asked, drawn }

fn allows(before: Slots, writes: [(Size, Write)], changes: Str = "") -> Bool {
  check(before, Map.of_pairs(writes), asked(changes, before.size), no_replacements)
}

// The table in the drawing, with one slot written but not yet active.
fn staged(drawing: Str, at: Size) -> Slots {
  var slots = drawn(drawing)
  slots[at].flag = :empty
  slots
}

test "a record is only written to a slot that isn't active" {
  record = drawn("a0=8 . .")[0].record
  expect not allows(drawn("a0=7 . ."), [(0, :record(record))], "~a0=8")
  expect allows(drawn("a0=7 . ."), [(1, :record(record))], "~a0=8")
  expect not allows(drawn("a0=7 . ."), [(3, :record(record))], "~a0=8")
}

test "a removal can't cut off another tag's search" {
  expect not allows(drawn("a0=7 b0=7 . ."), [(0, :flag(:empty))], "-a0")
  expect allows(drawn("a0=7 b0=7 . ."), [(0, :flag(:removed))], "-a0")
}

test "a removal can't uncover an older duplicate, even one that goes in the same round" {
  slots = drawn("a0=7 a0=6 . .")
  expect not allows(slots, [(0, :flag(:removed))], "-a0")
  expect not allows(slots, [(1, :flag(:removed)), (0, :flag(:removed))], "-a0")
  expect allows(slots, [(1, :flag(:removed))], "-a0")
}

test "filling an empty slot can't uncover a stranded tag" {
  expect not allows(staged("a0=7 b0=6 . .", 0), [(0, :flag(:active))], "+a0=7")
  expect allows(staged("a0=7 x . .", 0), [(0, :flag(:active))], "+a0=7")
}

test "an old copy can't go in the round that activates the new one" {
  slots = staged("a0=7 a0=8 . .", 1)
  expect not allows(slots, [(1, :flag(:active)), (0, :flag(:removed))], "~a0=8")
  expect allows(slots, [(1, :flag(:active))], "~a0=8")
}

test "nothing is added or removed that wasn't asked for" {
  expect not allows(drawn("a0=7 . ."), [(0, :flag(:removed))])
  expect not allows(staged("a0=7 . .", 0), [(0, :flag(:active))])
  expect not allows(staged("a0=7 . .", 0), [(0, :flag(:active))], "+a0=8")
}

test "the last empty slot stays empty" {
  expect not allows(staged("a0=7 a1=7 x", 1), [(1, :flag(:active))], "+a1=7")
}
