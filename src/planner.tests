import ./plan { Plan }
import ./samples { asked, drawn, without_leftovers }

fn planned(drawing: Str, drawn_changes: Str) -> Plan {
  slots = drawn(drawing)
  wanted = asked(drawn_changes, slots.size)
  plan.approve(slots, wanted, propose(slots, wanted)) else panic("the plan wasn't approved")
}

fn ends_as(drawing: Str, drawn_changes: Str, expected: Str) -> Bool {
  without_leftovers(planned(drawing, drawn_changes).after) == drawn(expected)
}

test "a tidy table needs no writes" { expect planned("a0=7 b0=7 . a3=7", "").rounds.is_empty() }

test "a duplicate and a stranded tag are cleaned up" {
  expect ends_as("a0=7 a0=6 . b0=5 .", "", "a0=7 . . . .")
}

test "a removed tag's older duplicate goes with it" {
  expect ends_as("a0=7 a0=6 a0=5 .", "-a0", ". . . .")
}

test "the tags behind a removed one move up, around the end of the table" {
  expect ends_as("b4=6 a0=5 a2=8 . a4=7", "-a4", "a0=5 . a2=8 . b4=6")
}

test "the longest search gets the shortcut" {
  expect ends_as("x b0=7 c0=7 d0=7 .", "", "d0=7 b0=7 c0=7 . .")
}

test "a table with no empty slot gets some back" { expect ends_as("x x a0=7", "", "a0=7 . .") }
