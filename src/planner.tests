import random
import ./changes { Change, no_replacements }
import ./door { Hours, Tag }
import ./plan { Plan }
import ./samples { asked, drawn, hours, replaced, tables_of_four, tag, without_leftovers }
import ./admission

fn planned(drawing: Str, drawn_changes: Str, drawn_replacements: Str = "") -> Plan {
  slots = drawn(drawing)
  wanted = asked(drawn_changes, slots.size)
  replacements = replaced(drawn_replacements, slots.size)
  plan.approve(slots, wanted, replacements, propose(slots, wanted, replacements))
    else panic("the plan wasn't approved")
}

fn ends_as(drawing: Str, drawn_changes: Str, expected: Str) -> Bool {
  without_leftovers(planned(drawing, drawn_changes).after) == drawn(expected)
}

test "a tidy table needs no writes" { expect planned("a0=7 b0=7 . a3=7", "").rounds.is_empty() }

test "a duplicate and a stranded tag are cleaned up" {
  expect ends_as("a0=7 a0=6 . b0=5 .", "", "a0=7 . . . .")
}

test "a removed tag's older duplicate goes with it" {
  expect ends_as("a0=7 a0=6 a0=5 .", "-a0", ". . . .")
}

test "the tags behind a removed one move up, around the end of the table" {
  expect ends_as("b4=6 a0=5 a2=8 . a4=7", "-a4", "a0=5 . a2=8 . b4=6")
}

test "the longest search gets the shortcut" {
  expect ends_as("x b0=7 c0=7 d0=7 .", "", "d0=7 b0=7 c0=7 . .")
}

test "a table with no empty slot gets some back" { expect ends_as("x x a0=7", "", "a0=7 . .") }

test "an addition is a record, and then a flag" {
  record = drawn("b0=8 . . .")[0].record
  expect planned("a0=7 . . .", "+b0=8").rounds
    == [Map.of_pairs([(1, Write.record(record))]), Map.of_pairs([(1, Write.flag(:active))])]
}

test "every tag of a full table can change its hours" {
  expect ends_as("a0=7 a1=7 a2=7 . .", "~a0=1 ~a1=2 ~a2=3", "a0=1 a1=2 a2=3 . .")
}

test "an addition doesn't uncover the stranded copy that a kill left" {
  expect ends_as(". b0=6 . .", "+a0=7", "a0=7 . . .")
}

test "a replacement is active before the lost tag is removed" {
  record = drawn("a2=7 . . .")[0].record
  expect planned("a0=7 . . .", "+a2=7 -a0", "a0>a2").rounds == [
    Map.of_pairs([(2, Write.record(record))]),
    Map.of_pairs([(2, Write.flag(:active))]),
    Map.of_pairs([(0, Write.flag(:removed))]),
    Map.of_pairs([(0, Write.flag(:empty))]),
  ]
}

test "every tag of a full table can be replaced" {
  after = planned("a0=1 a1=2 a2=3 . .", "+b0=1 +b1=2 +b2=3 -a0 -a1 -a2", "a0>b0 a1>b1 a2>b2").after
  expect without_leftovers(after) == drawn("b0=1 b1=2 b2=3 . .")
}

test "a lost tag whose replacement is there already makes room for the next one" {
  after = planned("a0=1 a1=2 b0=1 .", "+b1=2 -a0 -a1", "a0>b0 a1>b1").after
  expect without_leftovers(after) == drawn("b0=1 b1=2 . .")
}

// Which slots are in use once these tags are put in an empty table. Their order makes no difference
// to that, or to the total length of their searches.
fn used_in_fresh_table(records: [Record], size: Size) -> List<Bool> {
  var used = List.filled(size, false)
  for record in records {
    var at = door.start(record.tag, size)
    while used[at] { at = (at + 1) % size }
    used[at] = true
  }

  used
}

// The plan has to be approved, and has to leave a table as tidy as a new one.
fn check_plan(slots: Slots, wanted: Changes) {
  accepted = admission.admit(slots, wanted).accepted
  proposed = propose(slots, accepted, no_replacements)
  approved = plan.approve(slots, accepted, no_replacements, proposed) else panic("not approved")
  expect approved.after.map(slot => slot.flag)
    == used_in_fresh_table(door.records(approved.after), slots.size)
      .map(is_used => if is_used { Flag.active } else { :empty })
}

// Asks for hours, or with none for a removal, in the words that suit the table.
fn change_for(slots: Slots, tag: Tag, goal: Hours?) -> Change {
  new_hours = goal else return :remove
  if door.find(slots, tag) is none { :add(new_hours) } else { :change(new_hours) }
}

test "every table of four slots can be updated, however it was left" {
  set_time_limit(120s)
  tags = ["a3", "b3", "a0"].map(name => tag(name, 4))
  for slots in tables_of_four() {
    for choices in 0..27 {
      var wanted = Map<Tag, Change>()
      for index, each_tag in tags {
        match choices / 3.pow(index) % 3 {
          0 => {}
          1 => wanted[each_tag] = change_for(slots, each_tag, hours(3))
          else => wanted[each_tag] = :remove
        }
      }

      check_plan(slots, wanted)
    }
  }
}

test "a table can be updated again after a kill at any write" (seed: Int) {
  var rng = random.new(seed)
  size = 3 + rng.below(40)
  var slots: Slots = List.filled(size, door.blank)
  for _ in 0..12 {
    var wanted = Map<Tag, Change>()
    for _ in 0..rng.below(2 * size) {
      some_tag = Tag { number: u64(rng.below(3 * size) * 1_000_003) }
      goal = if rng.below(4) == 0 { none } else { hours(rng.below(9)) }
      wanted[some_tag] = change_for(slots, some_tag, goal)
    }

    check_plan(slots, wanted)

    proposed = propose(slots, admission.admit(slots, wanted).accepted, no_replacements)
    last = rng.below(2 * proposed.size + 1)
    for index, round in proposed.first_items(last + 1) {
      var landed = copy round
      if index == last { landed.retain((_, _) => rng.below(2) == 0) }
      rounds.apply(edit slots, landed)
    }
  }
}
