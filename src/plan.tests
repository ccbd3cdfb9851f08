import ./changes { no_replacements }
import ./rounds { Write }
import ./samples { asked, drawn, replaced }

// Tries to change a0's hours from 7 to 8, with a round for each write.
fn approves(writes: [(Size, Write)]) -> Bool {
  proposed = writes.map(write => Map.of_pairs([write]))
  approve(drawn("a0=7 . . ."), asked("~a0=8", 4), no_replacements, proposed) is not none
}

test "a plan has to be in a safe order, and has to finish the job" {
  record: (Size, Write) = (1, :record(drawn("a0=8 . . .")[0].record))
  activate: (Size, Write) = (1, :flag(:active))
  retire: (Size, Write) = (0, :flag(:removed))
  expect approves([record, activate, retire])
  expect not approves([record, retire, activate])
  expect not approves([activate, record, retire])
  expect not approves([record, activate])
  expect not approves([])
}

test "a leftover record is never made active, even where the door wouldn't find it" {
  var slots = drawn(". a0=7 . .")
  slots[1].flag = each(door.Flag.empty, door.Flag.removed)
  activate: Round = Map.of_pairs([(1, Write.flag(:active))])
  expect approve(slots, Map(), no_replacements, [activate]) is none
}

test "a lost tag is only removed in a round after the one that makes its replacement active" {
  slots = drawn("a0=7 . . .")
  wanted = asked("+a2=7 -a0", 4)
  replacements = replaced("a0>a2", 4)
  record: Round = Map.of_pairs([(2, Write.record(drawn("a2=7 . . .")[0].record))])
  activate: Round = Map.of_pairs([(2, Write.flag(:active))])
  retire: Round = Map.of_pairs([(0, Write.flag(:removed))])
  both: Round = Map.of_pairs([(2, Write.flag(:active)), (0, Write.flag(:removed))])
  expect approve(slots, wanted, replacements, [record, activate, retire]) is not none
  expect approve(slots, wanted, replacements, [record, retire, activate]) is none
  expect approve(slots, wanted, replacements, [record, both]) is none

  // An addition and a removal that have nothing to do with each other may land in any order.
  expect approve(slots, wanted, no_replacements, [record, both]) is not none
}
