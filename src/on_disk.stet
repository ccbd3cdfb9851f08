// What a plan's writes do to the bytes of the file. This carries the claims about a plan, which are
// about slots, over to what the door really reads. None of it runs.
import ./door { Slots }
import ./layout { bytes_of, is_table, offset_of, slot_in, spells }
import ./plan { Plan, stage }
import ./rounds { Round, Write, may_see, written }
import ./safety { answers_old_or_new, has_empty_slot }

// The file once `data` has been written at `offset`.
pub spec fn patched(file: [u8], offset: Int, data: [u8]) -> [u8] {
  claim result.size == file.size
  claim every i in 0..file.size {
    result[i] == if offset <= i < offset + data.size { data[i - offset] } else { file[i] }
  }

  range_list(0, file.size)
    .map(i => if offset <= i < offset + data.size { data[i - offset] } else { file[i] })
}

// The file after the first `count` writes of a round.
pub spec fn after_writes(file: [u8], round: Round, count: Int) -> [u8] {
  decreases count

  if not (0 < count <= round.size) { return file }
  entry = round.entry_list()[count - 1]
  patched(
    after_writes(file, round, count - 1),
    offset_of(entry.key, entry.value),
    bytes_of(entry.value),
  )
}

// The file after the first `count` rounds.
pub spec fn after_rounds(file: [u8], all: [Round], count: Int) -> [u8] {
  decreases count

  if not (0 < count <= all.size) { return file }
  after_writes(after_rounds(file, all, count - 1), all[count - 1], all[count - 1].size)
}

// Whether the file could hold `seen` during a round, or after a kill or a power cut in it. A flag
// that's being written is old or new, and each byte of a record that's being written is anything.
pub spec fn may_hold(file: [u8], round: Round, seen: [u8]) -> Bool {
  seen.size == file.size and every i in 0..file.size {
    seen[i] == file[i] or any at, write in round {
      offset_of(at, write) <= i < offset_of(at, write) + bytes_of(write).size
        and (write is :record(_) or seen[i] == bytes_of(write)[0])
    }
  }
}

// Whether each write stays within the file's slots. One past its end would make the file grow.
pub spec fn fits(round: Round, file: [u8]) -> Bool {
  every at, write in round {
    16 <= offset_of(at, write) and offset_of(at, write) + bytes_of(write).size <= file.size
  }
}

// Whether the file starts as the plan's first table, and ends as its last, and is at every moment
// between them a table in which each tag finds its old hours or its new ones.
pub spec fn is_safe_for(plan: Plan, file: [u8]) -> Bool {
  spells(file, plan.before)
    and spells(after_rounds(file, plan.rounds, plan.rounds.size), plan.after)
    and (every round in plan.rounds { fits(round, file) })
    and every index, round in plan.rounds {
      every seen: List<u8> {
        if may_hold(after_rounds(file, plan.rounds, index), round, seen) {
          is_table(seen) and every slots: Slots {
            if spells(seen, slots) {
              may_see(stage(plan.before, plan.rounds, index), round, slots)
                and answers_old_or_new(plan.before, plan.changes, slots)
                and (has_empty_slot(slots) or not has_empty_slot(plan.before))
            }
          }
        }
      }
    }
}

pub proof fn a_plan_is_safe_for_its_file(plan: Plan, file: [u8]) {
  about is_safe_for(plan, file)

  require spells(file, plan.before)

  claim is_safe_for(plan, file)

  rounds_land(plan, file, plan.rounds.size)
  prove every index, round in plan.rounds { fits(round, file) } by {
    prove stage(plan.before, plan.rounds, index).size == plan.before.size by {
      stage_keeps_size(plan.before, plan.rounds, index)
    }
  }

  prove every index, round in plan.rounds {
    every seen: List<u8> {
      if may_hold(after_rounds(file, plan.rounds, index), round, seen) {
        is_table(seen) and every slots: Slots {
          if spells(seen, slots) {
            may_see(stage(plan.before, plan.rounds, index), round, slots)
          }
        }
      }
    }
  } by {
    a_torn_round_is_foreseen(
      after_rounds(file, plan.rounds, index),
      stage(plan.before, plan.rounds, index),
      round,
      seen,
    )
  }
}

// So `may_hold` covers the moment after each write.
pub proof fn each_write_is_foreseen(file: [u8], round: Round, count: Int) {
  decreases count
  claim may_hold(file, round, after_writes(file, round, count))

  if count > 0 { each_write_is_foreseen(file, round, count - 1) }
}

proof fn a_write_lands(file: [u8], at: Size, write: Write) {
  require is_table(file), 32 + 16 * at <= file.size

  spec now = patched(file, offset_of(at, write), bytes_of(write))
  claim is_table(now)
  claim slot_in(now, at) == written(slot_in(file, at), write)
  claim every other in 0..file.size / 16 - 1 {
    other == at or slot_in(now, other) == slot_in(file, other)
  }
}

proof fn writes_land(file: [u8], slots: Slots, round: Round, count: Int) {
  require spells(file, slots), 0 <= count <= round.size
  require every at, _ in round { at < slots.size }
  decreases count
  claim is_table(after_writes(file, round, count))
    and after_writes(file, round, count).size == file.size
  claim every at in 0..slots.size {
    slot_in(after_writes(file, round, count), at)
      == if round.keys()[..count].has(at) { written(slots[at], round.get(at)) } else { slots[at] }
  }

  if count > 0 {
    writes_land(file, slots, round, count - 1)
    entry = round.entry_list()[count - 1]
    a_write_lands(after_writes(file, round, count - 1), entry.key, entry.value)
  }
}

proof fn rounds_land(plan: Plan, file: [u8], count: Int) {
  require spells(file, plan.before), 0 <= count <= plan.rounds.size
  decreases count
  claim spells(after_rounds(file, plan.rounds, count), stage(plan.before, plan.rounds, count))

  if count > 0 {
    rounds_land(plan, file, count - 1)
    round = plan.rounds[count - 1]
    writes_land(
      after_rounds(file, plan.rounds, count - 1),
      stage(plan.before, plan.rounds, count - 1),
      round,
      round.size,
    )
  }
}

proof fn a_torn_round_is_foreseen(file: [u8], before: Slots, round: Round, seen: [u8]) {
  require spells(file, before), may_hold(file, round, seen)
  claim is_table(seen)
  claim every slots: Slots {
    if spells(seen, slots) { may_see(before, round, slots) }
  }
}

proof fn stage_keeps_size(before: Slots, all: [Round], count: Int) {
  claim stage(before, all, count).size == before.size
}
