// The writes that an update is made of, and what the door may see while they're under way.
import ./door { Flag, Record, Slot, Slots }

// A flag is one byte, so it changes at once. A record can be caught half written.
pub type Write = record(Record) | flag(Flag)

// Writes that may land in any order, by their slots. They're all on the disk before the next round.
pub type Round = Map<Size, Write>

pub fn written(slot: Slot, write: Write?) -> Slot {
  match write {
    none => slot
    some(:record(record)) => Slot { ..slot, record }
    some(:flag(flag)) => Slot { ..slot, flag }
  }
}

// The table once all of a round's writes have landed.
pub spec fn after(slots: Slots, round: Round) -> Slots {
  claim result.size == slots.size
  claim every at in 0..slots.size { result[at] == written(slots[at], round.get(at)) }

  range_list(0, slots.size).map(at => written(slots[at], round.get(at)))
}

pub fn apply(edit slots: Slots, round: Round) {
  require every at, _ in round { at < slots.size }
  claim slots == after(old slots, round)

  for at, write in round {
    invariant every other in 0..slots.size {
      slots[other]
        == if _rest.has(other) {
          (old slots)[other]
        } else {
          written((old slots)[other], round.get(other))
        }
    }

    slots[at] = written(slots[at], write)
  }
}

// Whether the door could see `seen` during a round. Each write has landed or hasn't, whatever the
// others did, and a record that's being written holds anything at all. That covers the moment after
// each write, a kill, a power cut, and a search that reads its slots while the round goes on.
pub spec fn may_see(before: Slots, round: Round, seen: Slots) -> Bool {
  seen.size == before.size and every at in 0..before.size {
    match round.get(at) {
      none => seen[at] == before[at]
      some(:flag(flag)) => seen[at] == before[at] or seen[at] == Slot { ..before[at], flag }
      some(:record(_)) => seen[at].flag == before[at].flag
    }
  }
}
