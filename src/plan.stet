// A whole update that's known to be safe. Nothing else can be written to a table.
import ./changes { Changes, Replacements }
import ./door { Slots, Tag, answer }
import ./rounds { Round, may_see }
import ./safety { answers_old_or_new, finds_lost_or_new, has_empty_slot, is_safe, wanted }

// The table after the first `count` rounds.
pub spec fn stage(before: Slots, all: [Round], count: Int) -> Slots {
  decreases count

  if 0 < count <= all.size {
    rounds.after(stage(before, all, count - 1), all[count - 1])
  } else {
    before
  }
}

// Whether one of the first `count` rounds writes a record to the slot `at`.
spec fn is_written(all: [Round], count: Int, at: Size) -> Bool {
  any index, round in all { index < count and round.get(at) is some(:record(_)) }
}

pub type Plan {
  pub readonly before: Slots,
  pub readonly changes: Changes,
  pub readonly replacements: Replacements,
  pub readonly rounds: List<Round>,
  pub readonly after: Slots,
}
  // No round writes an active record, or brings back an answer that an earlier round replaced.
  claim every index, round in @rounds { is_safe(stage(@before, @rounds, index), round, @changes) }
  // Only the plan's own records are made active, since a kill may have left any other half written.
  claim every index, round in @rounds {
    every at, write in round {
      write is not :flag(:active) or is_written(@rounds, index, at)
    }
  }
  // From the first write to the last, each tag finds its old hours or its new ones, and an empty
  // slot is left to end every search.
  claim every index, round in @rounds {
    every seen: Slots {
      if may_see(stage(@before, @rounds, index), round, seen) {
        answers_old_or_new(@before, @changes, seen)
          and (has_empty_slot(seen) or not has_empty_slot(@before))
      }
    }
  }
  // A lost tag works until its replacement does.
  claim every index, round in @rounds {
    every seen: Slots {
      if may_see(stage(@before, @rounds, index), round, seen) {
        finds_lost_or_new(seen, @replacements)
      }
    }
  }
  // In the end every change is made, and no other tag's answer has changed.
  claim @after == stage(@before, @rounds, @rounds.size)
  claim every tag: Tag { answer(@after, tag) == wanted(@before, @changes, tag) }

// Returns none if a round is unsafe, or if the rounds leave a change unmade.
pub fn approve(
  before: Slots,
  changes: Changes,
  replacements: Replacements,
  take proposed: List<Round>,
) -> Plan? {
  claim if result is some(plan) { plan.before == before and identical(plan.changes, changes) }
  claim if result is some(plan) { identical(plan.replacements, replacements) }

  var slots: Slots = copy before, written = Set<Size>()
  for index, round in proposed {
    invariant slots == stage(before, proposed, index)
    invariant answers_old_or_new(before, changes, slots)
    invariant has_empty_slot(slots) or not has_empty_slot(before)
    invariant every done in 0..index {
      is_safe(stage(before, proposed, done), proposed[done], changes)
    }

    invariant every done in 0..index {
      every seen: Slots {
        if may_see(stage(before, proposed, done), proposed[done], seen) {
          answers_old_or_new(before, changes, seen)
            and (has_empty_slot(seen) or not has_empty_slot(before))
            and finds_lost_or_new(seen, replacements)
        }
      }
    }

    invariant every at in written { is_written(proposed, index, at) }
    invariant every done in 0..index {
      every at, write in proposed[done] {
        write is not :flag(:active) or is_written(proposed, done, at)
      }
    }

    if round.any((at, write) => write is :flag(:active) and not written.has(at)) { return none }
    for at, write in round {
      if write is :record(_) { written.add(at) }
    }

    if not safety.check(slots, round, changes, replacements) { return none }
    prove may_see(slots, round, rounds.after(slots, round))
    rounds.apply(edit slots, round)
  }

  if not changes.all((tag, change) => door.find(slots, tag) == change.hours()) { return none }
  Plan { before, changes, replacements, rounds: proposed, after: slots }
}
