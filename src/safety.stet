// Decides whether a round is safe to write under the door. It knows nothing of how rounds are made.
import ./changes { Changes, Replacements }
import ./door { Flag, Hours, Slots, Tag, answer, scan }
import ./rounds { Round, may_see }

// What the door should answer for a tag once the changes are made.
pub spec fn wanted(before: Slots, changes: Changes, tag: Tag) -> Hours? {
  if changes.get(tag) is some(change) { change.hours() } else { answer(before, tag) }
}

pub spec fn answers_old_or_new(before: Slots, changes: Changes, seen: Slots) -> Bool {
  every tag: Tag {
    answer(seen, tag) == answer(before, tag) or answer(seen, tag) == wanted(before, changes, tag)
  }
}

pub spec fn has_empty_slot(slots: Slots) -> Bool {
  any slot in slots { slot.flag is :empty }
}

// The table is the only place that has a replacement's hours, so one of its tags has to keep them.
pub spec fn finds_lost_or_new(seen: Slots, replacements: Replacements) -> Bool {
  every new, lost in replacements.lost_by_new {
    answer(seen, lost) is not none or answer(seen, new) is not none
  }
}

pub spec fn spares_active_records(before: Slots, round: Round) -> Bool {
  every at, write in round {
    at < before.size and not (write is :record(_) and before[at].flag is :active)
  }
}

pub spec fn is_safe(before: Slots, round: Round, changes: Changes) -> Bool {
  spares_active_records(before, round) and every seen: Slots {
    if may_see(before, round, seen) {
      answers_old_or_new(before, changes, seen)
        and (has_empty_slot(seen) or not has_empty_slot(before))
    }
  }
}

// Whether each slot of `seen` has its flag from `before` or from `flags`, and if it's active, its
// record from `before`.
spec fn is_mix(before: Slots, flags: [Flag], seen: Slots) -> Bool {
  seen.size == before.size and flags.size == before.size and every at in 0..before.size {
    (seen[at].flag == before[at].flag or seen[at].flag == flags[at])
      and (seen[at].flag is not :active or seen[at].record == before[at].record)
  }
}

// Follows a tag's search with both the old and the new flag of each slot, and checks every answer
// that it could give.
fn check_search(before: Slots, flags: [Flag], tag: Tag, was: Hours?, goal: Hours?) -> Bool {
  require flags.size == before.size
  claim every seen: Slots {
    if result and is_mix(before, flags, seen) {
      answer(seen, tag) == was or answer(seen, tag) == goal
    }
  }

  may_miss = was is none or goal is none
  var at = door.start(tag, before.size)
  for step in 0..before.size {
    invariant every seen: Slots {
      if is_mix(before, flags, seen) {
        answer(seen, tag) == was
          or answer(seen, tag) == goal
          or answer(seen, tag) == scan(seen, tag, at, before.size - step)
      }
    }

    record = before[at].record
    var may_go_on = false
    for flag in [before[at].flag, flags[at]] {
      if flag is :empty {
        if not may_miss { return false }
      } else if flag is :active and record.tag == tag {
        if was != record.hours and goal != record.hours { return false }
      } else {
        may_go_on = true
      }
    }

    if not may_go_on { return true }
    at = door.next(at, before.size)
  }

  may_miss
}

// A tag that's in no active slot is never found, so only the others need a look.
fn check_searches(before: Slots, flags: [Flag], changes: Changes) -> Bool {
  require flags.size == before.size
  claim every seen: Slots {
    if result and is_mix(before, flags, seen) { answers_old_or_new(before, changes, seen) }
  }

  for at, slot in before {
    if slot.flag is not :active and flags[at] is not :active { continue }
    tag = slot.record.tag
    was = door.find(before, tag)
    goal = if changes.get(tag) is some(change) { change.hours() } else { was }
    if not check_search(before, flags, tag, was, goal) { return false }
  }

  true
}

fn is_always_found(before: Slots, flags: [Flag], tag: Tag) -> Bool {
  require flags.size == before.size
  claim every seen: Slots {
    if result and is_mix(before, flags, seen) { answer(seen, tag) is not none }
  }

  hours = door.find(before, tag) else return false
  check_search(before, flags, tag, hours, hours)
}

fn check_replacements(before: Slots, flags: [Flag], replacements: Replacements) -> Bool {
  require flags.size == before.size
  claim every seen: Slots {
    if result and is_mix(before, flags, seen) { finds_lost_or_new(seen, replacements) }
  }

  replacements.lost_by_new.all((new, lost) => {
    is_always_found(before, flags, lost) or is_always_found(before, flags, new)
  })
}

fn keeps_an_empty_slot(before: Slots, flags: [Flag]) -> Bool {
  require flags.size == before.size
  claim every seen: Slots {
    if result and is_mix(before, flags, seen) and has_empty_slot(before) { has_empty_slot(seen) }
  }

  for at, slot in before {
    if slot.flag is :empty and flags[at] is :empty { return true }
  }

  before.all(slot => slot.flag is not :empty)
}

pub fn check(before: Slots, round: Round, changes: Changes, replacements: Replacements) -> Bool {
  claim if result { is_safe(before, round, changes) }
  claim every seen: Slots {
    if result and may_see(before, round, seen) { finds_lost_or_new(seen, replacements) }
  }

  var flags = before.map(slot => slot.flag)
  for at, write in round {
    invariant every other in 0..before.size {
      (round.has(other) and not _rest.has(other)) or flags[other] == before[other].flag
    }

    if at >= before.size { return false }
    match write {
      :record(_) => if before[at].flag is :active { return false }
      :flag(flag) => flags[at] = flag
    }
  }

  prove every seen: Slots {
    if may_see(before, round, seen) { is_mix(before, flags, seen) }
  }

  keeps_an_empty_slot(before, flags)
    and check_searches(before, flags, changes)
    and check_replacements(before, flags, replacements)
}
