// The register of who may use the laundry, and the changes that make a table match it.
import ./changes { Change, Changes }
import ./door { Hours, Slots, Tag, answer }
import ./lines { BadLine, bad_hours }

pub data Register {
  hours: Map<Tag, Hours> = Map(),  // in the order of their lines

  // The line of each tag whose hours a list of changes couldn't give. `show` prints such hours if
  // another program stored them, so the line is only bad if the door doesn't have them already.
  odd_lines: Map<Tag, Int> = Map(),
}

// The register may be another building's.
pub data TooManyRemovals { count: Int, limit: Int }

// How many of the tags that the door finds aren't in the register.
pub spec fn Register.removals(self, slots: Slots) -> Int {
  door.records(slots).count(record => not @hours.has(record.tag))
}

pub spec fn Register.is_refused(self, slots: Slots, max_removals: Int) -> Bool {
  @removals(slots) > max_removals
    or any tag, _ in @odd_lines { answer(slots, tag) != @hours.get(tag) }
}

// Whether this is the change, if any, that takes a tag from `current` to `goal`.
spec fn is_needed(change: Change?, current: Hours?, goal: Hours?) -> Bool {
  match change {
    none => current == goal
    some(:add(hours)) => current is none and goal == hours
    some(:change(hours)) => current is not none and current != goal and goal == hours
    some(:remove) => current is not none and goal is none
  }
}

// The changes after which the door finds just the register's tags, each with its hours. The
// additions are in the register's order, which is the order that they get room in.
pub fn Register.changes_for(self, slots: Slots, max_removals: Int) -> Changes {
  claim fails == @is_refused(slots, max_removals)

  // Each tag that differs has the change that it needs, and no other tag has one.
  claim if succeeds {
    every tag: Tag {
      is_needed(result.get(tag), answer(slots, tag), @hours.get(tag))
    }
  }

  for tag, number in @odd_lines {
    if door.find(slots, tag) != @hours.get(tag) { fail BadLine { number, mistake: bad_hours } }
  }

  prove every tag, _ in @odd_lines { answer(slots, tag) == @hours.get(tag) }
  unlisted = door.records(slots).filter(record => not @hours.has(record.tag))
  prove unlisted.size == @removals(slots)
  if unlisted.size > max_removals {
    fail TooManyRemovals { count: unlisted.size, limit: max_removals }
  }

  prove not @is_refused(slots, max_removals)
  var needed = Map.of(unlisted, record => (record.tag, Change.remove))
  for tag, hours in @hours {
    invariant every other: Tag {
      if _rest.has(other) {
        not needed.has(other)
      } else {
        is_needed(needed.get(other), answer(slots, other), @hours.get(other))
      }
    }

    match door.find(slots, tag) {
      none => needed[tag] = :add(hours)
      some(current) => if current != hours { needed[tag] = :change(hours) }
    }
  }

  needed
}
