// Which changes a table has room for, and which conflict with it.
import ./changes { Changes, Conflict }
import ./door { Slots, Tag }

// One slot stays empty so that every search ends. Another is spare, because new hours are written
// beside the old ones, and never over them.
pub const reserved_slots = 2

pub data Admission {
  accepted: Changes = Map(),  // the changes that are still to be made, and that fit
  no_room: List<Tag> = [],
}

// How many more tags the table would hold once the accepted changes are made. It's negative if the
// table is overfilled.
pub spec fn room_after(slots: Slots, accepted: Changes) -> Int {
  staying = door.records(slots).count(record => accepted.get(record.tag) is not some(:remove))
  slots.size - 2 - staying - accepted.values().count(change => change is :add(_))
}

// The same once the removals are made, and before any addition.
pub spec fn room_to_add(slots: Slots, changes: Changes) -> Int {
  slots.size - 2 - door.records(slots).count(record => changes.get(record.tag) is not some(:remove))
}

pub spec fn has_conflict(slots: Slots, changes: Changes) -> Bool {
  any tag, change in changes {
    match change {
      :add(hours) => door.answer(slots, tag) is some(current) and current != hours
      :change(_) => door.answer(slots, tag) is none
      :remove => false
    }
  }
}

// Decides which changes to make. One that the table already shows is passed over, so the same
// changes can be given again after a kill. Removals make room first, and additions then take it in
// their order.
pub fn admit(slots: Slots, changes: Changes) -> Admission {
  // Nobody is left out silently, and nothing is done that wasn't asked for.
  claim if succeeds {
    every tag, change in changes {
      door.answer(slots, tag) == change.hours()
        or result.accepted.get(tag) == change
        or (result.no_room.has(tag) and change is not :remove)
    }
  }

  claim fails == has_conflict(slots, changes)

  // An accepted change was asked for, is still to be made, and fits.
  claim if succeeds {
    every tag, change in result.accepted {
      changes.get(tag) == change
        and door.answer(slots, tag) != change.hours()
        and (change is :remove or room_after(slots, result.accepted) >= 0)
    }
  }

  // A tag is only named if its change is left unmade, and wouldn't fit beside the accepted ones.
  claim if succeeds {
    every tag in result.no_room {
      changes.get(tag) is some(change)
        and change is not :remove
        and door.answer(slots, tag) != change.hours()
        and not result.accepted.has(tag)
        and room_after(slots, result.accepted) < if change is :add(_) { 1 } else { 0 }
    }
  }

  // No addition gets in ahead of an earlier one.
  claim if succeeds {
    every later, tag in changes.keys() {
      if result.accepted.get(tag) is some(:add(_)) {
        every earlier in 0..later { not result.no_room.has(changes.keys()[earlier]) }
      }
    }
  }

  // The room that the removals leave goes to the first changes, and an overfilled table stays so.
  claim if succeeds {
    every at, tag in changes.keys() {
      at >= room_to_add(slots, changes) or not result.no_room.has(tag)
    }
  }

  claim if succeeds {
    room_after(slots, result.accepted) <= room_to_add(slots, changes)
  }

  staying = door.records(slots).count(record => changes.get(record.tag) is not some(:remove))
  var room = slots.size - reserved_slots - staying, decided = Admission {}
  for tag, change in changes {
    invariant room
      == slots.size - 2 - staying - decided.accepted.values().count(each => each is :add(_))
    invariant every other, made in decided.accepted {
      changes.get(other) == made
        and not _rest.has(other)
        and door.answer(slots, other) != made.hours()
        and (made is :remove or room >= 0)
    }

    invariant every other in decided.no_room {
      changes.get(other) is some(unmade)
        and unmade is not :remove
        and not _rest.has(other)
        and door.answer(slots, other) != unmade.hours()
        and not decided.accepted.has(other)
        and room < if unmade is :add(_) { 1 } else { 0 }
    }

    invariant every other, asked in changes {
      _rest.has(other)
        or door.answer(slots, other) == asked.hours()
        or decided.accepted.get(other) == asked
        or (decided.no_room.has(other) and asked is not :remove)
    }

    invariant every later, other in changes.keys() {
      if decided.accepted.get(other) is some(:add(_)) {
        every earlier in 0..later { not decided.no_room.has(changes.keys()[earlier]) }
      }
    }

    invariant room >= slots.size - 2 - staying - (changes.size - _rest.size())
    invariant every at, other in changes.keys() {
      at >= slots.size - 2 - staying or not decided.no_room.has(other)
    }

    current = door.find(slots, tag)
    if current == change.hours() { continue }
    if change is :add(_) and current is not none { fail Conflict.already_there(tag) }
    if change is :change(_) and current is none { fail Conflict.not_there(tag) }

    fits = match change {
      :add(_) => room > 0
      :change(_) => room >= 0  // This is only false of a table that another program overfilled.
      :remove => true
    }

    if not fits {
      decided.no_room.push(tag)
      continue
    }

    decided.accepted[tag] = change
    if change is :add(_) { room -= 1 }
  }

  proof count_same(
    door.records(slots),
    record => changes.get(record.tag) is not some(:remove),
    record => decided.accepted.get(record.tag) is not some(:remove),
  )
  decided
}
