// A list of changes, and what its replacements come to in a given table.
import ./admission { has_conflict, reserved_slots, room_to_add }
import ./changes { Change, Changes, Conflict, Replacements, no_replacements }
import ./door { Slots, Tag }
import ./lines { Mistake }

// What a list's lines ask for. A replacement's lost tag is among the changes, as a removal. Its new
// tag isn't, since only the table knows the hours.
pub type ChangeList {
  pub readonly changes: Changes = Map(),
  pub readonly replacements: Replacements = no_replacements,
}
  claim every new, lost in @replacements.lost_by_new {
    not @changes.has(new) and @changes.get(lost) == :remove
  }
  claim every new, lost in @replacements.lost_by_new {
    every other, its_lost in @replacements.lost_by_new { other == new or its_lost != lost }
  }

pub fn ChangeList.new() -> ChangeList {
  claim result.changes.is_empty() and result.replacements.lost_by_new.is_empty()

  ChangeList {}
}

fn ChangeList.has(self, tag: Tag) -> Bool { @changes.has(tag) or @replacements.has_new(tag) }

pub const same_tag = Mistake { message: "a tag can't be replaced with the same tag" }

pub fn ChangeList.add_change(edit self, tag: Tag, change: Change) {
  if @has(tag) { fail lines.repeated }
  @changes[tag] = change
}

pub fn ChangeList.add_replacement(edit self, lost: Tag, new: Tag) {
  if lost == new { fail same_tag }
  if @has(lost) or @has(new) { fail lines.repeated }
  @changes[lost] = :remove
  @replacements.add(lost, new)
}

spec fn cannot_replace(slots: Slots, lost: Tag, new: Tag) -> Bool {
  match (door.answer(slots, lost), door.answer(slots, new)) {
    (none, none) => true
    (some(hours), some(current)) => current != hours
    else => false
  }
}

pub spec fn ChangeList.is_refused(self, slots: Slots) -> Bool {
  has_conflict(slots, @changes)
    or any new, lost in @replacements.lost_by_new { cannot_replace(slots, lost, new) }
}

// The change that the list asks for a tag, given what the door finds in this table.
pub spec fn ChangeList.asks(self, slots: Slots, tag: Tag) -> Change? {
  if @replacements.lost_by_new.get(tag) is some(lost) and door.answer(slots, lost) is some(hours) {
    :add(hours)
  } else {
    @changes.get(tag)
  }
}

// Whether this is a lost tag whose replacement the door doesn't find.
pub spec fn ChangeList.is_handed_over(self, slots: Slots, tag: Tag) -> Bool {
  any new, lost in @replacements.lost_by_new { lost == tag and door.answer(slots, new) is none }
}

// The changes that the list comes to in this table. The new tags are added first, so that they get
// the room that the lost ones leave.
pub fn ChangeList.changes_for(self, slots: Slots) -> Changes {
  claim fails == any new, lost in @replacements.lost_by_new { cannot_replace(slots, lost, new) }

  // Each tag gets the change that's asked for, but for a new tag that's there already, and a lost
  // one that an overfilled table has to keep.
  claim if succeeds {
    every tag: Tag {
      is_there = @replacements.lost_by_new.has(tag) and door.answer(slots, tag) is not none
      is_kept = @is_handed_over(slots, tag) and room_to_add(slots, result) < 0
      result.get(tag) == if is_there or is_kept { none } else { @asks(slots, tag) }
    }
  }

  // In any other table, the room lasts for all the new tags.
  claim if succeeds and room_to_add(slots, result) >= 0 {
    every at, tag in result.keys() {
      not @replacements.lost_by_new.has(tag) or at < room_to_add(slots, result)
    }
  }

  var needed = Map<Tag, Change>(), handed_over = Set<Tag>()
  for new, lost in @replacements.lost_by_new {
    invariant every tag: Tag {
      is_added = @replacements.lost_by_new.has(tag)
        and not _rest.has(tag)
        and door.answer(slots, tag) is none
      needed.get(tag) == if is_added { @asks(slots, tag) } else { none }
    }

    invariant every tag in handed_over {
      door.answer(slots, tag) is not none and any other, its_lost in @replacements.lost_by_new {
        its_lost == tag and not _rest.has(other) and door.answer(slots, other) is none
      }
    }

    invariant every other, its_lost in @replacements.lost_by_new {
      _rest.has(other)
        or (not cannot_replace(slots, its_lost, other)
          and (handed_over.has(its_lost) or door.answer(slots, other) is not none))
    }

    invariant needed.size == handed_over.size

    match (door.find(slots, lost), door.find(slots, new)) {
      (none, none) => fail Conflict.nothing_to_replace(lost)
      (none, some(_)) => {}
      (some(hours), some(current)) => if current != hours { fail Conflict.already_there(new) }
      (some(hours), none) => {
        needed[new] = :add(hours)
        handed_over.add(lost)
      }
    }
  }

  // A new tag is written beside the lost one, as new hours are. If there's no spare slot for that,
  // the lost tag stays, and its replacement finds no room.
  held = door.records(slots).count(record => {
    @changes.get(record.tag) is not some(:remove) or handed_over.has(record.tag)
  })

  is_overfilled = held > slots.size - reserved_slots
  spec new_tags = needed
  prove every tag: Tag { handed_over.has(tag) == @is_handed_over(slots, tag) }
  for tag, change in @changes {
    invariant every other: Tag {
      is_done = @changes.has(other) and not _rest.has(other)
      is_kept = is_overfilled and handed_over.has(other)
      needed.get(other)
        == if is_done and not is_kept { @changes.get(other) } else { new_tags.get(other) }
    }

    invariant every at, other in needed.keys() {
      not @replacements.lost_by_new.has(other) or at < handed_over.size
    }

    if not (is_overfilled and handed_over.has(tag)) { needed[tag] = change }
  }

  prove if is_overfilled { room_to_add(slots, needed) < 0 } by {
    count_same(
      door.records(slots),
      record => @changes.get(record.tag) is not some(:remove) or handed_over.has(record.tag),
      record => needed.get(record.tag) is not some(:remove),
    )
  }

  prove if not is_overfilled { room_to_add(slots, needed) >= handed_over.size } by {
    lost_tags_leave_room(slots, needed, handed_over)
    count_same(
      door.records(slots),
      record => @changes.get(record.tag) is not some(:remove) or handed_over.has(record.tag),
      record => needed.get(record.tag) is not some(:remove) or handed_over.has(record.tag),
    )
  }

  needed
}

proof fn lost_tags_leave_room(slots: Slots, changes: Changes, lost: Set<Tag>) {
  require every tag in lost {
    door.answer(slots, tag) is not none and changes.get(tag) == :remove
  }

  claim room_to_add(slots, changes) - lost.size
    >= slots.size - 2 - door.records(slots).count(record => {
      changes.get(record.tag) is not some(:remove) or lost.has(record.tag)
    })

  found = door.records(slots).filter(record => lost.has(record.tag)).map(record => record.tag)
  pigeonhole(lost.keys(), tag => tag, found)
}
