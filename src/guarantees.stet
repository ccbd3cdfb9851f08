// What follows for the laundry's users once a request is met, or is cut short. None of it runs.
part of request

// Wherever an update was cut short, the same list isn't refused the next time, and a lost tag's
// hours are still there to hand over.
pub proof fn a_second_run_is_not_refused(approved: Plan, list: ChangeList, seen: Slots) {
  require list_allows(list, approved)
  require answers_old_or_new(approved.before, approved.changes, seen)
  require finds_lost_or_new(seen, approved.replacements)
  claim not list.is_refused(seen)
  claim every new, lost in list.replacements.lost_by_new {
    hours = answer(approved.before, lost)
    hours is none or answer(seen, lost) == hours or answer(seen, new) == hours
  }

  prove every _, lost in list.replacements.lost_by_new { list.changes.get(lost) == :remove }
  prove every _, lost in list.replacements.lost_by_new {
    not list.replacements.lost_by_new.has(lost)
  }

  prove every _, lost in list.replacements.lost_by_new {
    list.asks(approved.before, lost) == :remove
  }

  prove every tag: Tag {
    answer(seen, tag) == answer(approved.before, tag)
      or (list.asks(approved.before, tag) is some(change) and answer(seen, tag) == change.hours())
  }

  prove every _, lost in list.replacements.lost_by_new {
    answer(seen, lost) is none or answer(seen, lost) == answer(approved.before, lost)
  }

  prove every new, lost in list.replacements.lost_by_new {
    answer(seen, new) == answer(approved.before, new)
      or (answer(seen, new) is not none and answer(seen, new) == answer(approved.before, lost))
  }
}

// After an update, the lost tag is locked out and the new one gets in just when it could, unless
// the new one didn't fit. Any tag that the list doesn't name is left alone.
pub proof fn a_replacement_hands_over(
  before: Slots,
  list: ChangeList,
  after: Slots,
  no_room: [Tag],
) {
  require not list.is_refused(before), matches_list(before, list, after, no_room)
  claim every new, lost in list.replacements.lost_by_new {
    if no_room.has(new) {
      answer(after, new) is none
        and answer(after, lost) is not none
        and answer(after, lost) == answer(before, lost)
    } else {
      answer(after, lost) is none
        and answer(after, new) is not none
        and (answer(before, lost) is none or answer(after, new) == answer(before, lost))
    }
  }

  claim every tag: Tag {
    list.changes.has(tag)
      or list.replacements.lost_by_new.has(tag)
      or answer(after, tag) == answer(before, tag)
  }
}

// Wherever a reconcile was cut short, nobody who stays is locked out, no stranger has got in, and
// the same register and limit aren't refused the next time.
pub proof fn a_reconcile_can_be_cut_short(
  approved: Plan,
  listed: Register,
  max_removals: Int,
  seen: Slots,
) {
  require register_allows(listed, max_removals, approved)
  require answers_old_or_new(approved.before, approved.changes, seen)
  claim every tag, _ in listed.hours {
    answer(approved.before, tag) is none or answer(seen, tag) is not none
  }

  claim every tag: Tag {
    answer(seen, tag) == answer(approved.before, tag) or answer(seen, tag) == listed.hours.get(tag)
  }

  claim not listed.is_refused(seen, max_removals)

  prove every tag: Tag {
    answer(seen, tag) == answer(approved.before, tag) or answer(seen, tag) == listed.hours.get(tag)
  }

  removals_never_grow(listed, approved.before, seen)
}

proof fn removals_never_grow(listed: Register, before: Slots, seen: Slots) {
  require every tag: Tag {
    listed.hours.has(tag) or answer(seen, tag) is none or answer(before, tag) is not none
  }

  claim listed.removals(seen) <= listed.removals(before)

  left = door.records(seen).filter(record => not listed.hours.has(record.tag))
  at_first = door.records(before).filter(record => not listed.hours.has(record.tag))
  prove every record in left {
    not listed.hours.has(record.tag) and answer(seen, record.tag) == record.hours
  }

  prove every record in left {
    any earlier in at_first { earlier.tag == record.tag }
  }

  pigeonhole(left, record => record.tag, at_first.map(record => record.tag))
}
