// What a run is asked to do to a table, and what counts as having done it.
part guarantees

import ./change_list { ChangeList }
import ./changes { Changes }
import ./door { Slots, Tag, answer }
import ./plan { Plan }
import ./register { Register }
import ./register_file { RegisterFile }
import ./safety { answers_old_or_new, finds_lost_or_new, wanted }

// A request only becomes changes once the table has been read, under its lock.
pub type Request = list(ChangeList) | register(RegisterFile, max_removals: Int)

// The plan for a request, and the tags that it leaves out because they don't fit.
pub data Outcome { plan: Plan, no_room: List<Tag> }

// Whether the list isn't refused, and the plan makes only changes that it asks for.
pub spec fn list_allows(list: ChangeList, approved: Plan) -> Bool {
  not list.is_refused(approved.before)
    and identical(approved.replacements, list.replacements)
    and every tag, change in approved.changes { list.asks(approved.before, tag) == change }
}

// The same for a register, which is refused if it has more removals than are allowed.
spec fn register_allows(listed: Register, max_removals: Int, approved: Plan) -> Bool {
  not listed.is_refused(approved.before, max_removals)
    and every tag, change in approved.changes { listed.hours.get(tag) == change.hours() }
}

// Whether the plan does nothing but what was asked.
pub spec fn Request.allows(self, approved: Plan) -> Bool {
  match self {
    :list(list) => list_allows(list, approved)
    :register(file, max_removals) => register_allows(file.register, max_removals, approved)
  }
}

// Whether `after` is what an update should make of `before`, if it names `no_room` as not fitting.
pub spec fn matches_changes(before: Slots, asked: Changes, after: Slots, no_room: [Tag]) -> Bool {
  (every tag: Tag {
    answer(after, tag)
      == if no_room.has(tag) { answer(before, tag) } else { wanted(before, asked, tag) }
  })
    and (every tag in no_room {
      answer(before, tag) != wanted(before, asked, tag) and match asked.get(tag) {
        some(:add(_)) => door.records(after).size >= after.size - 2
        some(:change(_)) => door.records(after).size > after.size - 2
        some(:remove) | none => false
      }
    })
}

// The same for a list. A lost tag stays if its replacement is in `no_room`, and that only happens
// in a table that has no room for new hours.
pub spec fn matches_list(before: Slots, list: ChangeList, after: Slots, no_room: [Tag]) -> Bool {
  (every tag: Tag {
    is_left = no_room.has(tag)
      or any new in no_room { list.replacements.lost_by_new.get(new) == tag }
    answer(after, tag) == match list.asks(before, tag) {
      some(change) if not is_left => change.hours()
      else => answer(before, tag)
    }
  })
    and every tag in no_room {
      list.asks(before, tag) is some(change)
        and change is not :remove
        and answer(before, tag) != change.hours()
        and if list.changes.get(tag) is some(:add(_)) {
          door.records(after).size >= after.size - 2
        } else {
          door.records(after).size > after.size - 2
        }
    }
}

// Whether the door finds just the register's tags and hours in `after`, but for the tags in
// `no_room`. Those are left as they were, in a table that has no room for what they need.
pub spec fn matches_register(
  before: Slots,
  listed: Register,
  after: Slots,
  no_room: [Tag],
) -> Bool {
  (every tag: Tag {
    answer(after, tag) == if no_room.has(tag) { answer(before, tag) } else { listed.hours.get(tag) }
  })
    and every tag in no_room {
      listed.hours.get(tag) is some(hours) and match answer(before, tag) {
        none => door.records(after).size >= after.size - 2
        some(current) => current != hours and door.records(after).size > after.size - 2
      }
    }
}

// Whether the plan is allowed, and also does all that was asked but for the tags that don't fit.
pub spec fn Request.is_met_by(self, outcome: Outcome) -> Bool {
  @allows(outcome.plan) and match self {
    :list(list) => matches_list(outcome.plan.before, list, outcome.plan.after, outcome.no_room)
    :register(file, _) =>
      matches_register(outcome.plan.before, file.register, outcome.plan.after, outcome.no_room)
  }
}
