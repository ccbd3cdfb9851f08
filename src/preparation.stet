// From a request to an approved plan: what it comes to in this table, what fits, and the writes.
import ./admission
import ./change_list { ChangeList }
import ./changes { Changes, Replacements, no_replacements }
import ./door { Slots, Tag, answer }
import ./plan
import ./planner
import ./request { Outcome, Request, list_allows, matches_changes, matches_list }
import ./safety { wanted }

pub fn prepare(slots: Slots, request: Request) -> Outcome {
  claim fails == match request {
    :list(list) => list.is_refused(slots)
    :register(file, max_removals) => file.register.is_refused(slots, max_removals)
  }

  claim if succeeds { result.plan.before == slots and request.is_met_by(result) }

  match request {
    :list(list) => plan_list(slots, list)
    :register(file, max_removals) =>
      plan_changes(slots, file.register.changes_for(slots, max_removals), no_replacements)
  }
}

fn plan_list(slots: Slots, list: ChangeList) -> Outcome {
  claim fails == list.is_refused(slots)
  claim if succeeds { result.plan.before == slots }
  claim if succeeds { matches_list(slots, list, result.plan.after, result.no_room) }
  claim if succeeds { list_allows(list, result.plan) }

  // No addition or replacement ends up in the two reserved slots.
  claim if succeeds and (any _, change in result.plan.changes { change is :add(_) }) {
    door.records(result.plan.after).size <= slots.size - 2
  }

  // This saves a pass over the table, and a copy of the changes.
  if list.replacements.is_empty() { return plan_changes(slots, list.changes, list.replacements) }

  needed = list.changes_for(slots)
  outcome = plan_changes(slots, needed, list.replacements)

  // Either every missing new tag fits, or the table is overfilled and none does.
  spec is_overfilled = admission.room_to_add(slots, needed) < 0
  prove every new, _ in list.replacements.lost_by_new {
    outcome.no_room.has(new) == (is_overfilled and answer(slots, new) is none)
  }

  prove every tag: Tag {
    (any new in outcome.no_room { list.replacements.lost_by_new.get(new) == tag })
      == (is_overfilled and list.is_handed_over(slots, tag))
  }

  prove every tag in outcome.no_room {
    needed.has(tag) and needed.get(tag) == list.asks(slots, tag)
  }

  prove every tag in outcome.no_room {
    if list.replacements.lost_by_new.has(tag) {
      is_overfilled
    } else {
      needed.get(tag) == list.changes.get(tag)
    }
  }

  outcome
}

// Every request comes down to this: one change for each tag, whose hours are known.
fn plan_changes(slots: Slots, asked: Changes, replacements: Replacements) -> Outcome {
  claim fails == admission.has_conflict(slots, asked)
  claim if succeeds { result.plan.before == slots }
  claim if succeeds { identical(result.plan.replacements, replacements) }
  claim if succeeds {
    matches_changes(slots, asked, result.plan.after, result.no_room)
  }

  // No other tag is affected.
  claim if succeeds {
    every tag, change in result.plan.changes { asked.get(tag) == change }
  }

  // No addition takes the two reserved slots.
  claim if succeeds and (any _, change in result.plan.changes { change is :add(_) }) {
    door.records(result.plan.after).size <= slots.size - 2
  }

  // The room that the removals leave goes to the first changes, and an overfilled table stays so.
  claim if succeeds {
    every at, tag in asked.keys() {
      at >= admission.room_to_add(slots, asked) or not result.no_room.has(tag)
    }
  }

  claim if succeeds and admission.room_to_add(slots, asked) < 0 {
    door.records(result.plan.after).size > result.plan.after.size - 2
  }

  admitted = admission.admit(slots, asked)
  proposed = planner.propose(slots, admitted.accepted, replacements)
  approved = plan.approve(slots, admitted.accepted, replacements, proposed)
    else panic("the planner proposed unsafe writes, so none were made")
  proof room_is_counted_right(slots, admitted.accepted, approved.after)
  Outcome { plan: approved, no_room: admitted.no_room }
}

// The room that `admit` works out beforehand is the room that the finished table has.
proof fn room_is_counted_right(before: Slots, accepted: Changes, after: Slots) {
  require every tag: Tag { answer(after, tag) == wanted(before, accepted, tag) }
  require every tag, change in accepted {
    change is :remove or (change is :add(_)) == (answer(before, tag) is none)
  }

  claim admission.room_after(before, accepted) == before.size - 2 - door.records(after).size

  staying = door.records(before)
    .filter(record => accepted.get(record.tag) is not some(:remove))
    .map(record => record.tag)
  added = accepted.entry_list().filter(entry => entry.value is :add(_)).map(entry => entry.key)
  found = door.records(after).map(record => record.tag)
  prove staying.all_distinct(tag => tag)

  prove every tag in added {
    answer(before, tag) is none and answer(after, tag) is not none
  }

  // The tags that stay or are added are all different.
  prove (staying + added).all_distinct(tag => tag)

  // The finished table has each of them.
  prove every tag in staying + added { found.has(tag) }

  // It has no others, so the two lists are the same size.
  prove every tag in found { answer(after, tag) is not none }
  prove every tag, change in accepted { change is not :add(_) or added.has(tag) }
  prove every tag in found { staying.has(tag) or added.has(tag) }
  pigeonhole(staying + added, tag => tag, found)
  pigeonhole(found, tag => tag, staying + added)
}
