// An update from start to end: what fits, a plan for it, and the writes.
import io
import ./change_list { ChangeList }
import ./changes { Changes, Replacements, no_replacements }
import ./door { Slots, Tag, answer }
import ./on_disk
import ./plan { Plan }
import ./planner
import ./register { Register }
import ./register_file { RegisterFile }
import ./report
import ./safety { answers_old_or_new, finds_lost_or_new, wanted }
import ./table_file { was_read }
import ./admission

// A request only becomes changes once the table has been read, under its lock.
pub type Request = list(ChangeList) | register(RegisterFile, max_removals: Int)

pub data Outcome { plan: Plan, no_room: List<Tag> }

// Whether `after` is what an update should make of `before`, if it names `no_room` as not fitting.
pub spec fn matches_changes(before: Slots, asked: Changes, after: Slots, no_room: [Tag]) -> Bool {
  (every tag: Tag {
    answer(after, tag)
      == if no_room.has(tag) { answer(before, tag) } else { wanted(before, asked, tag) }
  })
    and (every tag in no_room {
      answer(before, tag) != wanted(before, asked, tag) and match asked.get(tag) {
        some(:add(_)) => door.records(after).size >= after.size - 2
        some(:change(_)) => door.records(after).size > after.size - 2
        some(:remove) | none => false
      }
    })
}

// The same for a list. A lost tag stays if its replacement is in `no_room`, and that only happens
// in a table that has no room for new hours.
pub spec fn matches_list(before: Slots, list: ChangeList, after: Slots, no_room: [Tag]) -> Bool {
  (every tag: Tag {
    is_left = no_room.has(tag) or any new in no_room { list.replacements.lost_for(new) == tag }
    answer(after, tag) == match list.asks(before, tag) {
      some(change) if not is_left => change.hours()
      else => answer(before, tag)
    }
  })
    and every tag in no_room {
      list.asks(before, tag) is some(change)
        and change is not :remove
        and answer(before, tag) != change.hours()
        and if list.changes.get(tag) is some(:add(_)) {
          door.records(after).size >= after.size - 2
        } else {
          door.records(after).size > after.size - 2
        }
    }
}

// Whether the door finds just the register's tags and hours in `after`, but for the tags in
// `no_room`. Those are left as they were, in a table that has no room for what they need.
pub spec fn matches_register(
  before: Slots,
  listed: Register,
  after: Slots,
  no_room: [Tag],
) -> Bool {
  (every tag: Tag {
    answer(after, tag) == if no_room.has(tag) { answer(before, tag) } else { listed.hours.get(tag) }
  })
    and every tag in no_room {
      listed.hours.get(tag) is some(hours) and match answer(before, tag) {
        none => door.records(after).size >= after.size - 2
        some(current) => current != hours and door.records(after).size > after.size - 2
      }
    }
}

fn plan_changes(slots: Slots, asked: Changes, replacements: Replacements) -> Outcome {
  claim fails == admission.has_conflict(slots, asked)
  claim if succeeds { result.plan.before == slots }
  claim if succeeds { identical(result.plan.replacements, replacements) }
  claim if succeeds {
    matches_changes(slots, asked, result.plan.after, result.no_room)
  }

  // No other tag is affected.
  claim if succeeds {
    every tag, change in result.plan.changes { asked.get(tag) == change }
  }

  // No addition takes the two reserved slots.
  claim if succeeds and (any _, change in result.plan.changes { change is :add(_) }) {
    door.records(result.plan.after).size <= slots.size - 2
  }

  // The room that the removals leave goes to the first changes, and an overfilled table stays so.
  claim if succeeds {
    every at, tag in asked.keys() {
      at >= admission.room_to_add(slots, asked) or not result.no_room.has(tag)
    }
  }

  claim if succeeds and admission.room_to_add(slots, asked) < 0 {
    door.records(result.plan.after).size > result.plan.after.size - 2
  }

  admitted = admission.admit(slots, asked)
  proposed = planner.propose(slots, admitted.accepted, replacements)
  approved = plan.approve(slots, admitted.accepted, replacements, proposed)
    else panic("the planner proposed unsafe writes, so none were made")
  proof room_is_counted_right(slots, admitted.accepted, approved.after)
  Outcome { plan: approved, no_room: admitted.no_room }
}

// Whether the list isn't refused, and the plan makes only changes that it asks for.
spec fn list_allows(list: ChangeList, approved: Plan) -> Bool {
  not list.is_refused(approved.before)
    and identical(approved.replacements, list.replacements)
    and every tag, change in approved.changes { list.asks(approved.before, tag) == change }
}

// The same for a register, which is refused if it has more removals than are allowed.
spec fn register_allows(listed: Register, max_removals: Int, approved: Plan) -> Bool {
  not listed.is_refused(approved.before, max_removals)
    and every tag, change in approved.changes { listed.hours.get(tag) == change.hours() }
}

spec fn Request.allows(self, approved: Plan) -> Bool {
  match self {
    :list(list) => list_allows(list, approved)
    :register(file, max_removals) => register_allows(file.register, max_removals, approved)
  }
}

// Whether the plan is allowed, and also does all that was asked but for the tags that don't fit.
pub spec fn Request.is_met_by(self, outcome: Outcome) -> Bool {
  @allows(outcome.plan) and match self {
    :list(list) => matches_list(outcome.plan.before, list, outcome.plan.after, outcome.no_room)
    :register(file, _) =>
      matches_register(outcome.plan.before, file.register, outcome.plan.after, outcome.no_room)
  }
}

fn plan_list(slots: Slots, list: ChangeList) -> Outcome {
  claim fails == list.is_refused(slots)
  claim if succeeds { result.plan.before == slots }
  claim if succeeds { matches_list(slots, list, result.plan.after, result.no_room) }
  claim if succeeds { list_allows(list, result.plan) }

  // No addition or replacement ends up in the two reserved slots.
  claim if succeeds and (any _, change in result.plan.changes { change is :add(_) }) {
    door.records(result.plan.after).size <= slots.size - 2
  }

  // This saves a pass over the table, and a copy of the changes.
  if list.replacements.is_empty() { return plan_changes(slots, list.changes, list.replacements) }

  needed = list.changes_for(slots)
  outcome = plan_changes(slots, needed, list.replacements)

  // Either every missing new tag fits, or the table is overfilled and none does.
  spec is_overfilled = admission.room_to_add(slots, needed) < 0
  prove every new, _ in list.replacements.lost_by_new {
    outcome.no_room.has(new) == (is_overfilled and answer(slots, new) is none)
  }

  prove every tag: Tag {
    (any new in outcome.no_room { list.replacements.lost_for(new) == tag })
      == (is_overfilled and list.is_handed_over(slots, tag))
  }

  prove every tag in outcome.no_room {
    needed.has(tag) and needed.get(tag) == list.asks(slots, tag)
  }

  prove every tag in outcome.no_room {
    if list.replacements.has_new(tag) {
      is_overfilled
    } else {
      needed.get(tag) == list.changes.get(tag)
    }
  }

  outcome
}

// Works out the approved plan for a request, and the tags that won't fit.
fn prepare(slots: Slots, request: Request) -> Outcome {
  claim fails == match request {
    :list(list) => list.is_refused(slots)
    :register(file, max_removals) => file.register.is_refused(slots, max_removals)
  }

  claim if succeeds { result.plan.before == slots and request.is_met_by(result) }

  match request {
    :list(list) => plan_list(slots, list)
    :register(file, max_removals) =>
      plan_changes(slots, file.register.changes_for(slots, max_removals), no_replacements)
  }
}

// What a dry run and a real one both do once they've read the table.
fn begin(slots: Slots, request: Request) -> Outcome {
  // Runs don't get the table in order, so a newer register may have been carried out during the
  // wait.
  if request is :register(file, _) { file.check_unchanged() }
  outcome = prepare(slots, request)
  report.name_stranded(outcome.plan.before)
  report.name_working(outcome.plan)
  outcome
}

// Only needs permission to read the table.
pub fn preview(path: Path, request: Request) -> Outcome {
  claim never uses table_file.Editor.carry_out
  claim never uses files except [table_file.read_for_dry_run, RegisterFile.check_unchanged]
  claim if succeeds {
    was_read(path, result.plan.before) and request.is_met_by(result)
  }

  claim if succeeds { report.has_named_stranded(result.plan.before) }
  claim if succeeds { report.has_named_working(result.plan) }

  outcome = begin(table_file.read_for_dry_run(path), request)
  report.conclude_dry_run(request, outcome)
  outcome
}

pub fn perform(path: Path, request: Request, pause: Duration) -> Outcome {
  claim never uses files except [
    table_file.open_to_edit,
    RegisterFile.check_unchanged,
    table_file.Editor.carry_out,
  ]

  // A plan is only carried out on the bytes that it's safe for, and with the whole pause.
  claim before table_file.Editor.carry_out(editor, approved, wait) {
    editor.name() == path.display()
      and wait == pause
      and was_read(path, approved.before)
      and (every io.File.read_all(_, _) returned bytes { on_disk.is_safe_for(approved, bytes) })
      and request.allows(approved)
  }

  // No stranded tag is wiped before it has been named.
  claim before table_file.Editor.carry_out(_, approved, _) {
    report.has_named_stranded(approved.before)
  }

  // A kill can't lose the warning about a replacement that may be mistyped.
  claim before table_file.Editor.carry_out(_, approved, _) { report.has_named_working(approved) }

  // Nobody loses access by a register before that has been printed.
  claim before table_file.Editor.carry_out(_, approved, _) {
    request is :list(_) or report.has_announced(approved)
  }

  // The outcome is that of the one plan that was carried out, to its end.
  claim table_file.Editor.carry_out.calls.size <= 1
  claim if succeeds {
    was_read(path, result.plan.before)
      and request.is_met_by(result)
      and any table_file.Editor.carry_out(_, approved, _) returned _ {
        identical(approved, result.plan)
      }
  }

  // Any other failure comes before the first write, and before any tag is named.
  claim fails table_file.CutShort or succeeds or table_file.Editor.carry_out never called
  claim fails table_file.CutShort or succeeds or report.name_stranded never called
  claim fails table_file.CutShort or succeeds or report.name_working never called
  claim fails table_file.CutShort or succeeds or report.access_changes never called

  editor = table_file.open_to_edit(path)
  outcome = begin(editor.slots, request)
  if request is :register(_, _) { report.announce(outcome.plan) }
  editor.carry_out(outcome.plan, pause)
  report.conclude_update(request, outcome)
  outcome
}

// Wherever an update was cut short, the same list isn't refused the next time, and a lost tag's
// hours are still there to hand over.
pub proof fn a_second_run_is_not_refused(approved: Plan, list: ChangeList, seen: Slots) {
  require list_allows(list, approved)
  require answers_old_or_new(approved.before, approved.changes, seen)
  require finds_lost_or_new(seen, approved.replacements)
  claim not list.is_refused(seen)
  claim every new, lost in list.replacements.lost_by_new {
    hours = answer(approved.before, lost)
    hours is none or answer(seen, lost) == hours or answer(seen, new) == hours
  }

  prove every _, lost in list.replacements.lost_by_new { list.changes.get(lost) == :remove }
  prove every _, lost in list.replacements.lost_by_new { not list.replacements.has_new(lost) }
  prove every _, lost in list.replacements.lost_by_new {
    list.asks(approved.before, lost) == :remove
  }

  prove every tag: Tag {
    answer(seen, tag) == answer(approved.before, tag)
      or (list.asks(approved.before, tag) is some(change) and answer(seen, tag) == change.hours())
  }

  prove every _, lost in list.replacements.lost_by_new {
    answer(seen, lost) is none or answer(seen, lost) == answer(approved.before, lost)
  }

  prove every new, lost in list.replacements.lost_by_new {
    answer(seen, new) == answer(approved.before, new)
      or (answer(seen, new) is not none and answer(seen, new) == answer(approved.before, lost))
  }
}

// After an update, the lost tag is locked out and the new one gets in just when it could, unless
// the new one didn't fit. Any tag that the list doesn't name is left alone.
pub proof fn a_replacement_hands_over(
  before: Slots,
  list: ChangeList,
  after: Slots,
  no_room: [Tag],
) {
  require not list.is_refused(before), matches_list(before, list, after, no_room)
  claim every new, lost in list.replacements.lost_by_new {
    if no_room.has(new) {
      answer(after, new) is none
        and answer(after, lost) is not none
        and answer(after, lost) == answer(before, lost)
    } else {
      answer(after, lost) is none
        and answer(after, new) is not none
        and (answer(before, lost) is none or answer(after, new) == answer(before, lost))
    }
  }

  claim every tag: Tag {
    list.changes.has(tag)
      or list.replacements.has_new(tag)
      or answer(after, tag) == answer(before, tag)
  }
}

// Wherever a reconcile was cut short, nobody who stays is locked out, no stranger has got in, and
// the same register and limit aren't refused the next time.
pub proof fn a_reconcile_can_be_cut_short(
  approved: Plan,
  listed: Register,
  max_removals: Int,
  seen: Slots,
) {
  require register_allows(listed, max_removals, approved)
  require answers_old_or_new(approved.before, approved.changes, seen)
  claim every tag, _ in listed.hours {
    answer(approved.before, tag) is none or answer(seen, tag) is not none
  }

  claim every tag: Tag {
    answer(seen, tag) == answer(approved.before, tag) or answer(seen, tag) == listed.hours.get(tag)
  }

  claim not listed.is_refused(seen, max_removals)

  prove every tag: Tag {
    answer(seen, tag) == answer(approved.before, tag) or answer(seen, tag) == listed.hours.get(tag)
  }

  removals_never_grow(listed, approved.before, seen)
}

proof fn removals_never_grow(listed: Register, before: Slots, seen: Slots) {
  require every tag: Tag {
    listed.hours.has(tag) or answer(seen, tag) is none or answer(before, tag) is not none
  }

  claim listed.removals(seen) <= listed.removals(before)

  left = door.records(seen).filter(record => not listed.hours.has(record.tag))
  at_first = door.records(before).filter(record => not listed.hours.has(record.tag))
  prove every record in left {
    not listed.hours.has(record.tag) and answer(seen, record.tag) == record.hours
  }

  prove every record in left {
    any earlier in at_first { earlier.tag == record.tag }
  }

  pigeonhole(left, record => record.tag, at_first.map(record => record.tag))
}

// The room that `admit` works out beforehand is the room that the finished table has.
proof fn room_is_counted_right(before: Slots, accepted: Changes, after: Slots) {
  require every tag: Tag { answer(after, tag) == wanted(before, accepted, tag) }
  require every tag, change in accepted {
    change is :remove or (change is :add(_)) == (answer(before, tag) is none)
  }

  claim admission.room_after(before, accepted) == before.size - 2 - door.records(after).size

  staying = door.records(before)
    .filter(record => accepted.get(record.tag) is not some(:remove))
    .map(record => record.tag)
  added = accepted.entry_list().filter(entry => entry.value is :add(_)).map(entry => entry.key)
  found = door.records(after).map(record => record.tag)
  prove staying.all_distinct(tag => tag)

  prove every tag in added {
    answer(before, tag) is none and answer(after, tag) is not none
  }

  // The tags that stay or are added are all different.
  prove (staying + added).all_distinct(tag => tag)

  // The finished table has each of them.
  prove every tag in staying + added { found.has(tag) }

  // It has no others, so the two lists are the same size.
  prove every tag in found { answer(after, tag) is not none }
  prove every tag, change in accepted { change is not :add(_) or added.has(tag) }
  prove every tag in found { staying.has(tag) or added.has(tag) }
  pigeonhole(staying + added, tag => tag, found)
  pigeonhole(found, tag => tag, staying + added)
}
