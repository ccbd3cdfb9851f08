// What an update prints once it has a plan, in the order that it comes. If it fails, main says why.
import io
import ./changes { Change, Changes }
import ./door { Hours, Record, Slots, Tag, answer }
import ./notation { hours_text, tag_text }
import ./plan { Plan }
import ./request { Outcome, Request }

fn stranded_line(record: Record) -> LogLine {
  "doortable: {tag_text(record.tag)} {hours_text(record.hours)} was stranded"
}

// Whether the log has a line for each active record whose tag the door can't find.
pub spec fn has_named_stranded(slots: Slots) -> Bool {
  every slot in slots {
    if slot.flag is :active and answer(slots, slot.record.tag) is none {
      any Log.line(line) returned _ { line == stranded_line(slot.record) }
    }
  }
}

// An update drops these tags, so this is how the caretaker learns whom to add again.
pub fn name_stranded(slots: Slots) {
  claim has_named_stranded(slots)

  // No tag that the door finds is named.
  claim before Log.line(line) {
    any slot in slots {
      slot.flag is :active
        and answer(slots, slot.record.tag) is none
        and line == stranded_line(slot.record)
    }
  }

  for slot in slots {
    if slot.flag is :active and door.find(slots, slot.record.tag) is none {
      Log.line(stranded_line(slot.record))
    }
  }
}

fn working_line(new: Tag) -> LogLine {
  "doortable: {tag_text(new)} already worked, and still does; check that it's the new tag"
}

// Whether the log has a line for each replacement's new tag that the door found beforehand.
pub spec fn has_named_working(plan: Plan) -> Bool {
  every new, _ in plan.replacements.lost_by_new {
    answer(plan.before, new) is none or any Log.line(line) returned _ { line == working_line(new) }
  }
}

// This is harmless in a second run, but otherwise the line's tags are swapped or mistyped.
pub fn name_working(plan: Plan) {
  claim has_named_working(plan)

  for new, _ in plan.replacements.lost_by_new {
    if door.find(plan.before, new) is not none { Log.line(working_line(new)) }
  }
}

fn access_line(tag: Tag, change: Change, was: Hours?) -> Text {
  line = match change {
    :add(hours) => "add {tag_text(tag)} {hours_text(hours)}"
    :change(hours) => "change {tag_text(tag)} {hours_text(hours)}"
    :remove => "remove {tag_text(tag)}"
  }

  if was is some(hours) { "{line}  # was {hours_text(hours)}" } else { line }
}

// Who gains and loses access, in order of tag number.
fn access_changes(plan: Plan) -> List<Text> {
  claim result.size == plan.changes.size
  claim every tag, change in plan.changes {
    result.has(access_line(tag, change, answer(plan.before, tag)))
  }

  plan.changes.entry_list()
    .sorted_by(entry => entry.key.number)
    .map(entry => access_line(entry.key, entry.value, door.find(plan.before, entry.key)))
}

// Whether the plan's lines were given to standard output, which may not have taken them.
pub spec fn has_announced(plan: Plan) -> Bool {
  plan.changes.is_empty() or io.write_stdout(access_text(plan).bytes) called
}

fn access_text(plan: Plan) -> Text { access_changes(plan).join("\n") + "\n" }

// Console.print would hold the lines back for a kill to lose, and change the exit code if it
// failed.
pub fn announce(plan: Plan) {
  claim has_announced(plan)

  if plan.changes.is_empty() { return }
  io.write_stdout(access_text(plan)) catch e {
    Log.line("doortable: the changes will be made, but their list was lost: {e}")
  }
}

// This is harmless in a second run, but a mistyped number would leave a lost tag working.
fn name_missing(before: Slots, asked: Changes) {
  for tag, change in asked {
    if change is :remove and door.find(before, tag) is none {
      Log.line("doortable: {tag_text(tag)} wasn't in the table")
    }
  }
}

fn name_no_room(tag: Tag) {
  claim Log.line called

  Log.line("doortable: {tag_text(tag)} won't fit")
}

// Whether these tags have been named as not fitting, and no others.
pub spec fn has_named_no_room(no_room: [Tag]) -> Bool {
  (every tag in no_room {
    any name_no_room(named) returned _ { named == tag }
  }) and every name_no_room(named) returned _ { no_room.has(named) }
}

// Warns of each change that was asked for, and had nothing to remove or no room.
fn name_unmade(request: Request, outcome: Outcome) {
  claim has_named_no_room(outcome.no_room)

  if request is :list(list) { name_missing(outcome.plan.before, list.changes) }
  for tag in outcome.no_room {
    name_no_room(tag)
    if outcome.plan.replacements.lost_for(tag) is some(lost) {
      Log.line("doortable: {tag_text(lost)} still works, since it wasn't replaced")
    }
  }
}

// Every write, round by round.
fn writes(plan: Plan) -> List<Text> {
  var lines = List<Text>()
  for index, round in plan.rounds {
    lines.push("round {index + 1}")
    for at, write in round {
      lines.push(match write {
        :record(record) => "  slot {at}: write {tag_text(record.tag)} {hours_text(record.hours)}"
        :flag(flag) => "  slot {at}: mark {flag.name}"
      })
    }
  }

  lines
}

fn summary(plan: Plan) -> List<Text> {
  added = plan.changes.count((_, change) => change is :add(_))
  changed = plan.changes.count((_, change) => change is :change(_))
  removed = plan.changes.count((_, change) => change is :remove)
  hidden = door.hidden(plan.before).size.with_noun("hidden copy", "hidden copies")
  longest = door.longest_scan(plan.after).with_noun("slot", "slots")
  write_count = plan.rounds.sum(round => round.size).with_noun("write", "writes")
  [
    "{added} added, {changed} changed, {removed} removed, {hidden} cleaned up",
    "longest scan: {longest}, was {door.longest_scan(plan.before).with_commas()}",
    "{write_count} in {plan.rounds.size.with_noun("round", "rounds")}",
  ]
}

pub fn conclude_dry_run(request: Request, outcome: Outcome) {
  name_unmade(request, outcome)
  details = match request {
    :list(_) => writes(outcome.plan)
    :register(_, _) => access_changes(outcome.plan)
  }

  for line in details { Console.print(line) }
  for line in summary(outcome.plan) { Console.print(line) }
}

// The table has changed by now, and the exit code has to say so. If Console.print lost its output,
// the program would exit with another.
pub fn conclude_update(request: Request, outcome: Outcome) {
  name_unmade(request, outcome)
  io.write_stdout(summary(outcome.plan).join("\n") + "\n") catch e {
    Log.line("doortable: the update is finished, but the summary was lost: {e}")
  }
}
