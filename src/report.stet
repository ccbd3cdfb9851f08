// What an update prints.
import io
import ./changes { Change }
import ./door { Hours, Record, Slots, Tag, answer }
import ./notation { hours_text, tag_text }
import ./plan { Plan }

fn stranded_line(record: Record) -> LogLine {
  "doortable: {tag_text(record.tag)} {hours_text(record.hours)} was stranded"
}

// Whether the log has a line for each active record whose tag the door can't find.
pub spec fn has_named_stranded(slots: Slots) -> Bool {
  every slot in slots {
    if slot.flag is :active and answer(slots, slot.record.tag) is none {
      any Log.line(line) returned _ { line == stranded_line(slot.record) }
    }
  }
}

// An update drops these tags, so this is how the caretaker learns whom to add again.
pub fn name_stranded(slots: Slots) {
  claim has_named_stranded(slots)

  // No tag that the door finds is named.
  claim before Log.line(line) {
    any slot in slots {
      slot.flag is :active
        and answer(slots, slot.record.tag) is none
        and line == stranded_line(slot.record)
    }
  }

  for slot in slots {
    if slot.flag is :active and door.find(slots, slot.record.tag) is none {
      Log.line(stranded_line(slot.record))
    }
  }
}

fn working_line(new: Tag) -> LogLine {
  "doortable: {tag_text(new)} already worked, and still does; check that it's the new tag"
}

// Whether the log has a line for each replacement's new tag that the door found beforehand.
pub spec fn has_named_working(plan: Plan) -> Bool {
  every new, _ in plan.replacements.lost_by_new {
    answer(plan.before, new) is none or any Log.line(line) returned _ { line == working_line(new) }
  }
}

// This is harmless in a second run, but otherwise the line's tags are swapped or mistyped.
pub fn name_working(plan: Plan) {
  claim has_named_working(plan)

  for new, _ in plan.replacements.lost_by_new {
    if door.find(plan.before, new) is not none { Log.line(working_line(new)) }
  }
}

fn access_line(tag: Tag, change: Change, was: Hours?) -> Text {
  line = match change {
    :add(hours) => "add {tag_text(tag)} {hours_text(hours)}"
    :change(hours) => "change {tag_text(tag)} {hours_text(hours)}"
    :remove => "remove {tag_text(tag)}"
  }

  if was is some(hours) { "{line}  # was {hours_text(hours)}" } else { line }
}

// Who gains and loses access, in order of tag number.
pub fn access_changes(plan: Plan) -> List<Text> {
  claim result.size == plan.changes.size
  claim every tag, change in plan.changes {
    result.has(access_line(tag, change, answer(plan.before, tag)))
  }

  plan.changes.entry_list()
    .sorted_by(entry => entry.key.number)
    .map(entry => access_line(entry.key, entry.value, door.find(plan.before, entry.key)))
}

// Whether the plan's lines were given to standard output, which may not have taken them.
pub spec fn has_announced(plan: Plan) -> Bool {
  plan.changes.is_empty() or io.write_stdout(access_text(plan).bytes) called
}

fn access_text(plan: Plan) -> Text { access_changes(plan).join("\n") + "\n" }

// Console.print would hold the lines back for a kill to lose, and change the exit code if it
// failed.
pub fn announce(plan: Plan) {
  claim has_announced(plan)

  if plan.changes.is_empty() { return }
  io.write_stdout(access_text(plan)) catch e {
    Log.line("doortable: the changes will be made, but their list was lost: {e}")
  }
}

// Every write, round by round.
pub fn writes(plan: Plan) -> List<Text> {
  var lines = List<Text>()
  for index, round in plan.rounds {
    lines.push("round {index + 1}")
    for at, write in round {
      lines.push(match write {
        :record(record) => "  slot {at}: write {tag_text(record.tag)} {hours_text(record.hours)}"
        :flag(flag) => "  slot {at}: mark {flag.name}"
      })
    }
  }

  lines
}

pub fn summary(plan: Plan) -> List<Text> {
  added = plan.changes.count((_, change) => change is :add(_))
  changed = plan.changes.count((_, change) => change is :change(_))
  removed = plan.changes.count((_, change) => change is :remove)
  hidden = door.hidden(plan.before).size.with_noun("hidden copy", "hidden copies")
  longest = door.longest_scan(plan.after).with_noun("slot", "slots")
  write_count = plan.rounds.sum(round => round.size).with_noun("write", "writes")
  [
    "{added} added, {changed} changed, {removed} removed, {hidden} cleaned up",
    "longest scan: {longest}, was {door.longest_scan(plan.before).with_commas()}",
    "{write_count} in {plan.rounds.size.with_noun("round", "rounds")}",
  ]
}
