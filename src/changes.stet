// The changes that someone asks for, and which of them a table has room for.
import ./door { Hours, Slots, Tag }
import ./notation

pub type Change = add(Hours) | change(Hours) | remove

// One change for each tag, in the order that they were asked for.
pub type Changes = Map<Tag, Change>

// What the door should answer once the change is made.
pub fn Change.hours(self) -> Hours? {
  match self {
    :add(hours) | :change(hours) => hours
    :remove => none
  }
}

pub table Mistake | message: LogLine {
  bad_form        | "expected `add TAG HOURS`, `change TAG HOURS` or `remove TAG`"
  bad_tag         | "expected a tag's hexadecimal number, such as 04a1b2c3"
  bad_hours       | "expected two different times, such as 07:00-22:00"
  repeated        | "an earlier line has the same tag"
  lone_return     | "expected lines that end in LF or CR LF, and not in CR alone"
}

pub data BadLine { number: Int, mistake: Mistake }

// A change that suggests a mistyped tag, and could let in or lock out the wrong person.
pub type Conflict = already_there(Tag) | not_there(Tag)

fn parse_hours(text: Str) -> Hours { notation.parse_hours(text) else fail Mistake.bad_hours }

fn parse_line(edit changes: Changes, line: Str) {
  // An editor shows what follows a CR as another line, which a comment would swallow unnoticed.
  if line.trim_end().has('\r') { fail Mistake.lone_return }
  (uncommented, _) = line.cut('#')
  words = uncommented.words().list()
  change: Change = match words {
    [] => return
    ["add", _, hours] => :add(parse_hours(hours))
    ["change", _, hours] => :change(parse_hours(hours))
    ["remove", _] => :remove
    else => fail Mistake.bad_form
  }

  tag = notation.parse_tag(words[1]) else fail Mistake.bad_tag
  if changes.has(tag) { fail Mistake.repeated }
  changes[tag] = change
}

pub fn parse(text: Str) -> Changes {
  var changes = Map<Tag, Change>()
  for index, line in text.lines() {
    parse_line(edit changes, line) catch mistake { fail BadLine { number: index + 1, mistake } }
  }

  changes
}

// One slot stays empty so that every search ends. Another is spare, because new hours are written
// beside the old ones, and never over them.
pub const reserved_slots = 2

pub data Admission {
  accepted: Changes = Map(),  // the changes that are still to be made, and that fit
  no_room: List<Tag> = [],
}

// Decides which changes to make. One that the table already shows is passed over, so the same
// changes can be given again after a kill. Removals make room first, and additions then take it in
// their order.
pub fn admit(slots: Slots, changes: Changes) -> Admission {
  // Nobody is left out silently, and nothing is done that wasn't asked for.
  claim if succeeds {
    every tag, change in changes {
      door.answer(slots, tag) == change.hours()
        or result.accepted.get(tag) == change
        or (result.no_room.has(tag) and change is not :remove)
    }
  }

  claim if succeeds {
    every tag, change in result.accepted { changes.get(tag) == change }
  }

  staying = door.records(slots).count(record => changes.get(record.tag) is not some(:remove))
  var room = slots.size - reserved_slots - staying, admission = Admission {}
  for tag, change in changes {
    current = door.find(slots, tag)
    if current == change.hours() { continue }
    if change is :add(_) and current is not none { fail Conflict.already_there(tag) }
    if change is :change(_) and current is none { fail Conflict.not_there(tag) }

    fits = match change {
      :add(_) => room > 0
      :change(_) => room >= 0  // This is only false of a table that another program overfilled.
      :remove => true
    }

    if not fits {
      admission.no_room.push(tag)
      continue
    }

    admission.accepted[tag] = change
    if change is :add(_) { room -= 1 }
  }

  admission
}
