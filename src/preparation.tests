import random
import ./changes { Change }
import ./door { Record }
import ./plan { Plan }
import ./rounds { Write }
import ./samples { hours, listed, tables_of_four }

fn random_tag(edit rng: random.Rng, slots: Slots) -> Tag {
  Tag { number: u64(rng.below(2 * slots.size) * 1_000_003) }
}

// A list of changes that has no conflict with the table, and often more additions than fit.
fn random_changes(edit rng: random.Rng, slots: Slots) -> Changes {
  var asked = Map<Tag, Change>()
  for _ in 0..rng.below(2 * slots.size) {
    tag = random_tag(edit rng, slots)
    new_hours = hours(rng.below(9))
    asked[tag] = if rng.below(4) == 0 {
      :remove
    } else if door.find(slots, tag) is none {
      :add(new_hours)
    } else {
      :change(new_hours)
    }
  }

  asked
}

// No list asks for these hours, so they mark a record that was only half written.
const torn_hours = hours(9)

// The table after a power cut in a random round, of whose writes some are lost and some torn.
fn cut_short(edit rng: random.Rng, approved: Plan) -> Slots {
  var slots: Slots = copy approved.before
  last = rng.below(approved.rounds.size + 1)
  for round in approved.rounds[..last] { rounds.apply(edit slots, round) }

  round = approved.rounds.get(last) else return slots
  for at, write in round {
    landed: Write? = match (rng.below(3), write) {
      (0, _) => none
      (1, :record(record)) => :record(Record { ..record, hours: torn_hours })
      else => write
    }

    slots[at] = rounds.written(slots[at], landed)
  }

  slots
}

fn sorted_records(slots: Slots) -> List<Record> {
  door.records(slots).sorted_by(record => record.tag.number)
}

fn expect_no_torn_slot_is_active(approved: Plan) {
  var slots: Slots = copy approved.before
  for round in approved.rounds {
    rounds.apply(edit slots, round)
    expect not slots.any(slot => slot.flag is :active and slot.record.hours == torn_hours)
  }
}

// If asked, some of the lines become replacements by tags that the door doesn't find.
fn random_list(edit rng: random.Rng, slots: Slots, has_replacements: Bool) -> ChangeList {
  asked = random_changes(edit rng, slots)
  var list = ChangeList.new()
  for tag, change in asked {
    new = random_tag(edit rng, slots)
    is_free =
      door.find(slots, new) is none and not asked.has(new) and not list.replacements.has_new(new)
    if has_replacements and is_free and door.find(slots, tag) is not none {
      list.add_replacement(tag, new)
    } else {
      list.add_change(tag, change)
    }
  }

  list
}

test "however often an update is cut short, it ends as if it never had been" (seed: Int) {
  has_replacements = each(false, true)
  var rng = random.new(seed)
  var slots: Slots = List.filled(3 + rng.below(14), door.blank)
  for _ in 0..8 {
    asked = random_list(edit rng, slots, has_replacements)
    whole = plan_list(slots, asked)

    var latest = copy whole
    for _ in 0..3 {
      latest = plan_list(cut_short(edit rng, latest.plan), asked)
      expect_no_torn_slot_is_active(latest.plan)
      expect latest.no_room == whole.no_room
      expect sorted_records(latest.plan.after) == sorted_records(whole.plan.after)
    }

    slots = latest.plan.after
    expect plan_list(slots, asked).plan.rounds.is_empty()
  }
}

test "a tag can be replaced in every table of four slots, however it was left" {
  set_time_limit(120s)
  pair = each("a3>b3", "b3>a3", "a3>a0", "a0>a3", "a3>a1")
  list = listed("", pair, 4)
  (lost, new) = (samples.tag(pair, 4), samples.tag(pair[3..], 4))
  for slots in tables_of_four() {
    (was, had) = (door.find(slots, lost), door.find(slots, new))
    if (was is none) == (had is none) and (was is none or was != had) {
      expect plan_list(slots, list) fails _
      continue
    }

    outcome = plan_list(slots, list)
    found = (door.find(outcome.plan.after, lost), door.find(outcome.plan.after, new))
    if had is none and door.records(slots).size > 2 {
      expect outcome.no_room == [new] and found == (was, none)
    } else {
      expect outcome.no_room.is_empty() and found == (none, was else had)
    }
  }
}
