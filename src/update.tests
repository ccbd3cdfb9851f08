import random
import ./changes { Change }
import ./door { Record }
import ./rounds { Write }
import ./samples { hours }

// A list of changes that has no conflict with the table, and often more additions than fit.
fn random_changes(edit rng: random.Rng, slots: Slots) -> Changes {
  var asked = Map<Tag, Change>()
  for _ in 0..rng.below(2 * slots.size) {
    tag = Tag { number: u64(rng.below(2 * slots.size) * 1_000_003) }
    new_hours = hours(rng.below(9))
    asked[tag] = if rng.below(4) == 0 {
      :remove
    } else if door.find(slots, tag) is none {
      :add(new_hours)
    } else {
      :change(new_hours)
    }
  }

  asked
}

// No list asks for these hours, so they mark a record that was only half written.
const torn_hours = hours(9)

// The table after a power cut in a random round, of whose writes some are lost and some torn.
fn cut_short(edit rng: random.Rng, approved: Plan) -> Slots {
  var slots: Slots = copy approved.before
  last = rng.below(approved.rounds.size + 1)
  for round in approved.rounds[..last] { rounds.apply(edit slots, round) }

  round = approved.rounds.get(last) else return slots
  for at, write in round {
    landed: Write? = match (rng.below(3), write) {
      (0, _) => none
      (1, :record(record)) => :record(Record { ..record, hours: torn_hours })
      else => write
    }

    slots[at] = rounds.written(slots[at], landed)
  }

  slots
}

fn sorted_records(slots: Slots) -> List<Record> {
  door.records(slots).sorted_by(record => record.tag.number)
}

fn expect_no_torn_slot_is_active(approved: Plan) {
  var slots: Slots = copy approved.before
  for round in approved.rounds {
    rounds.apply(edit slots, round)
    expect not slots.any(slot => slot.flag is :active and slot.record.hours == torn_hours)
  }
}

test "however often an update is cut short, it ends as if it never had been" (seed: Int) {
  var rng = random.new(seed)
  var slots: Slots = List.filled(3 + rng.below(14), door.blank)
  for _ in 0..8 {
    asked = random_changes(edit rng, slots)
    whole = prepare(slots, asked)

    var latest = copy whole
    for _ in 0..3 {
      latest = prepare(cut_short(edit rng, latest.plan), asked)
      expect_no_torn_slot_is_active(latest.plan)
      expect latest.no_room == whole.no_room
      expect sorted_records(latest.plan.after) == sorted_records(whole.plan.after)
    }

    slots = latest.plan.after
    expect prepare(slots, asked).plan.rounds.is_empty()
  }
}
