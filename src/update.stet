// An update from start to end: what fits, a plan for it, and the writes.
import ./changes { Changes }
import ./door { Slots, Tag }
import ./plan { Plan }
import ./planner
import ./table_file

pub data Outcome { plan: Plan, no_room: List<Tag> }

fn prepare(slots: Slots, asked: Changes) -> Outcome {
  claim if succeeds { result.plan.before == slots }

  // Every change is made or reported, and a removal is always made.
  claim if succeeds {
    every tag, change in asked {
      door.answer(result.plan.after, tag) == change.hours()
        or (result.no_room.has(tag) and change is not :remove)
    }
  }

  // No other tag is affected.
  claim if succeeds {
    every tag, change in result.plan.changes { asked.get(tag) == change }
  }

  admission = changes.admit(slots, asked)
  approved = plan.approve(slots, admission.accepted, planner.propose(slots, admission.accepted))
    else panic("the planner proposed unsafe writes, so none were made")
  Outcome { plan: approved, no_room: admission.no_room }
}

// Only needs permission to read the table.
pub fn preview(path: Path, asked: Changes) -> Outcome {
  claim never uses table_file.Editor.carry_out

  prepare(table_file.read(path), asked)
}

pub fn perform(path: Path, asked: Changes, pause: Duration) -> Outcome {
  editor = table_file.open_to_edit(path)
  outcome = prepare(editor.slots, asked)
  editor.carry_out(outcome.plan, pause)
  outcome
}
