// The table's file, which the door keeps open. The locks here only keep our own runs apart, since
// the door takes none.
import io
import tasks
import ./door { Slots }
import ./layout
import ./plan { Plan }
import ./rounds { Round, Write }

// Fails if the file exists, since the door would never see a file that took its place.
pub fn create(path: Path, size: u32) {
  require size > 0

  io.save_new(path, layout.encode(List.filled(size, door.blank)))
}

fn read_slots(file: io.File) -> Slots {
  if file.stat().kind is not :file { fail layout.Damage.not_a_table }
  layout.decode(file.read_all())
}

// Waits for any update to end, so as not to mix slots from before and after it.
pub fn read(path: Path) -> Slots {
  file = io.open(path)
  file.lock(shared: true)
  read_slots(file)
}

// A table that no other run can read or write until this is dropped.
pub type Editor { file: io.File, pub readonly slots: Slots }

pub fn open_to_edit(path: Path) -> Editor {
  file = io.open_to_write(path, create: false)
  file.lock()
  slots = read_slots(file)
  Editor { file, slots }
}

// Some of a plan's writes may have been made, and the rest weren't.
pub data CutShort { cause: io.Error }

// The sync keeps a power cut from mixing this round with the next. The pause does the same for a
// search that the door has already begun.
fn write_round(file: io.File, round: Round, pause: Duration) {
  claim before io.File.write_at(_, _, _) { not io.File.sync called }
  claim if succeeds { io.File.sync returned _ }

  for at, write in round {
    patch = layout.patch(at, write)
    file.write_at(patch.offset, patch.bytes)
  }

  file.sync()
  if tasks.sleep(pause) is not :woke { fail file.error(:canceled) }
}

// A round that changes nothing, but makes the system save every sector again. What we read may not
// be on the disk, if the last run was killed or its sync failed. After a failed sync, Linux doesn't
// try those sectors again unless they're written to.
fn resaving_round(slots: Slots) -> Round {
  claim every at, write in result { at < slots.size and write == :flag(slots[at].flag) }

  var round = Map<Size, Write>()
  for at, slot in slots {
    if at % layout.slots_per_sector == 0 or at == slots.size - 1 { round[at] = :flag(slot.flag) }
  }

  round
}

pub fn Editor.carry_out(take self, plan: Plan, pause: Duration) {
  proved require plan.before == @slots

  // The plan's rounds are written in order, and none follows a failure.
  claim before write_round(_, round, _) {
    done = write_round.calls.size
    write_round never failed
      and (done == 0 or (done <= plan.rounds.size and round == plan.rounds[done - 1]))
  }

  claim if succeeds {
    write_round never failed and write_round.calls.size == 1 + plan.rounds.size
  }

  {
    write_round(@file, resaving_round(@slots), pause)
    for round in plan.rounds { write_round(@file, round, pause) }
  } catch cause {
    fail CutShort { cause }
  }
}
