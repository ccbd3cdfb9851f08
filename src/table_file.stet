// The table's file, which the door keeps open. The locks here only keep our own runs apart, since
// the door takes none.
import file_details
import io
import ./door { Slots }
import ./layout { bytes_of, offset_of, spells }
import ./on_disk
import ./plan { Plan }
import ./rounds { Round, Write }

// Calls `attempt` with how long it may wait for other runs, and again if it has to wait longer.
fn take_turn(attempt: fn(Duration) fails io.Error) {
  attempt(5s) catch io.Error { reason: :busy, .. } {
    Log.line("doortable: waiting for another run to finish with the table")

    // This is over 30 years. Given `forever` itself, the library would print advice of its own.
    attempt(forever - 1s)
  }
}

// Fails if the file exists, since the door would never see a file that took its place.
pub fn create(path: Path, size: Size) {
  require 1 <= size <= door.max_slots
  claim never uses files except [io.save_new]
  claim before io.save_new(target, bytes, _) {
    target == path and spells(bytes, List.filled(size, door.blank))
  }

  claim if succeeds { io.save_new returned _ }

  empty = layout.encode(List.filled(size, door.blank))
  take_turn(wait => io.save_new(path, empty, wait))
}

// Whether the one read of the file at `path` gave bytes that spell these slots.
pub spec fn was_read(path: Path, slots: Slots) -> Bool {
  io.File.read_all.calls.size == 1 and any io.File.read_all(file, _) returned bytes {
    file.name == path.display() and spells(bytes, slots)
  }
}

// A file that has been deleted or replaced lives on with no name, for whoever has it open.
fn is_nameless(file: io.File) -> Bool { file_details.metadata_of(file).links == 0 }

fn read_slots(file: io.File) -> Slots {
  stat = file.stat()
  if stat.kind is not :file { fail layout.Damage.not_a_table }
  if stat.size > layout.max_file_bytes { fail layout.Damage.too_large }

  // The file may have grown since, and one in /proc can hold more than its size says.
  layout.decode(file.read_all(layout.max_file_bytes))
}

// The file has no name, so no update of it could be synced.
pub data Nameless {}

// An update and its dry run both refuse a file that `show` and `find` would still read.
fn read_slots_to_update(file: io.File) -> Slots {
  if is_nameless(file) { fail Nameless {} }
  read_slots(file)
}

// Waits for any update to end, so as not to mix slots from before and after it.
fn open_to_read(path: Path) -> io.File {
  file = io.open(path)
  take_turn(wait => file.lock(wait, shared: true))
  file
}

pub fn read(path: Path) -> Slots {
  claim never uses files except [files.read, io.File.lock]
  claim before io.File.read_all(_, _) { io.File.lock returned _ }
  claim if succeeds { was_read(path, result) }

  read_slots(open_to_read(path))
}

pub fn read_for_dry_run(path: Path) -> Slots {
  claim never uses files except [files.read, io.File.lock]
  claim before io.File.read_all(_, _) { io.File.lock returned _ }
  claim if succeeds { was_read(path, result) }

  read_slots_to_update(open_to_read(path))
}

// A table that no other run can read or write until this is dropped.
pub type Editor { file: io.File, pub readonly slots: Slots }

pub spec fn Editor.name(self) -> Str { @file.name }

pub fn open_to_edit(path: Path) -> Editor {
  claim never uses files except [files.read, io.open_to_write, io.File.lock]
  claim before io.open_to_write(_, create, _) { not create }
  claim before io.File.read_all(_, _) { io.File.lock(shared: false) returned _ }
  claim if succeeds {
    result.name() == path.display() and was_read(path, result.slots)
  }

  file = io.open_to_write(path, create: false)
  take_turn(wait => file.lock(wait))
  slots = read_slots_to_update(file)
  Editor { file, slots }
}

// Some of a plan's writes may have been made, and the rest weren't. If the file has lost its name,
// a second run can't reach the table that the door has open.
pub type CutShort = failed(io.Error) | lost_name

// The sync keeps a power cut from mixing this round with the next. The pause does the same for a
// search that the door has already begun.
fn write_round(file: io.File, round: Round, pause: Duration) {
  claim never uses files except [io.File.write_at, io.File.sync]
  claim before io.File.write_at(_, _, _) { not io.File.sync called }
  claim if succeeds { io.File.sync returned _ }

  // The round's writes are made one by one, each with its own bytes, and none follows a failure.
  claim before io.File.write_at(target, offset, bytes) {
    done = io.File.write_at.calls.size
    io.File.write_at never failed
      and target.name == file.name
      and round.entry_list().get(done) is some(entry)
      and offset == offset_of(entry.key, entry.value)
      and bytes == bytes_of(entry.value)
  }

  claim before io.File.sync(target) {
    target.name == file.name
      and io.File.write_at never failed
      and io.File.write_at.calls.size == round.size
  }

  claim before Timer.sleep(time) { time == pause and io.File.sync returned _ }
  claim if succeeds { Timer.sleep returned :woke }

  for at, write in round {
    patch = layout.patch(at, write)
    file.write_at(patch.offset, patch.bytes)
  }

  file.sync()
  if Timer.sleep(pause) is not :woke { fail file.error(:canceled) }
}

// Whether a round writes to each 512-byte sector of the file, but only the bytes that are there.
spec fn resaves(round: Round, slots: Slots) -> Bool {
  (every at, write in round { at < slots.size and write == :flag(slots[at].flag) })
    and every sector in 0..=slots.size / 32 {
      any at, write in round { offset_of(at, write) / 512 == sector }
    }
}

// A round that changes nothing, but makes the system save every sector again. What we read may not
// be on the disk, if the last run was killed or its sync failed. After a failed sync, Linux doesn't
// try those sectors again unless they're written to.
fn resaving_round(slots: Slots) -> Round {
  claim resaves(result, slots)

  var round = Map<Size, Write>()
  for at, slot in slots {
    invariant every done in 0..at {
      if done % 32 == 0 or done == slots.size - 1 { round.has(done) }
    }

    if at % layout.slots_per_sector == 0 or at == slots.size - 1 { round[at] = :flag(slot.flag) }
  }

  prove every sector in 0..=slots.size / 32 {
    any at, write in round { offset_of(at, write) / 512 == sector }
  } by {
    prove round.has(min(32 * sector, slots.size - 1))
  }

  round
}

pub proof fn resaving_changes_no_byte(file: [u8], slots: Slots, round: Round, seen: [u8]) {
  require spells(file, slots), resaves(round, slots), on_disk.may_hold(file, round, seen)
  claim seen == file and on_disk.fits(round, file)
}

pub fn Editor.carry_out(take self, plan: Plan, pause: Duration) {
  proved require plan.before == @slots

  // The plan's rounds are written in order, and none follows a failure.
  claim before write_round(file, round, wait) {
    done = write_round.calls.size
    write_round never failed
      and file.name == @name()
      and wait == pause
      and if done == 0 {
        resaves(round, @slots)
      } else {
        done <= plan.rounds.size and identical(round, plan.rounds[done - 1])
      }
  }

  claim never uses files except [write_round, is_nameless]

  claim if succeeds {
    write_round never failed and write_round.calls.size == 1 + plan.rounds.size
  }

  {
    write_round(@file, resaving_round(@slots), pause)
    for round in plan.rounds { write_round(@file, round, pause) }
  } catch cause {
    // A sync fails once the file has no name. A disk that can't say if it has one has failed.
    has_lost_name = is_nameless(@file) catch _ { false }
    fail if has_lost_name { CutShort.lost_name } else { CutShort.failed(cause) }
  }
}
