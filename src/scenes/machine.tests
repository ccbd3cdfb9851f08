// The simulated machine on which the tests run the real main, and some tables to put on it.
import random
import server/scenarios { CommandResult, HostProcess, read_file_bytes, run_command, write_file }
import ../door { Hours, Record, Slot, Slots, Tag }
import ../layout
import ../main
import ../samples { drawn }

// Runs a test's commands on a machine where the file "t" has these slots.
pub fn with_table(slots: Slots, scene: fn()) {
  scenarios.run(main.main, autostart: false, files: [("t", layout.encode(slots))], scene)
}

// A table of five slots that's full with tags 1, 2 and 3.
pub fn with_three_tags(scene: fn()) {
  with_table(drawn(". . . . ."), () => {
    write_file("three", "add 1 07:00-22:00\nadd 2 07:00-22:00\nadd 3 07:00-22:00\n")
    expect run_command("update t three").exit_code == 0
    scene()
  })
}

pub fn slots_on_disk() -> Slots {
  layout.decode(read_file_bytes("t") else panic("it's never removed"))
}

pub fn refusal(message: Str) -> CommandResult {
  CommandResult { exit_code: 2, stderr: "doortable: {message}\n" }
}

pub fn result_of(command: HostProcess) -> CommandResult {
  exit_code = command.wait_for_exit(1m) else panic("it never ended")
  CommandResult { exit_code, stdout: command.stdout(), stderr: command.stderr() }
}

pub fn active(number: u64, from_hour: u16, until_hour: u16) -> Slot {
  hours = Hours { from: from_hour * 60, until: until_hour * 60 }
  Slot { flag: :active, record: Record { tag: Tag { number }, hours } }
}

// A table of `size` slots, with each of these records in the first empty slot of its search.
pub fn table_of(size: Size, records: [Slot]) -> Slots {
  var slots: Slots = List.filled(size, door.blank)
  for slot in records {
    var at = door.start(slot.record.tag, size)
    while slots[at].flag is :active { at = (at + 1) % size }
    slots[at] = slot
  }

  slots
}

pub const laundry =
  table_of(8, [active(0x0a1b_2c3d, 6, 22), active(0x1, 6, 22), active(0x12, 10, 18)])

// A register that adds a tag to `laundry`, changes one and removes one.
pub const march = "# Laundry, March\n0A1B2C3D 06:00-22:00  # flat 3\n\n5 10:00-18:00\r\n"
  + "0001 10:00-18:00\nend  # of the register\n\n# checked\n"

// A table with random flags and tags, which has stranded tags and spare copies.
pub fn random_table(edit rng: random.Rng) -> Slots {
  List.filled_by(3 + rng.below(8), _ => Slot {
    ..active(u64(1 + rng.below(6)), u16(rng.below(9)), 22),
    flag: [door.Flag.empty, :removed, :active, :active, :active][rng.below(5)],
  })
}
