// Naming the stranded tags that an update drops.
import random
import server/scenarios { CommandResult, run_command, start_command, wait, write_file }
import ../door { Slots, Tag }
import ./listing { stranded_lines }
import ./machine { active, random_table, refusal, slots_on_disk, with_table }

test "a stranded tag is named when it's dropped" with scenarios {
  var slots: Slots = List.filled(8, door.blank)
  slots[1] = active(0x1, 10, 18)
  slots[4] = active(0x0a1b_2c3d, 6, 22)
  with_table(slots, () => {
    stderr = "doortable: 0a1b2c3d 06:00-22:00 was stranded\n"
    writes = "round 1\n  slot 4: mark removed\nround 2\n  slot 4: mark empty\n"
    summary = """
      0 added, 0 changed, 0 removed, 1 hidden copy cleaned up
      longest scan: 2 slots, was 2
      2 writes in 2 rounds

      """
    expect run_command("tidy t --dry-run") == CommandResult { stdout: writes + summary, stderr }
    expect run_command("update t -") == CommandResult { stdout: summary, stderr }
    expect run_command("show t") == CommandResult { stdout: "00000001 10:00-18:00\n" }
  })
}

// A list that doesn't conflict with the table.
fn random_list(edit rng: random.Rng, slots: Slots) -> Text {
  var list = ""
  for number in 1..=6 {
    verb = if door.find(slots, Tag { number: u64(number) }) is none { "add" } else { "change" }
    match rng.below(3) {
      0 => list.add("remove {number}\n")
      1 => list.add("{verb} {number} 09:00-12:00\n")
      else => {}
    }
  }

  list
}

test "just the stranded records are named, in order, and before any is touched" (seed: Int)
    with scenarios {
  var rng = random.new(seed)
  slots = random_table(edit rng)
  list = random_list(edit rng, slots)
  named = stranded_lines(slots)
  with_table(slots, () => {
    write_file("c", list)
    write_file("conflict", list + "change 7 09:00-12:00\n")
    expect run_command("update t conflict{each("", " --dry-run")}")
      == refusal("can't change 00000007: it isn't in the table")
    expect run_command("tidy t --dry-run").stderr == named
    dry = run_command("update t c --dry-run")
    expect dry.stderr.starts_with(named)
    expect dry.stderr.count("stranded") == named.count("stranded")

    // A kill could come at any of these moments.
    command = start_command("update t c --pause 2ms")
    while command.exit_code() is none {
      expect slots_on_disk() == slots or command.stderr().starts_with(named)
      wait(1ms)
    }

    expect command.stderr() == dry.stderr and command.exit_code() == dry.exit_code
    expect stranded_lines(slots_on_disk()).is_empty()
  })
}
