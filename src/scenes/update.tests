// Lists of changes, tidying, dry runs and pauses.
import server/scenarios {
  CommandResult, read_file_bytes, run_command, start_command, wait, write_file,
}
import ../door { Slots }
import ../layout
import ../notation { tag_text }
import ../samples { drawn, tag }
import ./machine { active, refusal, with_table, with_three_tags }

test "update makes the changes that fit, and reports the rest" with scenarios {
  with_three_tags(() => {
    write_file("c", "add 4 09:00-12:00\nadd 5 09:00-12:00\nchange 1 08:00-20:00\nremove 2\n")
    first = run_command("update t c")
    expect first.exit_code == 1 and first.stderr == "doortable: 00000005 won't fit\n"
    expect first.stdout.starts_with("1 added, 1 changed, 1 removed, 0 hidden copies cleaned up\n")
    expect run_command("show t").stdout
      == "00000001 08:00-20:00\n00000003 07:00-22:00\n00000004 09:00-12:00\n"

    second = run_command("update t c")
    expect second.exit_code == 1 and second.stdout.ends_with("0 writes in 0 rounds\n")
    expect second.stderr
      == "doortable: 00000002 wasn't in the table\ndoortable: 00000005 won't fit\n"
  })
}

test "a mistake anywhere in the changes stops all of them" with scenarios {
  with_three_tags(() => {
    before = read_file_bytes("t")
    expect run_command("update t -", input: "remove 1\nadd 4 7-22\n")
      == refusal("line 2: expected two different times, such as 07:00-22:00")
    expect run_command("update t -", input: "remove 1\nadd 2 09:00-12:00\n")
      == refusal("can't add 00000002: it's there already, with other hours")
    expect run_command("update t -", input: "remove 1\nchange 4 09:00-12:00\n")
      == refusal("can't change 00000004: it isn't in the table")
    expect run_command("update three three")
      == refusal("can't use that file: it isn't a door's table")
    expect run_command("update missing three") == refusal(`"missing": no such file or folder`)
    expect read_file_bytes("t") == before and read_file_bytes("missing") is none
  })
}

test "a list that's cut off inside `remove 12` doesn't remove tag 1" with scenarios {
  var slots: Slots = List.filled(8, door.blank)
  slots[1] = active(0x1, 6, 22)
  slots[2] = active(0x12, 10, 18)
  with_table(slots, () => {
    cut_off = refusal("line 2: the list may be cut off, since its last line needs a line ending")
    write_file("c", "# lost\nremove 1")
    expect run_command("update t c") == cut_off
    expect run_command("update t - --dry-run", input: "remove 12\n# and ano") == cut_off
    expect run_command("show t")
      == CommandResult { stdout: "00000001 06:00-22:00\n00000012 10:00-18:00\n" }
  })
}

test "a dry run lists the writes that tidy then makes" with scenarios {
  with_table(drawn("x a0=7 a0=6 ."), () => {
    summary = """
      0 added, 0 changed, 0 removed, 1 hidden copy cleaned up
      longest scan: 2 slots, was 4
      6 writes in 5 rounds

      """
    writes = """
      round 1
        slot 2: mark removed
      round 2
        slot 0: write {tag_text(tag("a0", 4))} 07:00-22:00
      round 3
        slot 0: mark active
      round 4
        slot 1: mark removed
      round 5
        slot 1: mark empty
        slot 2: mark empty

      """
    expect run_command("tidy t --dry-run") == CommandResult { stdout: writes + summary }
    expect read_file_bytes("t") == layout.encode(drawn("x a0=7 a0=6 ."))
    expect run_command("tidy t") == CommandResult { stdout: summary }
  })
}

test "after a tidy, a list gives hours that run past midnight or all day" with scenarios {
  var slots: Slots = List.filled(16, door.blank)
  slots[5].flag = :removed
  slots[6] = active(4, 6, 22)
  slots[7] = active(4, 10, 18)
  with_table(slots, () => {
    tidied = """
      0 added, 0 changed, 0 removed, 1 hidden copy cleaned up
      longest scan: 2 slots, was 4
      6 writes in 5 rounds

      """
    expect run_command("tidy t") == CommandResult { stdout: tidied }

    input = "change 0004 22:00-06:00  # nights\r\nadd FFFFFFFFFFFFFFFF 00:00-24:00\r\n"
    updated = """
      1 added, 1 changed, 0 removed, 0 hidden copies cleaned up
      longest scan: 3 slots, was 2
      9 writes in 9 rounds

      """
    expect run_command("update t -", input) == CommandResult { stdout: updated }
    expect run_command("create t --slots 16") == refusal(`"t": it already exists`)
    expect run_command("find t 04") == CommandResult { stdout: "22:00-06:00\n" }
  })
}

test "a dry run of an update plans its changes, and makes none" with scenarios {
  with_three_tags(() => {
    before = read_file_bytes("t")
    write_file(
      "c",
      "remove 2\nremove 9\nadd 4 09:00-12:00\nadd 5 09:00-12:00\nchange 1 08:00-20:00\n",
    )
    dry = run_command("update t c {each("--dry-run", "-n")}")
    expect read_file_bytes("t") == before
    expect dry.stdout.contains("write 00000004 09:00-12:00\n")
    expect dry.stdout.contains("write 00000001 08:00-20:00\n")

    real = run_command("update t c")
    expect real.stdout.starts_with("1 added, 1 changed, 1 removed")
    expect dry.stdout.ends_with(real.stdout)
    expect dry.exit_code == 1 and dry.stderr == real.stderr
  })
}

// Runs a command on the table "t", and returns how many milliseconds each state of it lasted. The
// first state is the one that it starts in, and the last ends when the command does.
fn time_states(arguments: Str) -> List<Int> {
  var lasted: List<Int> = [0], state = read_file_bytes("t")
  command = start_command(arguments)
  while command.exit_code() is none {
    if read_file_bytes("t") != state {
      state = read_file_bytes("t")
      lasted.push(0)
    }

    wait(1ms)
    lasted[lasted.size - 1] += 1
  }

  expect command.exit_code() == 0
  lasted
}

table Pause | option: Str    | ms: Int {
  usual     | ""             | 50
  shorter   | "--pause 20ms" | 20
  longer    | "--pause 1.2s" | 1200
}

test "the table rests for the whole pause before and after each round" with scenarios {
  with_table(drawn("x a0=7 . ."), () => {
    command = each("tidy t", "update t none", "reconcile t same")
    write_file("none", "")
    write_file("same", run_command("show t").stdout + "end\n")
    disk_time = time_states("{command} --pause 0s")

    pause = each(Pause.all)
    write_file("t", layout.encode(drawn("x a0=7 . .")))
    lasted = time_states("{command} {pause.option}")
    expect lasted.size == 5 and lasted[1..] == disk_time[1..].map(ms => ms + pause.ms)
    expect lasted[0] >= pause.ms  // A run that was just killed may have written this state.
  })
}
