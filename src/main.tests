// These tests run the real main on a simulated machine.
import random
import server/scenarios {
  CommandResult, read_file_bytes, run_command, start_command, wait, write_file,
}
import ./door { Hours, Record, Slot, Slots }
import ./samples { drawn, tag }
import ./scenes/listing { already_worked, stranded_lines }
import ./scenes/machine {
  active, laundry, march, random_table, refusal, slots_on_disk, table_of, with_table,
  with_three_tags,
}

test "create makes an empty table, and never replaces a file" with scenarios {
  with_table(drawn("a0=7 . ."), () => {
    expect run_command("create new --slots 4") == CommandResult {}
    expect read_file_bytes("new") == layout.encode(drawn(". . . ."))
    expect run_command("create t --slots 4") == refusal(`"t": it already exists`)
    expect read_file_bytes("t") == layout.encode(drawn("a0=7 . ."))
    expect run_command("create small --slots 2").exit_code == 2
  })
}

test "create refuses more slots than a table can have, and gives the limit" with scenarios {
  with_table(drawn(". . ."), () => {
    expect run_command("create new --slots {each("4194305", "4294967295", "9".repeat(40))}")
      == refusal("--slots has to be an integer from 3 to 4194304 (see --help)")
    expect read_file_bytes("new") is none
  })
}

test "show and find answer as the door does" with scenarios {
  with_table(drawn("a0=7 a0=6 a1=8 . b0=9"), () => {
    [first, second, hidden] =
      ["a0", "a1", "b0"].map(name => tag_text(tag(name, 5))) else panic("there are three")
    lines = ["{first} 07:00-22:00\n", "{second} 08:00-22:00\n"]
    expect run_command("show t") == CommandResult { stdout: lines.sorted().join("") }
    expect run_command("find t {first}") == CommandResult { stdout: "07:00-22:00\n" }
    expect run_command("find t {hidden}")
      == CommandResult { exit_code: 1, stderr: "doortable: {hidden} isn't in the table\n" }
    expect run_command("find t key") == refusal(`"key" isn't a tag's hexadecimal number`)
  })
}

test "a file that's missing or isn't a table is refused" with scenarios {
  with_table(drawn(". . ."), () => {
    write_file("notes", "the dryer is broken again\n")
    expect run_command("show notes") == refusal("can't use that file: it isn't a door's table")
    expect run_command("show x") == refusal(`"x": no such file or folder`)
  })
}

test "update makes the changes that fit, and reports the rest" with scenarios {
  with_three_tags(() => {
    write_file("c", "add 4 09:00-12:00\nadd 5 09:00-12:00\nchange 1 08:00-20:00\nremove 2\n")
    first = run_command("update t c")
    expect first.exit_code == 1 and first.stderr == "doortable: 00000005 won't fit\n"
    expect first.stdout.starts_with("1 added, 1 changed, 1 removed, 0 hidden copies cleaned up\n")
    expect run_command("show t").stdout
      == "00000001 08:00-20:00\n00000003 07:00-22:00\n00000004 09:00-12:00\n"

    second = run_command("update t c")
    expect second.exit_code == 1 and second.stdout.ends_with("0 writes in 0 rounds\n")
    expect second.stderr
      == "doortable: 00000002 wasn't in the table\ndoortable: 00000005 won't fit\n"
  })
}

test "a mistake anywhere in the changes stops all of them" with scenarios {
  with_three_tags(() => {
    before = read_file_bytes("t")
    expect run_command("update t -", input: "remove 1\nadd 4 7-22\n")
      == refusal("line 2: expected two different times, such as 07:00-22:00")
    expect run_command("update t -", input: "remove 1\nadd 2 09:00-12:00\n")
      == refusal("can't add 00000002: it's there already, with other hours")
    expect run_command("update t -", input: "remove 1\nchange 4 09:00-12:00\n")
      == refusal("can't change 00000004: it isn't in the table")
    expect run_command("update three three")
      == refusal("can't use that file: it isn't a door's table")
    expect run_command("update missing three") == refusal(`"missing": no such file or folder`)
    expect read_file_bytes("t") == before and read_file_bytes("missing") is none
  })
}

test "a list that's cut off inside `remove 12` doesn't remove tag 1" with scenarios {
  var slots: Slots = List.filled(8, door.blank)
  slots[1] = active(0x1, 6, 22)
  slots[2] = active(0x12, 10, 18)
  with_table(slots, () => {
    cut_off = refusal("line 2: the list may be cut off, since its last line needs a line ending")
    write_file("c", "# lost\nremove 1")
    expect run_command("update t c") == cut_off
    expect run_command("update t - --dry-run", input: "remove 12\n# and ano") == cut_off
    expect run_command("show t")
      == CommandResult { stdout: "00000001 06:00-22:00\n00000012 10:00-18:00\n" }
  })
}

test "a stranded tag is named when it's dropped" with scenarios {
  var slots: Slots = List.filled(8, door.blank)
  slots[1] = active(0x1, 10, 18)
  slots[4] = active(0x0a1b_2c3d, 6, 22)
  with_table(slots, () => {
    stderr = "doortable: 0a1b2c3d 06:00-22:00 was stranded\n"
    writes = "round 1\n  slot 4: mark removed\nround 2\n  slot 4: mark empty\n"
    summary = """
      0 added, 0 changed, 0 removed, 1 hidden copy cleaned up
      longest scan: 2 slots, was 2
      2 writes in 2 rounds

      """
    expect run_command("tidy t --dry-run") == CommandResult { stdout: writes + summary, stderr }
    expect run_command("update t -") == CommandResult { stdout: summary, stderr }
    expect run_command("show t") == CommandResult { stdout: "00000001 10:00-18:00\n" }
  })
}

test "a dry run lists the writes that tidy then makes" with scenarios {
  with_table(drawn("x a0=7 a0=6 ."), () => {
    summary = """
      0 added, 0 changed, 0 removed, 1 hidden copy cleaned up
      longest scan: 2 slots, was 4
      6 writes in 5 rounds

      """
    writes = """
      round 1
        slot 2: mark removed
      round 2
        slot 0: write {tag_text(tag("a0", 4))} 07:00-22:00
      round 3
        slot 0: mark active
      round 4
        slot 1: mark removed
      round 5
        slot 1: mark empty
        slot 2: mark empty

      """
    expect run_command("tidy t --dry-run") == CommandResult { stdout: writes + summary }
    expect read_file_bytes("t") == layout.encode(drawn("x a0=7 a0=6 ."))
    expect run_command("tidy t") == CommandResult { stdout: summary }
  })
}

test "a dry run of an update plans its changes, and makes none" with scenarios {
  with_three_tags(() => {
    before = read_file_bytes("t")
    write_file(
      "c",
      "remove 2\nremove 9\nadd 4 09:00-12:00\nadd 5 09:00-12:00\nchange 1 08:00-20:00\n",
    )
    dry = run_command("update t c {each("--dry-run", "-n")}")
    expect read_file_bytes("t") == before
    expect dry.stdout.contains("write 00000004 09:00-12:00\n")
    expect dry.stdout.contains("write 00000001 08:00-20:00\n")

    real = run_command("update t c")
    expect real.stdout.starts_with("1 added, 1 changed, 1 removed")
    expect dry.stdout.ends_with(real.stdout)
    expect dry.exit_code == 1 and dry.stderr == real.stderr
  })
}

// Runs a command on the table "t", and returns how many milliseconds each state of it lasted. The
// first state is the one that it starts in, and the last ends when the command does.
fn time_states(arguments: Str) -> List<Int> {
  var lasted: List<Int> = [0], state = read_file_bytes("t")
  command = start_command(arguments)
  while command.exit_code() is none {
    if read_file_bytes("t") != state {
      state = read_file_bytes("t")
      lasted.push(0)
    }

    wait(1ms)
    lasted[lasted.size - 1] += 1
  }

  expect command.exit_code() == 0
  lasted
}

table Pause | option: Str    | ms: Int {
  usual     | ""             | 50
  shorter   | "--pause 20ms" | 20
  longer    | "--pause 1.2s" | 1200
}

test "the table rests for the whole pause before and after each round" with scenarios {
  with_table(drawn("x a0=7 . ."), () => {
    command = each("tidy t", "update t none", "reconcile t same")
    write_file("none", "")
    write_file("same", run_command("show t").stdout + "end\n")
    disk_time = time_states("{command} --pause 0s")

    pause = each(Pause.all)
    write_file("t", layout.encode(drawn("x a0=7 . .")))
    lasted = time_states("{command} {pause.option}")
    expect lasted.size == 5 and lasted[1..] == disk_time[1..].map(ms => ms + pause.ms)
    expect lasted[0] >= pause.ms  // A run that was just killed may have written this state.
  })
}

// A list that doesn't conflict with the table.
fn random_list(edit rng: random.Rng, slots: Slots) -> Text {
  var list = ""
  for number in 1..=6 {
    verb = if door.find(slots, Tag { number: u64(number) }) is none { "add" } else { "change" }
    match rng.below(3) {
      0 => list.add("remove {number}\n")
      1 => list.add("{verb} {number} 09:00-12:00\n")
      else => {}
    }
  }

  list
}

test "just the stranded records are named, in order, and before any is touched" (seed: Int)
    with scenarios {
  var rng = random.new(seed)
  slots = random_table(edit rng)
  list = random_list(edit rng, slots)
  named = stranded_lines(slots)
  with_table(slots, () => {
    write_file("c", list)
    write_file("conflict", list + "change 7 09:00-12:00\n")
    expect run_command("update t conflict{each("", " --dry-run")}")
      == refusal("can't change 00000007: it isn't in the table")
    expect run_command("tidy t --dry-run").stderr == named
    dry = run_command("update t c --dry-run")
    expect dry.stderr.starts_with(named)
    expect dry.stderr.count("stranded") == named.count("stranded")

    // A kill could come at any of these moments.
    command = start_command("update t c --pause 2ms")
    while command.exit_code() is none {
      expect slots_on_disk() == slots or command.stderr().starts_with(named)
      wait(1ms)
    }

    expect command.stderr() == dry.stderr and command.exit_code() == dry.exit_code
    expect stranded_lines(slots_on_disk()).is_empty()
  })
}

test "reconcile makes the door match the register, and a dry run only says so" with scenarios {
  with_table(laundry, () => {
    write_file("r", march)
    stdout = """
      change 00000001 10:00-18:00  # was 06:00-22:00
      add 00000005 10:00-18:00
      remove 00000012  # was 10:00-18:00
      1 added, 1 changed, 1 removed, 0 hidden copies cleaned up
      longest scan: 4 slots, was 4
      11 writes in 11 rounds

      """
    expect run_command("reconcile t r {each("--dry-run", "-n")}") == CommandResult { stdout }
    expect slots_on_disk() == laundry
    expect run_command("reconcile t r --max-removals 1") == CommandResult { stdout }

    shown = run_command("show t").stdout
    expect shown == "00000001 10:00-18:00\n00000005 10:00-18:00\n0a1b2c3d 06:00-22:00\n"
    nothing_to_do = """
      0 added, 0 changed, 0 removed, 0 hidden copies cleaned up
      longest scan: 4 slots, was 4
      0 writes in 0 rounds

      """
    expect run_command("reconcile t - --max-removals 0", input: shown + "end\n")
      == CommandResult { stdout: nothing_to_do }
  })
}

test "a register that's cut off or has a bad line changes nothing" with scenarios {
  with_table(laundry, () => {
    command = "reconcile t -{each("", " -n")}"
    no_end = "the register may be cut off, since it needs `end` as its last line"
    bad_line = "line 2: expected two different times, such as 07:00-22:00"
    expect run_command(command, input: "0a1b2c3d 06:00-22:00\n5 10:00-18:00\n") == refusal(no_end)
    expect run_command(command) == refusal(no_end)
    expect run_command(command, input: "5 10:00-18:00\n{each("1 06:0", "end")}") == refusal(
      "line 2: the register may be cut off, since it needs `end` and a final line ending"
    )
    expect run_command(command, input: "\n5 10-18\nend\n") == refusal(bad_line)
    expect run_command(command, input: "\n5 10-18\n") == refusal("{bad_line}\ndoortable: {no_end}")
    expect run_command("reconcile t missing") == refusal(`"missing": no such file or folder`)
    expect slots_on_disk() == laundry
  })
}

const twelve_tags = table_of(32, List.filled_by(12, index => active(u64(0x20 + index), 6, 22)))

test "more than ten removals are refused, unless --max-removals allows them" with scenarios {
  with_table(twelve_tags, () => {
    write_file("r", "25 06:00-22:00\nend\n")
    expect run_command("reconcile t r{each("", " -n", " --max-removals 10")}")
      == refusal("this would remove 11 of the door's tags, and --max-removals is 10")
    expect run_command("reconcile t - -n", input: "25 06:00-22:00\n26 06:00-22:00\nend\n").exit_code
      == 0
    expect slots_on_disk() == twelve_tags

    lines = "012346789ab".char_list().map(digit => "remove 0000002{digit}  # was 06:00-22:00\n")
    summary = """
      0 added, 0 changed, 11 removed, 0 hidden copies cleaned up
      longest scan: 2 slots, was 4
      25 writes in 5 rounds

      """
    expect run_command("reconcile t r --max-removals 11 --pause 0s")
      == CommandResult { stdout: lines.join("") + summary }
  })
}

test "--max-removals is any number from 0 up, and only reconcile has it" with scenarios {
  with_table(laundry, () => {
    expect run_command(
      "reconcile t - --max-removals={each("-1", "1.5", "all", "")}",
      input: "end\n",
    ) == refusal("--max-removals has to be an integer from 0 up (see --help)")
    expect run_command("update t - --max-removals 3").exit_code == 2
    expect run_command("reconcile t - --max-removals {"9".repeat(40)}", input: "end\n").exit_code
      == 0
    expect run_command("show t") == CommandResult {}
  })
}

test "a register's stranded tag is added again, and its last addition doesn't fit" with scenarios {
  slots: Slots = [door.blank, active(4, 6, 22), active(9, 6, 22), door.blank, active(1, 6, 22)]
  with_table(slots, () => {
    write_file("r", "6e 10:00-18:00\n9 10:00-18:00\n2 06:00-22:00\n1 06:00-22:00\nend\n")
    stdout = """
      add 00000009 10:00-18:00
      add 0000006e 10:00-18:00
      2 added, 0 changed, 0 removed, 2 hidden copies cleaned up
      longest scan: 3 slots, was 3
      8 writes in 4 rounds

      """
    stderr = """
      doortable: 00000004 06:00-22:00 was stranded
      doortable: 00000009 06:00-22:00 was stranded
      doortable: 00000002 won't fit

      """
    expect run_command("reconcile t r --max-removals 0")
      == CommandResult { exit_code: 1, stdout, stderr }
    expect run_command("show t").stdout
      == "00000001 06:00-22:00\n00000009 10:00-18:00\n0000006e 10:00-18:00\n"
  })
}

test "the lines are in order of number, even if that's not the order of their text" with scenarios {
  with_table(drawn(". . . . ."), () => {
    input = "ffffffffffffffff 07:00-22:00\n100000000 22:00-06:00\nf0000000 00:00-24:00\nend\n"
    expect run_command("reconcile t -", input).stdout.lines()[..3] == [
      "add f0000000 00:00-24:00",
      "add 100000000 22:00-06:00",
      "add ffffffffffffffff 07:00-22:00",
    ]
  })
}

test "what show prints is a register, whatever hours the table has" (tag: Tag, hours: Hours)
    with scenarios {
  slots = table_of(4, [Slot { flag: :active, record: Record { tag, hours } }])
  with_table(slots, () => {
    result = run_command("reconcile t -", input: run_command("show t").stdout + "end\n")
    expect result.exit_code == 0 and result.stdout.starts_with("0 added, 0 changed, 0 removed")
    expect slots_on_disk() == slots
  })
}

test "a register can keep hours that a list couldn't give, but never gives them" with scenarios {
  slots = table_of(8, [active(1, 0, 0), active(2, 6, 22)])
  with_table(slots, () => {
    line = each("1 07:00-07:00", "2 00:00-00:00", "3 00:00-00:00", "2 06:00-25:00")
    expect run_command("reconcile t - --max-removals 0", input: "\n{line}\nend\n")
      == refusal("line 2: expected two different times, such as 07:00-22:00")
    expect slots_on_disk() == slots
    expect run_command("reconcile t -", input: "1 00:00-00:00\nend\n").exit_code == 0
    expect run_command("show t").stdout == "00000001 00:00-00:00\n"
  })
}

test "a table of one or two slots is read, and its tags can be removed" with scenarios {
  with_table(table_of(each(1, 2), [active(1, 6, 22)]), () => {
    expect run_command("show t") == CommandResult { stdout: "00000001 06:00-22:00\n" }
    result = run_command("reconcile t -", input: "2 06:00-22:00\nend\n")
    expect result.exit_code == 1 and result.stderr == "doortable: 00000002 won't fit\n"
    expect run_command("show t") == CommandResult {}
  })
}

test "a replacement hands over the lost tag's hours, and is passed over the next time"
    with scenarios {
  with_table(laundry, () => {
    write_file("c", "replace 0012 4  # flat 3 lost theirs\n")
    summary = """
      1 added, 0 changed, 1 removed, 0 hidden copies cleaned up
      longest scan: 3 slots, was 4
      4 writes in 4 rounds

      """
    writes = """
      round 1
        slot 5: write 00000004 10:00-18:00
      round 2
        slot 5: mark active
      round 3
        slot 2: mark removed
      round 4
        slot 2: mark empty

      """
    expect run_command("update t c --dry-run") == CommandResult { stdout: writes + summary }
    expect slots_on_disk() == laundry
    expect run_command("update t c") == CommandResult { stdout: summary }

    again = run_command("update t c")
    expect again.exit_code == 0
    expect again.stderr == already_worked(4) + "doortable: 00000012 wasn't in the table\n"
    expect again.stdout.ends_with("\n0 writes in 0 rounds\n")
    expect run_command("show t").stdout
      == "00000001 06:00-22:00\n00000004 10:00-18:00\n0a1b2c3d 06:00-22:00\n"
  })
}

test "a replacement that can't be made refuses the whole list" with scenarios {
  slots = table_of(8, [active(0x0a1b_2c3d, 6, 22), active(1, 6, 22), active(4, 10, 18)])
  with_table(slots, () => {
    command = "update t -{each("", " --dry-run")}"
    expect run_command(command, input: "remove 1\nreplace 4D 5\n")
      == refusal("can't replace 0000004d: neither it nor the new tag is in the table")
    expect run_command(command, input: "replace 1 4\n")
      == refusal("can't add 00000004: it's there already, with other hours")
    expect run_command(command, input: "replace 1 5\nadd 05 06:00-22:00\n")
      == refusal("line 2: an earlier line has the same tag")
    expect run_command(command, input: "replace 1 01\n")
      == refusal("line 1: a tag can't be replaced with the same tag")
    expect run_command(command, input: "replace 1\n") == refusal(
      "line 1: expected `add TAG HOURS`, `change TAG HOURS`, `remove TAG` or `replace OLD NEW`"
    )
    expect run_command("reconcile t -", input: "replace 1 5\nend\n")
      == refusal("line 1: expected `TAG HOURS` or `end`")
    expect slots_on_disk() == slots
  })
}

test "a replacement works in a full table, ahead of an earlier addition" with scenarios {
  with_table(table_of(5, [active(4, 6, 22), active(8, 6, 22), active(6, 10, 18)]), () => {
    stdout = """
      1 added, 0 changed, 1 removed, 0 hidden copies cleaned up
      longest scan: 4 slots, was 3
      4 writes in 4 rounds

      """
    expect run_command("update t - --pause 0s", input: "add 2 06:00-22:00\nreplace 6 1\n")
      == CommandResult { exit_code: 1, stdout, stderr: "doortable: 00000002 won't fit\n" }
    expect run_command("show t").stdout
      == "00000001 10:00-18:00\n00000004 06:00-22:00\n00000008 06:00-22:00\n"
  })
}

test "an overfilled table keeps the lost tag, and says that it still works" with scenarios {
  slots = table_of(each(2, 3), [active(1, 6, 22), active(2, 6, 22)])
  with_table(slots, () => {
    result = run_command("update t -{each("", " --dry-run")}", input: "replace 1 3\n")
    expect result.exit_code == 1 and result.stdout.starts_with("0 added, 0 changed, 0 removed")
    expect result.stderr
      == "doortable: 00000003 won't fit\ndoortable: 00000001 still works, since it wasn't replaced\n"
    expect slots_on_disk() == slots
  })
}

test "a replacement gets just the hours that were stored, even if a list couldn't give them" (
  hours: Hours,
) with scenarios {
  with_table(
    table_of(3, [Slot { flag: :active, record: Record { tag: Tag { number: 1 }, hours } }]),
    () => {
      expect run_command("update t -", input: "replace 1 2\n").exit_code == 0
      expect door.records(slots_on_disk()) == [Record { tag: Tag { number: 2 }, hours }]
    },
  )
}

test "a mistyped replacement is made, with a warning that its new tag already worked"
    with scenarios {
  with_table(table_of(16, [active(1, 6, 22), active(2, 6, 22), active(3, 10, 18)]), () => {
    scan = "longest scan: 2 slots, was 2\n"
    expect run_command("update t -", input: "replace 9 1\n") == CommandResult {
      stdout: "0 added, 0 changed, 0 removed, 0 hidden copies cleaned up\n{scan}0 writes in 0 rounds\n",
      stderr: already_worked(1) + "doortable: 00000009 wasn't in the table\n",
    }

    writes = "round 1\n  slot 9: mark removed\nround 2\n  slot 9: mark empty\n"
    summary =
      "0 added, 0 changed, 1 removed, 0 hidden copies cleaned up\n{scan}2 writes in 2 rounds\n"
    stderr = already_worked(2)
    expect run_command("update t - --dry-run", input: "replace 1 2\n")
      == CommandResult { stdout: writes + summary, stderr }
    expect run_command("update t -", input: "replace 1 2\n")
      == CommandResult { stdout: summary, stderr }
    expect run_command("show t").stdout == "00000002 06:00-22:00\n00000003 10:00-18:00\n"
  })
}

test "a register from a file adds a tag, and one from standard input removes another"
    with scenarios {
  with_table(table_of(16, [active(2, 6, 22), active(3, 10, 18)]), () => {
    rest = "0 hidden copies cleaned up\nlongest scan: 2 slots, was 2\n2 writes in 2 rounds\n"
    write_file("r", "2 06:00-22:00\n3 10:00-18:00\n4 10:00-18:00\nend\n")
    expect run_command("reconcile t r")
      == CommandResult { stdout: "add 00000004 10:00-18:00\n1 added, 0 changed, 0 removed, {rest}" }

    expect run_command("reconcile t -", input: "2 06:00-22:00\n4 10:00-18:00\nend\n")
      == CommandResult {
        stdout: "remove 00000003  # was 10:00-18:00\n0 added, 0 changed, 1 removed, {rest}",
      }

    expect run_command("show t").stdout == "00000002 06:00-22:00\n00000004 10:00-18:00\n"
  })
}
