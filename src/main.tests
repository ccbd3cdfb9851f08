// These tests run the real main on a simulated machine.
import file_details
import random
import server/scenarios {
  CommandResult, HostProcess, check_all_or_nothing, check_concurrent, read_file_bytes, remove_file,
  run_command, set_disk_fault, start_command, wait, write_file,
}
import ./door { Hours, Record, Slot, Slots }
import ./samples { drawn, tag }
import ./scenes/listing { already_worked, shown_listing, stranded_lines }
import ./scenes/machine {
  active, laundry, march, random_table, refusal, result_of, slots_on_disk, table_of, with_table,
  with_three_tags,
}
import ./scenes/reconcile_model { write_random_register }
import ./scenes/replace_model { write_random_lines }

test "create makes an empty table, and never replaces a file" with scenarios {
  with_table(drawn("a0=7 . ."), () => {
    expect run_command("create new --slots 4") == CommandResult {}
    expect read_file_bytes("new") == layout.encode(drawn(". . . ."))
    expect run_command("create t --slots 4") == refusal(`"t": it already exists`)
    expect read_file_bytes("t") == layout.encode(drawn("a0=7 . ."))
    expect run_command("create small --slots 2").exit_code == 2
  })
}

test "create refuses more slots than a table can have, and gives the limit" with scenarios {
  with_table(drawn(". . ."), () => {
    expect run_command("create new --slots {each("4194305", "4294967295", "9".repeat(40))}")
      == refusal("--slots has to be an integer from 3 to 4194304 (see --help)")
    expect read_file_bytes("new") is none
  })
}

test "show and find answer as the door does" with scenarios {
  with_table(drawn("a0=7 a0=6 a1=8 . b0=9"), () => {
    [first, second, hidden] =
      ["a0", "a1", "b0"].map(name => tag_text(tag(name, 5))) else panic("there are three")
    lines = ["{first} 07:00-22:00\n", "{second} 08:00-22:00\n"]
    expect run_command("show t") == CommandResult { stdout: lines.sorted().join("") }
    expect run_command("find t {first}") == CommandResult { stdout: "07:00-22:00\n" }
    expect run_command("find t {hidden}")
      == CommandResult { exit_code: 1, stderr: "doortable: {hidden} isn't in the table\n" }
    expect run_command("find t key") == refusal(`"key" isn't a tag's hexadecimal number`)
  })
}

test "a file that's missing or isn't a table is refused" with scenarios {
  with_table(drawn(". . ."), () => {
    write_file("notes", "the dryer is broken again\n")
    expect run_command("show notes") == refusal("can't use that file: it isn't a door's table")
    expect run_command("show x") == refusal(`"x": no such file or folder`)
  })
}

test "update makes the changes that fit, and reports the rest" with scenarios {
  with_three_tags(() => {
    write_file("c", "add 4 09:00-12:00\nadd 5 09:00-12:00\nchange 1 08:00-20:00\nremove 2\n")
    first = run_command("update t c")
    expect first.exit_code == 1 and first.stderr == "doortable: 00000005 won't fit\n"
    expect first.stdout.starts_with("1 added, 1 changed, 1 removed, 0 hidden copies cleaned up\n")
    expect run_command("show t").stdout
      == "00000001 08:00-20:00\n00000003 07:00-22:00\n00000004 09:00-12:00\n"

    second = run_command("update t c")
    expect second.exit_code == 1 and second.stdout.ends_with("0 writes in 0 rounds\n")
    expect second.stderr
      == "doortable: 00000002 wasn't in the table\ndoortable: 00000005 won't fit\n"
  })
}

test "a mistake anywhere in the changes stops all of them" with scenarios {
  with_three_tags(() => {
    before = read_file_bytes("t")
    expect run_command("update t -", input: "remove 1\nadd 4 7-22\n")
      == refusal("line 2: expected two different times, such as 07:00-22:00")
    expect run_command("update t -", input: "remove 1\nadd 2 09:00-12:00\n")
      == refusal("can't add 00000002: it's there already, with other hours")
    expect run_command("update t -", input: "remove 1\nchange 4 09:00-12:00\n")
      == refusal("can't change 00000004: it isn't in the table")
    expect run_command("update three three")
      == refusal("can't use that file: it isn't a door's table")
    expect run_command("update missing three") == refusal(`"missing": no such file or folder`)
    expect read_file_bytes("t") == before and read_file_bytes("missing") is none
  })
}

test "a list that's cut off inside `remove 12` doesn't remove tag 1" with scenarios {
  var slots: Slots = List.filled(8, door.blank)
  slots[1] = active(0x1, 6, 22)
  slots[2] = active(0x12, 10, 18)
  with_table(slots, () => {
    cut_off = refusal("line 2: the list may be cut off, since its last line needs a line ending")
    write_file("c", "# lost\nremove 1")
    expect run_command("update t c") == cut_off
    expect run_command("update t - --dry-run", input: "remove 12\n# and ano") == cut_off
    expect run_command("show t")
      == CommandResult { stdout: "00000001 06:00-22:00\n00000012 10:00-18:00\n" }
  })
}

test "a stranded tag is named when it's dropped" with scenarios {
  var slots: Slots = List.filled(8, door.blank)
  slots[1] = active(0x1, 10, 18)
  slots[4] = active(0x0a1b_2c3d, 6, 22)
  with_table(slots, () => {
    stderr = "doortable: 0a1b2c3d 06:00-22:00 was stranded\n"
    writes = "round 1\n  slot 4: mark removed\nround 2\n  slot 4: mark empty\n"
    summary = """
      0 added, 0 changed, 0 removed, 1 hidden copy cleaned up
      longest scan: 2 slots, was 2
      2 writes in 2 rounds

      """
    expect run_command("tidy t --dry-run") == CommandResult { stdout: writes + summary, stderr }
    expect run_command("update t -") == CommandResult { stdout: summary, stderr }
    expect run_command("show t") == CommandResult { stdout: "00000001 10:00-18:00\n" }
  })
}

test "a dry run lists the writes that tidy then makes" with scenarios {
  with_table(drawn("x a0=7 a0=6 ."), () => {
    summary = """
      0 added, 0 changed, 0 removed, 1 hidden copy cleaned up
      longest scan: 2 slots, was 4
      6 writes in 5 rounds

      """
    writes = """
      round 1
        slot 2: mark removed
      round 2
        slot 0: write {tag_text(tag("a0", 4))} 07:00-22:00
      round 3
        slot 0: mark active
      round 4
        slot 1: mark removed
      round 5
        slot 1: mark empty
        slot 2: mark empty

      """
    expect run_command("tidy t --dry-run") == CommandResult { stdout: writes + summary }
    expect read_file_bytes("t") == layout.encode(drawn("x a0=7 a0=6 ."))
    expect run_command("tidy t") == CommandResult { stdout: summary }
  })
}

test "a dry run of an update plans its changes, and makes none" with scenarios {
  with_three_tags(() => {
    before = read_file_bytes("t")
    write_file(
      "c",
      "remove 2\nremove 9\nadd 4 09:00-12:00\nadd 5 09:00-12:00\nchange 1 08:00-20:00\n",
    )
    dry = run_command("update t c {each("--dry-run", "-n")}")
    expect read_file_bytes("t") == before
    expect dry.stdout.contains("write 00000004 09:00-12:00\n")
    expect dry.stdout.contains("write 00000001 08:00-20:00\n")

    real = run_command("update t c")
    expect real.stdout.starts_with("1 added, 1 changed, 1 removed")
    expect dry.stdout.ends_with(real.stdout)
    expect dry.exit_code == 1 and dry.stderr == real.stderr
  })
}

// Runs a command on the table "t", and returns how many milliseconds each state of it lasted. The
// first state is the one that it starts in, and the last ends when the command does.
fn time_states(arguments: Str) -> List<Int> {
  var lasted: List<Int> = [0], state = read_file_bytes("t")
  command = start_command(arguments)
  while command.exit_code() is none {
    if read_file_bytes("t") != state {
      state = read_file_bytes("t")
      lasted.push(0)
    }

    wait(1ms)
    lasted[lasted.size - 1] += 1
  }

  expect command.exit_code() == 0
  lasted
}

table Pause | option: Str    | ms: Int {
  usual     | ""             | 50
  shorter   | "--pause 20ms" | 20
  longer    | "--pause 1.2s" | 1200
}

test "the table rests for the whole pause before and after each round" with scenarios {
  with_table(drawn("x a0=7 . ."), () => {
    command = each("tidy t", "update t none", "reconcile t same")
    write_file("none", "")
    write_file("same", run_command("show t").stdout + "end\n")
    disk_time = time_states("{command} --pause 0s")

    pause = each(Pause.all)
    write_file("t", layout.encode(drawn("x a0=7 . .")))
    lasted = time_states("{command} {pause.option}")
    expect lasted.size == 5 and lasted[1..] == disk_time[1..].map(ms => ms + pause.ms)
    expect lasted[0] >= pause.ms  // A run that was just killed may have written this state.
  })
}

test "a failing disk gives exit code 3" with scenarios {
  with_three_tags(() => {
    set_disk_fault(:error)
    result = run_command("update t -", input: "remove 1\n")
    expect result.exit_code == 3 and result.stderr.ends_with("run this again to finish\n")
  })
}

table OneChange | line: Str {
  change        | "change 1 08:00-20:00"
  remove        | "remove 1"
}

test "whatever fails, a tag has its old hours or its new ones" with scenarios {
  with_three_tags(() => {
    write_file("c", "{each(OneChange.all).line}\n")
    check_all_or_nothing("update t c", reads: ["show t"], ignored_files: ["t"])
  })
}

// Commands that may run at the same time. Both additions want the one free place.
table Concurrent | arguments: Str {
  swap_for_4     | "update t four"
  swap_for_5     | "update t five"
  replace_with_6 | "update t six"
  reconcile      | "reconcile t register"
  tidy           | "tidy t"
  show           | "show t"
}

test "two commands at once act as if one ran after the other" (
  first: Concurrent,
  second: Concurrent,
) with scenarios {
  with_three_tags(() => {
    write_file("four", "remove 1\nadd 4 09:00-12:00\nchange 2 08:00-20:00\n")
    write_file("five", "remove 1\nadd 5 09:00-12:00\nchange 2 06:00-20:00\n")
    write_file("six", "replace 2 6\n")
    write_file("register", "2 07:00-22:00\n3 09:00-12:00\n6 09:00-12:00\nend\n")
    check_concurrent(first.arguments, second.arguments)
  })
}

test "show and a dry run wait for an update that's under way" with scenarios {
  with_three_tags(() => {
    write_file("c", "remove 1\nremove 2\nchange 3 08:00-20:00\n")
    _ = start_command("update t c")
    wait(each(20ms, 120ms))
    if each(true, false) {
      expect run_command("show t") == CommandResult { stdout: "00000003 08:00-20:00\n" }
    } else {
      expect run_command("update t c --dry-run").stdout.ends_with("\n0 writes in 0 rounds\n")
    }
  })
}

// A list that doesn't conflict with the table.
fn random_list(edit rng: random.Rng, slots: Slots) -> Text {
  var list = ""
  for number in 1..=6 {
    verb = if door.find(slots, Tag { number: u64(number) }) is none { "add" } else { "change" }
    match rng.below(3) {
      0 => list.add("remove {number}\n")
      1 => list.add("{verb} {number} 09:00-12:00\n")
      else => {}
    }
  }

  list
}

test "just the stranded records are named, in order, and before any is touched" (seed: Int)
    with scenarios {
  var rng = random.new(seed)
  slots = random_table(edit rng)
  list = random_list(edit rng, slots)
  named = stranded_lines(slots)
  with_table(slots, () => {
    write_file("c", list)
    write_file("conflict", list + "change 7 09:00-12:00\n")
    expect run_command("update t conflict{each("", " --dry-run")}")
      == refusal("can't change 00000007: it isn't in the table")
    expect run_command("tidy t --dry-run").stderr == named
    dry = run_command("update t c --dry-run")
    expect dry.stderr.starts_with(named)
    expect dry.stderr.count("stranded") == named.count("stranded")

    // A kill could come at any of these moments.
    command = start_command("update t c --pause 2ms")
    while command.exit_code() is none {
      expect slots_on_disk() == slots or command.stderr().starts_with(named)
      wait(1ms)
    }

    expect command.stderr() == dry.stderr and command.exit_code() == dry.exit_code
    expect stranded_lines(slots_on_disk()).is_empty()
  })
}

test "reconcile makes the door match the register, and a dry run only says so" with scenarios {
  with_table(laundry, () => {
    write_file("r", march)
    stdout = """
      change 00000001 10:00-18:00  # was 06:00-22:00
      add 00000005 10:00-18:00
      remove 00000012  # was 10:00-18:00
      1 added, 1 changed, 1 removed, 0 hidden copies cleaned up
      longest scan: 4 slots, was 4
      11 writes in 11 rounds

      """
    expect run_command("reconcile t r {each("--dry-run", "-n")}") == CommandResult { stdout }
    expect slots_on_disk() == laundry
    expect run_command("reconcile t r --max-removals 1") == CommandResult { stdout }

    shown = run_command("show t").stdout
    expect shown == "00000001 10:00-18:00\n00000005 10:00-18:00\n0a1b2c3d 06:00-22:00\n"
    nothing_to_do = """
      0 added, 0 changed, 0 removed, 0 hidden copies cleaned up
      longest scan: 4 slots, was 4
      0 writes in 0 rounds

      """
    expect run_command("reconcile t - --max-removals 0", input: shown + "end\n")
      == CommandResult { stdout: nothing_to_do }
  })
}

test "a register that's cut off or has a bad line changes nothing" with scenarios {
  with_table(laundry, () => {
    command = "reconcile t -{each("", " -n")}"
    no_end = "the register may be cut off, since it needs `end` as its last line"
    bad_line = "line 2: expected two different times, such as 07:00-22:00"
    expect run_command(command, input: "0a1b2c3d 06:00-22:00\n5 10:00-18:00\n") == refusal(no_end)
    expect run_command(command) == refusal(no_end)
    expect run_command(command, input: "5 10:00-18:00\n{each("1 06:0", "end")}") == refusal(
      "line 2: the register may be cut off, since it needs `end` and a final line ending"
    )
    expect run_command(command, input: "\n5 10-18\nend\n") == refusal(bad_line)
    expect run_command(command, input: "\n5 10-18\n") == refusal("{bad_line}\ndoortable: {no_end}")
    expect run_command("reconcile t missing") == refusal(`"missing": no such file or folder`)
    expect slots_on_disk() == laundry
  })
}

const twelve_tags = table_of(32, List.filled_by(12, index => active(u64(0x20 + index), 6, 22)))

test "more than ten removals are refused, unless --max-removals allows them" with scenarios {
  with_table(twelve_tags, () => {
    write_file("r", "25 06:00-22:00\nend\n")
    expect run_command("reconcile t r{each("", " -n", " --max-removals 10")}")
      == refusal("this would remove 11 of the door's tags, and --max-removals is 10")
    expect run_command("reconcile t - -n", input: "25 06:00-22:00\n26 06:00-22:00\nend\n").exit_code
      == 0
    expect slots_on_disk() == twelve_tags

    lines = "012346789ab".char_list().map(digit => "remove 0000002{digit}  # was 06:00-22:00\n")
    summary = """
      0 added, 0 changed, 11 removed, 0 hidden copies cleaned up
      longest scan: 2 slots, was 4
      25 writes in 5 rounds

      """
    expect run_command("reconcile t r --max-removals 11 --pause 0s")
      == CommandResult { stdout: lines.join("") + summary }
  })
}

test "--max-removals is any number from 0 up, and only reconcile has it" with scenarios {
  with_table(laundry, () => {
    expect run_command(
      "reconcile t - --max-removals={each("-1", "1.5", "all", "")}",
      input: "end\n",
    ) == refusal("--max-removals has to be an integer from 0 up (see --help)")
    expect run_command("update t - --max-removals 3").exit_code == 2
    expect run_command("reconcile t - --max-removals {"9".repeat(40)}", input: "end\n").exit_code
      == 0
    expect run_command("show t") == CommandResult {}
  })
}

test "a register's stranded tag is added again, and its last addition doesn't fit" with scenarios {
  slots: Slots = [door.blank, active(4, 6, 22), active(9, 6, 22), door.blank, active(1, 6, 22)]
  with_table(slots, () => {
    write_file("r", "6e 10:00-18:00\n9 10:00-18:00\n2 06:00-22:00\n1 06:00-22:00\nend\n")
    stdout = """
      add 00000009 10:00-18:00
      add 0000006e 10:00-18:00
      2 added, 0 changed, 0 removed, 2 hidden copies cleaned up
      longest scan: 3 slots, was 3
      8 writes in 4 rounds

      """
    stderr = """
      doortable: 00000004 06:00-22:00 was stranded
      doortable: 00000009 06:00-22:00 was stranded
      doortable: 00000002 won't fit

      """
    expect run_command("reconcile t r --max-removals 0")
      == CommandResult { exit_code: 1, stdout, stderr }
    expect run_command("show t").stdout
      == "00000001 06:00-22:00\n00000009 10:00-18:00\n0000006e 10:00-18:00\n"
  })
}

test "the lines are in order of number, even if that's not the order of their text" with scenarios {
  with_table(drawn(". . . . ."), () => {
    input = "ffffffffffffffff 07:00-22:00\n100000000 22:00-06:00\nf0000000 00:00-24:00\nend\n"
    expect run_command("reconcile t -", input).stdout.lines()[..3] == [
      "add f0000000 00:00-24:00",
      "add 100000000 22:00-06:00",
      "add ffffffffffffffff 07:00-22:00",
    ]
  })
}

test "what show prints is a register, whatever hours the table has" (tag: Tag, hours: Hours)
    with scenarios {
  slots = table_of(4, [Slot { flag: :active, record: Record { tag, hours } }])
  with_table(slots, () => {
    result = run_command("reconcile t -", input: run_command("show t").stdout + "end\n")
    expect result.exit_code == 0 and result.stdout.starts_with("0 added, 0 changed, 0 removed")
    expect slots_on_disk() == slots
  })
}

test "a register can keep hours that a list couldn't give, but never gives them" with scenarios {
  slots = table_of(8, [active(1, 0, 0), active(2, 6, 22)])
  with_table(slots, () => {
    line = each("1 07:00-07:00", "2 00:00-00:00", "3 00:00-00:00", "2 06:00-25:00")
    expect run_command("reconcile t - --max-removals 0", input: "\n{line}\nend\n")
      == refusal("line 2: expected two different times, such as 07:00-22:00")
    expect slots_on_disk() == slots
    expect run_command("reconcile t -", input: "1 00:00-00:00\nend\n").exit_code == 0
    expect run_command("show t").stdout == "00000001 00:00-00:00\n"
  })
}

test "a reconcile compares with the table as an update that got in first leaves it" with scenarios {
  with_three_tags(() => {
    write_file("c", "remove 1\nadd 4 09:00-12:00\n")
    write_file("r", "1 07:00-22:00\n2 07:00-22:00\n3 07:00-22:00\nend\n")
    _ = start_command("update t c")
    wait(each(20ms, 120ms))
    if each(true, false) {
      expect run_command("reconcile t r --max-removals 0")
        == refusal("this would remove 1 of the door's tags, and --max-removals is 0")
    } else {
      expect run_command("reconcile t r{each("", " -n")}").stdout
        .starts_with("add 00000001 07:00-22:00\nremove 00000004  # was 09:00-12:00\n1 added")
    }
  })
}

test "a reconcile that's waiting for its register doesn't hold up show" with scenarios {
  with_three_tags(() => {
    command = start_command("reconcile t -")
    wait(1s)
    expect run_command("show t").exit_code == 0 and command.exit_code() is none
  })
}

test "a table of one or two slots is read, and its tags can be removed" with scenarios {
  with_table(table_of(each(1, 2), [active(1, 6, 22)]), () => {
    expect run_command("show t") == CommandResult { stdout: "00000001 06:00-22:00\n" }
    result = run_command("reconcile t -", input: "2 06:00-22:00\nend\n")
    expect result.exit_code == 1 and result.stderr == "doortable: 00000002 won't fit\n"
    expect run_command("show t") == CommandResult {}
  })
}

test "a replacement hands over the lost tag's hours, and is passed over the next time"
    with scenarios {
  with_table(laundry, () => {
    write_file("c", "replace 0012 4  # flat 3 lost theirs\n")
    summary = """
      1 added, 0 changed, 1 removed, 0 hidden copies cleaned up
      longest scan: 3 slots, was 4
      4 writes in 4 rounds

      """
    writes = """
      round 1
        slot 5: write 00000004 10:00-18:00
      round 2
        slot 5: mark active
      round 3
        slot 2: mark removed
      round 4
        slot 2: mark empty

      """
    expect run_command("update t c --dry-run") == CommandResult { stdout: writes + summary }
    expect slots_on_disk() == laundry
    expect run_command("update t c") == CommandResult { stdout: summary }

    again = run_command("update t c")
    expect again.exit_code == 0
    expect again.stderr == already_worked(4) + "doortable: 00000012 wasn't in the table\n"
    expect again.stdout.ends_with("\n0 writes in 0 rounds\n")
    expect run_command("show t").stdout
      == "00000001 06:00-22:00\n00000004 10:00-18:00\n0a1b2c3d 06:00-22:00\n"
  })
}

test "a replacement that can't be made refuses the whole list" with scenarios {
  slots = table_of(8, [active(0x0a1b_2c3d, 6, 22), active(1, 6, 22), active(4, 10, 18)])
  with_table(slots, () => {
    command = "update t -{each("", " --dry-run")}"
    expect run_command(command, input: "remove 1\nreplace 4D 5\n")
      == refusal("can't replace 0000004d: neither it nor the new tag is in the table")
    expect run_command(command, input: "replace 1 4\n")
      == refusal("can't add 00000004: it's there already, with other hours")
    expect run_command(command, input: "replace 1 5\nadd 05 06:00-22:00\n")
      == refusal("line 2: an earlier line has the same tag")
    expect run_command(command, input: "replace 1 01\n")
      == refusal("line 1: a tag can't be replaced with the same tag")
    expect run_command(command, input: "replace 1\n") == refusal(
      "line 1: expected `add TAG HOURS`, `change TAG HOURS`, `remove TAG` or `replace OLD NEW`"
    )
    expect run_command("reconcile t -", input: "replace 1 5\nend\n")
      == refusal("line 1: expected `TAG HOURS` or `end`")
    expect slots_on_disk() == slots
  })
}

test "a replacement works in a full table, ahead of an earlier addition" with scenarios {
  with_table(table_of(5, [active(4, 6, 22), active(8, 6, 22), active(6, 10, 18)]), () => {
    stdout = """
      1 added, 0 changed, 1 removed, 0 hidden copies cleaned up
      longest scan: 4 slots, was 3
      4 writes in 4 rounds

      """
    expect run_command("update t - --pause 0s", input: "add 2 06:00-22:00\nreplace 6 1\n")
      == CommandResult { exit_code: 1, stdout, stderr: "doortable: 00000002 won't fit\n" }
    expect run_command("show t").stdout
      == "00000001 10:00-18:00\n00000004 06:00-22:00\n00000008 06:00-22:00\n"
  })
}

test "an overfilled table keeps the lost tag, and says that it still works" with scenarios {
  slots = table_of(each(2, 3), [active(1, 6, 22), active(2, 6, 22)])
  with_table(slots, () => {
    result = run_command("update t -{each("", " --dry-run")}", input: "replace 1 3\n")
    expect result.exit_code == 1 and result.stdout.starts_with("0 added, 0 changed, 0 removed")
    expect result.stderr
      == "doortable: 00000003 won't fit\ndoortable: 00000001 still works, since it wasn't replaced\n"
    expect slots_on_disk() == slots
  })
}

test "a replacement gets just the hours that were stored, even if a list couldn't give them" (
  hours: Hours,
) with scenarios {
  with_table(
    table_of(3, [Slot { flag: :active, record: Record { tag: Tag { number: 1 }, hours } }]),
    () => {
      expect run_command("update t -", input: "replace 1 2\n").exit_code == 0
      expect door.records(slots_on_disk()) == [Record { tag: Tag { number: 2 }, hours }]
    },
  )
}

test "a replacement takes the hours that an update which got in first leaves" with scenarios {
  with_three_tags(() => {
    write_file("c", "change 1 08:00-20:00\n")
    _ = start_command("update t c")
    wait(each(20ms, 120ms))
    expect run_command("update t -", input: "replace 1 4\n").exit_code == 0
    expect run_command("find t 4").stdout == "08:00-20:00\n"
  })
}

const outdated = refusal("the register has changed since this run read it; run it again")

// Keeps other runs from the table "t", which has to be tidy, for about this long from now.
fn hold_table(time: Duration) {
  _ = start_command("tidy t --pause {time}")
  wait(10ms)
}

test "an older reconcile doesn't let a lost tag back in" with scenarios {
  with_three_tags(() => {
    staying = "2 07:00-22:00\n3 07:00-22:00\nend\n"
    write_file("r", "1 07:00-22:00\n" + staying)
    hold_table(3s)
    older = start_command("reconcile t r")
    wait(each(100ms, 1s, 2.5s))
    write_file("r", staying)

    expect run_command("reconcile t r").exit_code == 0
    result = result_of(older)
    expect run_command("find t 1").exit_code == 1
    expect result == outdated
  })
}

// The ways for another program to change what the name "r" holds.
type Saving = in_place | by_rename | by_link | removed | unreadable | as_folder

// Returns what can be read by that name afterward.
fn save_register(saving: Saving, bytes: [u8]) -> List<u8>? {
  if saving is not :in_place | :by_rename { io.remove("r") }
  match saving {
    :in_place => {
      file = io.open_to_write("r")
      file.resize(0)
      file.add(bytes)
    }
    :by_rename | :unreadable => io.save("r", bytes)
    :by_link => {
      io.save("elsewhere", bytes)
      file_details.make_symlink("elsewhere", "r")
    }
    :removed => {}
    :as_folder => io.make_folders("r")
  }

  if saving is :unreadable { file_details.chmod("r", 0) }
  io.read("r") catch _ { none }
}

// Leaves the bytes alone, or changes, drops or adds one.
fn random_edit(edit rng: random.Rng, take bytes: List<u8>) -> List<u8> {
  at = rng.below(bytes.size)
  match rng.below(4) {
    0 => bytes[at] ^= 1
    1 => _ = bytes.remove(at)
    2 => bytes.push('\n')
    else => {}
  }

  bytes
}

test "a reconcile that waited goes on just if its register's name holds the same bytes" (
  seed: Int,
  saving: Saving,
  is_dry_run: Bool,
) with scenarios {
  var rng = random.new(seed)
  slots = random_table(edit rng)
  with_table(slots, () => {
    _ = write_random_register(edit rng, shown_listing())
    first = io.read("r")
    options = "--max-removals {rng.below(4)}{if is_dry_run { " -n" } else { "" }}"
    write_file("alone", layout.encode(slots))
    alone = run_command("reconcile alone r {options}")

    lock = io.lock("t")
    command = start_command("reconcile t r {options}")
    wait(100ms)
    held = save_register(saving, random_edit(edit rng, first))
    _ = take lock

    if held == first {
      expect result_of(command) == alone and read_file_bytes("t") == read_file_bytes("alone")
    } else {
      expect result_of(command) == outdated and slots_on_disk() == slots
    }
  })
}

const restart_and_run_again = "doortable: the table was deleted or replaced during this update; restart the door, then run this again"

test "an update whose table is replaced says to restart the door" with scenarios {
  with_three_tags(() => {
    write_file("c", "replace 1 9\n")
    command = start_command("update t c")
    wait(120ms)
    io.copy_file("t", "new")
    io.rename("new", "t")

    result = result_of(command)
    expect result.exit_code == 3 and result.stderr.lines().last() == restart_and_run_again
  })
}

// What can happen to the name "t" during a run.
type Mishap = deleted | replaced

// Unlike io's calls, these take no time for a run to go on in. They empty the file that's open.
fn Mishap.happen(self) {
  bytes = layout.encode(slots_on_disk())
  remove_file("t")
  if self is :replaced { write_file("t", bytes) }
}

test "whenever an update is cut short, it says to restart the door just if its file has no name"
    with scenarios {
  with_table(laundry, () => {
    write_file("c", "replace 12 4\n")
    write_file("r", "1 06:00-22:00\n4 10:00-18:00\n0a1b2c3d 06:00-22:00\nend\n")
    write_file("finished", layout.encode(laundry))
    (verb, file) = each(("update", "c"), ("reconcile", "r"))
    expect run_command("{verb} finished {file}").exit_code == 0

    (has_other_name, is_disk_failing) = each((false, false), (false, true), (true, true))
    if has_other_name { file_details.make_hard_link("t", "other") }
    doors_file = io.open("t")
    command = start_command("{verb} t {file} --pause 5ms")
    wait(Duration.from_ms(each(10..50)))
    has_every_write = doors_file.read_all() == read_file_bytes("finished")
    each(Mishap.all).happen()
    if is_disk_failing { set_disk_fault(:error, optional: true) }

    result = result_of(command)
    if has_every_write and result.exit_code == 0 { return }
    expect result.exit_code == 3
    if has_other_name {
      expect result.stderr.ends_with("; the table still works, so run this again to finish\n")
    } else {
      expect result.stderr.lines().last() == restart_and_run_again
    }
  })
}

test "a mistyped replacement is made, with a warning that its new tag already worked"
    with scenarios {
  with_table(table_of(16, [active(1, 6, 22), active(2, 6, 22), active(3, 10, 18)]), () => {
    scan = "longest scan: 2 slots, was 2\n"
    expect run_command("update t -", input: "replace 9 1\n") == CommandResult {
      stdout: "0 added, 0 changed, 0 removed, 0 hidden copies cleaned up\n{scan}0 writes in 0 rounds\n",
      stderr: already_worked(1) + "doortable: 00000009 wasn't in the table\n",
    }

    writes = "round 1\n  slot 9: mark removed\nround 2\n  slot 9: mark empty\n"
    summary =
      "0 added, 0 changed, 1 removed, 0 hidden copies cleaned up\n{scan}2 writes in 2 rounds\n"
    stderr = already_worked(2)
    expect run_command("update t - --dry-run", input: "replace 1 2\n")
      == CommandResult { stdout: writes + summary, stderr }
    expect run_command("update t -", input: "replace 1 2\n")
      == CommandResult { stdout: summary, stderr }
    expect run_command("show t").stdout == "00000002 06:00-22:00\n00000003 10:00-18:00\n"
  })
}

test "a register from a file adds a tag, and one from standard input removes another"
    with scenarios {
  with_table(table_of(16, [active(2, 6, 22), active(3, 10, 18)]), () => {
    rest = "0 hidden copies cleaned up\nlongest scan: 2 slots, was 2\n2 writes in 2 rounds\n"
    write_file("r", "2 06:00-22:00\n3 10:00-18:00\n4 10:00-18:00\nend\n")
    expect run_command("reconcile t r")
      == CommandResult { stdout: "add 00000004 10:00-18:00\n1 added, 0 changed, 0 removed, {rest}" }

    expect run_command("reconcile t -", input: "2 06:00-22:00\n4 10:00-18:00\nend\n")
      == CommandResult {
        stdout: "remove 00000003  # was 10:00-18:00\n0 added, 0 changed, 1 removed, {rest}",
      }

    expect run_command("show t").stdout == "00000002 06:00-22:00\n00000004 10:00-18:00\n"
  })
}

const waiting = "doortable: waiting for another run to finish with the table\n"

test "show waits behind a slow run, and doesn't advise ending it" with scenarios {
  with_table(laundry, () => {
    hold_table(15s)
    expect result_of(start_command("show t")) == CommandResult {
      stdout: "00000001 06:00-22:00\n00000012 10:00-18:00\n0a1b2c3d 06:00-22:00\n",
      stderr: waiting,
    }
  })
}

// Every kind of command, for a machine with the table "t" and a free name "new".
table Waiter    | arguments: Str {
  create        | "create new --slots 4"
  update        | "update t c"
  dry_update    | "update t c -n"
  reconcile     | "reconcile t r"
  dry_reconcile | "reconcile t r -n"
  tidy          | "tidy t"
  dry_tidy      | "tidy t -n"
  show          | "show t"
  find          | "find t 1"
}

test "any command says once that it's waiting, after five seconds, and then runs as usual"
    with scenarios {
  with_table(laundry, () => {
    write_file("c", "remove 1\nremove 9\n")
    write_file("r", march)
    arguments = each(Waiter.all).arguments
    alone = run_command(arguments)
    write_file("t", layout.encode(laundry))
    remove_file("new")

    time = each(4.8s, 5.2s, 2m)
    said = if time < 5s { "" } else { waiting }
    var command: HostProcess? = none

    // This keeps create waiting as another create would, and then gives up.
    io.save_with("new", _ => {
      _lock = io.lock("t")
      command = start_command(arguments)
      wait(time)
      expect command?.stderr() == said
      fail io.error("new", :canceled)
    }) catch io.Error { reason: :canceled, .. } {}

    expect command.map(result_of) == CommandResult { ..alone, stderr: said + alone.stderr }
  })
}

test "a table that loses its name while a run waits is still read, but never updated" (seed: Int)
    with scenarios {
  var rng = random.new(seed)
  slots = random_table(edit rng)
  waiter = each(Waiter.all.filter(waiter => waiter is not :create))
  with_table(slots, () => {
    before = shown_listing()
    _ = write_random_lines(edit rng, before)
    _ = write_random_register(edit rng, before)
    expected = if waiter is :show | :find {
      run_command(waiter.arguments)
    } else {
      refusal(
        "that table has been deleted or replaced; restart the door, then update the file that it opens"
      )
    }

    doors_file = io.open_to_write("t")
    doors_file.lock()
    command = start_command(waiter.arguments)
    wait(100ms)
    if each(true, false) { io.remove("t") } else { io.save("t", layout.encode(slots)) }
    named = read_file_bytes("t")
    doors_file.unlock()

    expect result_of(command) == expected
    expect doors_file.read_all() == layout.encode(slots) and read_file_bytes("t") == named
  })
}
