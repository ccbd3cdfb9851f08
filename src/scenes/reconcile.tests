// Matching a register.
import server/scenarios { CommandResult, run_command, write_file }
import ../door { Hours, Record, Slot, Slots, Tag }
import ../samples { drawn }
import ./machine { active, laundry, march, refusal, slots_on_disk, table_of, with_table }

test "reconcile makes the door match the register, and a dry run only says so" with scenarios {
  with_table(laundry, () => {
    write_file("r", march)
    stdout = """
      change 00000001 10:00-18:00  # was 06:00-22:00
      add 00000005 10:00-18:00
      remove 00000012  # was 10:00-18:00
      1 added, 1 changed, 1 removed, 0 hidden copies cleaned up
      longest scan: 4 slots, was 4
      11 writes in 11 rounds

      """
    expect run_command("reconcile t r {each("--dry-run", "-n")}") == CommandResult { stdout }
    expect slots_on_disk() == laundry
    expect run_command("reconcile t r --max-removals 1") == CommandResult { stdout }

    shown = run_command("show t").stdout
    expect shown == "00000001 10:00-18:00\n00000005 10:00-18:00\n0a1b2c3d 06:00-22:00\n"
    nothing_to_do = """
      0 added, 0 changed, 0 removed, 0 hidden copies cleaned up
      longest scan: 4 slots, was 4
      0 writes in 0 rounds

      """
    expect run_command("reconcile t - --max-removals 0", input: shown + "end\n")
      == CommandResult { stdout: nothing_to_do }
  })
}

test "a register from a file adds a tag, and one from standard input removes another"
    with scenarios {
  with_table(table_of(16, [active(2, 6, 22), active(3, 10, 18)]), () => {
    rest = "0 hidden copies cleaned up\nlongest scan: 2 slots, was 2\n2 writes in 2 rounds\n"
    write_file("r", "2 06:00-22:00\n3 10:00-18:00\n4 10:00-18:00\nend\n")
    expect run_command("reconcile t r")
      == CommandResult { stdout: "add 00000004 10:00-18:00\n1 added, 0 changed, 0 removed, {rest}" }

    expect run_command("reconcile t -", input: "2 06:00-22:00\n4 10:00-18:00\nend\n")
      == CommandResult {
        stdout: "remove 00000003  # was 10:00-18:00\n0 added, 0 changed, 1 removed, {rest}",
      }

    expect run_command("show t").stdout == "00000002 06:00-22:00\n00000004 10:00-18:00\n"
  })
}

test "the lines are in order of number, even if that's not the order of their text" with scenarios {
  with_table(drawn(". . . . ."), () => {
    input = "ffffffffffffffff 07:00-22:00\n100000000 22:00-06:00\nf0000000 00:00-24:00\nend\n"
    expect run_command("reconcile t -", input).stdout.lines()[..3] == [
      "add f0000000 00:00-24:00",
      "add 100000000 22:00-06:00",
      "add ffffffffffffffff 07:00-22:00",
    ]
  })
}

test "a register's stranded tag is added again, and its last addition doesn't fit" with scenarios {
  slots: Slots = [door.blank, active(4, 6, 22), active(9, 6, 22), door.blank, active(1, 6, 22)]
  with_table(slots, () => {
    write_file("r", "6e 10:00-18:00\n9 10:00-18:00\n2 06:00-22:00\n1 06:00-22:00\nend\n")
    stdout = """
      add 00000009 10:00-18:00
      add 0000006e 10:00-18:00
      2 added, 0 changed, 0 removed, 2 hidden copies cleaned up
      longest scan: 3 slots, was 3
      8 writes in 4 rounds

      """
    stderr = """
      doortable: 00000004 06:00-22:00 was stranded
      doortable: 00000009 06:00-22:00 was stranded
      doortable: 00000002 won't fit

      """
    expect run_command("reconcile t r --max-removals 0")
      == CommandResult { exit_code: 1, stdout, stderr }
    expect run_command("show t").stdout
      == "00000001 06:00-22:00\n00000009 10:00-18:00\n0000006e 10:00-18:00\n"
  })
}

test "a table of one or two slots is read, and its tags can be removed" with scenarios {
  with_table(table_of(each(1, 2), [active(1, 6, 22)]), () => {
    expect run_command("show t") == CommandResult { stdout: "00000001 06:00-22:00\n" }
    result = run_command("reconcile t -", input: "2 06:00-22:00\nend\n")
    expect result.exit_code == 1 and result.stderr == "doortable: 00000002 won't fit\n"
    expect run_command("show t") == CommandResult {}
  })
}

test "a register that's cut off or has a bad line changes nothing" with scenarios {
  with_table(laundry, () => {
    command = "reconcile t -{each("", " -n")}"
    no_end = "the register may be cut off, since it needs `end` as its last line"
    bad_line = "line 2: expected two different times, such as 07:00-22:00"
    expect run_command(command, input: "0a1b2c3d 06:00-22:00\n5 10:00-18:00\n") == refusal(no_end)
    expect run_command(command) == refusal(no_end)
    expect run_command(command, input: "5 10:00-18:00\n{each("1 06:0", "end")}") == refusal(
      "line 2: the register may be cut off, since it needs `end` and a final line ending"
    )
    expect run_command(command, input: "\n5 10-18\nend\n") == refusal(bad_line)
    expect run_command(command, input: "\n5 10-18\n") == refusal("{bad_line}\ndoortable: {no_end}")
    expect run_command("reconcile t missing") == refusal(`"missing": no such file or folder`)
    expect slots_on_disk() == laundry
  })
}

const twelve_tags = table_of(32, List.filled_by(12, index => active(u64(0x20 + index), 6, 22)))

test "more than ten removals are refused, unless --max-removals allows them" with scenarios {
  with_table(twelve_tags, () => {
    write_file("r", "25 06:00-22:00\nend\n")
    expect run_command("reconcile t r{each("", " -n", " --max-removals 10")}")
      == refusal("this would remove 11 of the door's tags, and --max-removals is 10")
    expect run_command("reconcile t - -n", input: "25 06:00-22:00\n26 06:00-22:00\nend\n").exit_code
      == 0
    expect slots_on_disk() == twelve_tags

    lines = "012346789ab".char_list().map(digit => "remove 0000002{digit}  # was 06:00-22:00\n")
    summary = """
      0 added, 0 changed, 11 removed, 0 hidden copies cleaned up
      longest scan: 2 slots, was 4
      25 writes in 5 rounds

      """
    expect run_command("reconcile t r --max-removals 11 --pause 0s")
      == CommandResult { stdout: lines.join("") + summary }
  })
}

test "--max-removals is any number from 0 up, and only reconcile has it" with scenarios {
  with_table(laundry, () => {
    expect run_command(
      "reconcile t - --max-removals={each("-1", "1.5", "all", "")}",
      input: "end\n",
    ) == refusal("--max-removals has to be an integer from 0 up (see --help)")
    expect run_command("update t - --max-removals 3").exit_code == 2
    expect run_command("reconcile t - --max-removals {"9".repeat(40)}", input: "end\n").exit_code
      == 0
    expect run_command("show t") == CommandResult {}
  })
}

test "what show prints is a register, whatever hours the table has" (tag: Tag, hours: Hours)
    with scenarios {
  slots = table_of(4, [Slot { flag: :active, record: Record { tag, hours } }])
  with_table(slots, () => {
    result = run_command("reconcile t -", input: run_command("show t").stdout + "end\n")
    expect result.exit_code == 0 and result.stdout.starts_with("0 added, 0 changed, 0 removed")
    expect slots_on_disk() == slots
  })
}

test "a register can keep hours that a list couldn't give, but never gives them" with scenarios {
  slots = table_of(8, [active(1, 0, 0), active(2, 6, 22)])
  with_table(slots, () => {
    line = each("1 07:00-07:00", "2 00:00-00:00", "3 00:00-00:00", "2 06:00-25:00")
    expect run_command("reconcile t - --max-removals 0", input: "\n{line}\nend\n")
      == refusal("line 2: expected two different times, such as 07:00-22:00")
    expect slots_on_disk() == slots
    expect run_command("reconcile t -", input: "1 00:00-00:00\nend\n").exit_code == 0
    expect run_command("show t").stdout == "00000001 00:00-00:00\n"
  })
}

test "hours that a list couldn't give aren't listed as a change" with scenarios {
  with_table(table_of(16, [active(1, 0, 0), active(2, 6, 22)]), () => {
    write_file("r", "1 00:00-00:00\nend\n")
    stdout = """
      remove 00000002  # was 06:00-22:00
      0 added, 0 changed, 1 removed, 0 hidden copies cleaned up
      longest scan: 2 slots, was 2
      2 writes in 2 rounds

      """
    expect run_command("reconcile t r") == CommandResult { stdout }
  })
}
