// Replacing a lost tag.
import server/scenarios { CommandResult, run_command, write_file }
import ../door { Hours, Record, Slot, Slots, Tag }
import ./listing { already_worked }
import ./machine { active, laundry, refusal, slots_on_disk, table_of, with_table }

test "a replacement hands over the lost tag's hours, and is passed over the next time"
    with scenarios {
  with_table(laundry, () => {
    write_file("c", "replace 0012 4  # flat 3 lost theirs\n")
    summary = """
      1 added, 0 changed, 1 removed, 0 hidden copies cleaned up
      longest scan: 3 slots, was 4
      4 writes in 4 rounds

      """
    writes = """
      round 1
        slot 5: write 00000004 10:00-18:00
      round 2
        slot 5: mark active
      round 3
        slot 2: mark removed
      round 4
        slot 2: mark empty

      """
    expect run_command("update t c --dry-run") == CommandResult { stdout: writes + summary }
    expect slots_on_disk() == laundry
    expect run_command("update t c") == CommandResult { stdout: summary }

    again = run_command("update t c")
    expect again.exit_code == 0
    expect again.stderr == already_worked(4) + "doortable: 00000012 wasn't in the table\n"
    expect again.stdout.ends_with("\n0 writes in 0 rounds\n")
    expect run_command("show t").stdout
      == "00000001 06:00-22:00\n00000004 10:00-18:00\n0a1b2c3d 06:00-22:00\n"
  })
}

test "a mistyped replacement is made, with a warning that its new tag already worked"
    with scenarios {
  with_table(table_of(16, [active(1, 6, 22), active(2, 6, 22), active(3, 10, 18)]), () => {
    scan = "longest scan: 2 slots, was 2\n"
    expect run_command("update t -", input: "replace 9 1\n") == CommandResult {
      stdout: "0 added, 0 changed, 0 removed, 0 hidden copies cleaned up\n{scan}0 writes in 0 rounds\n",
      stderr: already_worked(1) + "doortable: 00000009 wasn't in the table\n",
    }

    writes = "round 1\n  slot 9: mark removed\nround 2\n  slot 9: mark empty\n"
    summary =
      "0 added, 0 changed, 1 removed, 0 hidden copies cleaned up\n{scan}2 writes in 2 rounds\n"
    stderr = already_worked(2)
    expect run_command("update t - --dry-run", input: "replace 1 2\n")
      == CommandResult { stdout: writes + summary, stderr }
    expect run_command("update t -", input: "replace 1 2\n")
      == CommandResult { stdout: summary, stderr }
    expect run_command("show t").stdout == "00000002 06:00-22:00\n00000003 10:00-18:00\n"
  })
}

test "a replacement that can't be made refuses the whole list" with scenarios {
  slots = table_of(8, [active(0x0a1b_2c3d, 6, 22), active(1, 6, 22), active(4, 10, 18)])
  with_table(slots, () => {
    command = "update t -{each("", " --dry-run")}"
    expect run_command(command, input: "remove 1\nreplace 4D 5\n")
      == refusal("can't replace 0000004d: neither it nor the new tag is in the table")
    expect run_command(command, input: "replace 1 4\n")
      == refusal("can't add 00000004: it's there already, with other hours")
    expect run_command(command, input: "replace 1 5\nadd 05 06:00-22:00\n")
      == refusal("line 2: an earlier line has the same tag")
    expect run_command(command, input: "replace 1 01\n")
      == refusal("line 1: a tag can't be replaced with the same tag")
    expect run_command(command, input: "replace 1\n") == refusal(
      "line 1: expected `add TAG HOURS`, `change TAG HOURS`, `remove TAG` or `replace OLD NEW`"
    )
    expect run_command("reconcile t -", input: "replace 1 5\nend\n")
      == refusal("line 1: expected `TAG HOURS` or `end`")
    expect slots_on_disk() == slots
  })
}

test "a replacement works in a full table, ahead of an earlier addition" with scenarios {
  with_table(table_of(5, [active(4, 6, 22), active(8, 6, 22), active(6, 10, 18)]), () => {
    stdout = """
      1 added, 0 changed, 1 removed, 0 hidden copies cleaned up
      longest scan: 4 slots, was 3
      4 writes in 4 rounds

      """
    expect run_command("update t - --pause 0s", input: "add 2 06:00-22:00\nreplace 6 1\n")
      == CommandResult { exit_code: 1, stdout, stderr: "doortable: 00000002 won't fit\n" }
    expect run_command("show t").stdout
      == "00000001 10:00-18:00\n00000004 06:00-22:00\n00000008 06:00-22:00\n"
  })
}

test "an overfilled table keeps the lost tag, and says that it still works" with scenarios {
  slots = table_of(each(2, 3), [active(1, 6, 22), active(2, 6, 22)])
  with_table(slots, () => {
    result = run_command("update t -{each("", " --dry-run")}", input: "replace 1 3\n")
    expect result.exit_code == 1 and result.stdout.starts_with("0 added, 0 changed, 0 removed")
    expect result.stderr
      == "doortable: 00000003 won't fit\ndoortable: 00000001 still works, since it wasn't replaced\n"
    expect slots_on_disk() == slots
  })
}

test "a replacement that doesn't fit writes nothing, and its new tag isn't found" with scenarios {
  slots: Slots = [active(1, 6, 22), door.blank, active(2, 6, 22)]
  with_table(slots, () => {
    stdout = """
      0 added, 0 changed, 0 removed, 0 hidden copies cleaned up
      longest scan: 3 slots, was 3
      0 writes in 0 rounds

      """
    stderr = """
      doortable: 00000003 won't fit
      doortable: 00000001 still works, since it wasn't replaced

      """
    expect run_command("update t -", input: "replace 1 3\n")
      == CommandResult { exit_code: 1, stdout, stderr }
    expect run_command("find t 3")
      == CommandResult { exit_code: 1, stderr: "doortable: 00000003 isn't in the table\n" }
    expect slots_on_disk() == slots
  })
}

test "a replacement gets just the hours that were stored, even if a list couldn't give them" (
  hours: Hours,
) with scenarios {
  with_table(
    table_of(3, [Slot { flag: :active, record: Record { tag: Tag { number: 1 }, hours } }]),
    () => {
      expect run_command("update t -", input: "replace 1 2\n").exit_code == 0
      expect door.records(slots_on_disk()) == [Record { tag: Tag { number: 2 }, hours }]
    },
  )
}
