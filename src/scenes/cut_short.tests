// Updates whose disk fails, or whose table is deleted or replaced partway.
import file_details
import io
import server/scenarios {
  check_all_or_nothing, read_file_bytes, remove_file, run_command, set_disk_fault, start_command,
  wait, write_file,
}
import ../layout
import ./machine { laundry, result_of, slots_on_disk, with_table, with_three_tags }

test "a failing disk gives exit code 3" with scenarios {
  with_three_tags(() => {
    set_disk_fault(:error)
    result = run_command("update t -", input: "remove 1\n")
    expect result.exit_code == 3 and result.stderr.ends_with("run this again to finish\n")
  })
}

table OneChange | line: Str {
  change        | "change 1 08:00-20:00"
  remove        | "remove 1"
}

test "whatever fails, a tag has its old hours or its new ones" with scenarios {
  with_three_tags(() => {
    write_file("c", "{each(OneChange.all).line}\n")
    check_all_or_nothing("update t c", reads: ["show t"], ignored_files: ["t"])
  })
}

const restart_and_run_again = "doortable: the table was deleted or replaced during this update; restart the door, then run this again"

test "an update whose table is replaced says to restart the door" with scenarios {
  with_three_tags(() => {
    write_file("c", "replace 1 9\n")
    command = start_command("update t c")
    wait(120ms)
    io.copy_file("t", "new")
    io.rename("new", "t")

    result = result_of(command)
    expect result.exit_code == 3 and result.stderr.lines().last() == restart_and_run_again
  })
}

// What can happen to the name "t" during a run.
type Mishap = deleted | replaced

// Unlike io's calls, these take no time for a run to go on in. They empty the file that's open.
fn Mishap.happen(self) {
  bytes = layout.encode(slots_on_disk())
  remove_file("t")
  if self is :replaced { write_file("t", bytes) }
}

test "whenever an update is cut short, it says to restart the door just if its file has no name"
    with scenarios {
  with_table(laundry, () => {
    write_file("c", "replace 12 4\n")
    write_file("r", "1 06:00-22:00\n4 10:00-18:00\n0a1b2c3d 06:00-22:00\nend\n")
    write_file("finished", layout.encode(laundry))
    (verb, file) = each(("update", "c"), ("reconcile", "r"))
    expect run_command("{verb} finished {file}").exit_code == 0

    (has_other_name, is_disk_failing) = each((false, false), (false, true), (true, true))
    if has_other_name { file_details.make_hard_link("t", "other") }
    doors_file = io.open("t")
    command = start_command("{verb} t {file} --pause 5ms")
    wait(Duration.from_ms(each(10..50)))
    has_every_write = doors_file.read_all() == read_file_bytes("finished")
    each(Mishap.all).happen()
    if is_disk_failing { set_disk_fault(:error, optional: true) }

    result = result_of(command)
    if has_every_write and result.exit_code == 0 { return }
    expect result.exit_code == 3
    if has_other_name {
      expect result.stderr.ends_with("; the table still works, so run this again to finish\n")
    } else {
      expect result.stderr.lines().last() == restart_and_run_again
    }
  })
}
