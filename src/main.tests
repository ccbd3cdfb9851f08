// These tests run the real main on a simulated machine.
import server/scenarios {
  CommandResult, check_all_or_nothing, check_concurrent, read_file_bytes, run_command,
  set_disk_fault, start_command, wait, write_file,
}
import ./samples { drawn, tag }

// Runs a test's commands on a machine where the file "t" is the table in the drawing.
fn with_table(drawing: Str, scene: fn()) {
  scenarios.run(main, autostart: false, files: [("t", layout.encode(drawn(drawing)))], scene)
}

fn refusal(message: Str) -> CommandResult {
  CommandResult { exit_code: 2, stderr: "doortable: {message}\n" }
}

test "create makes an empty table, and never replaces a file" with scenarios {
  with_table("a0=7 . .", () => {
    expect run_command("create new --slots 4") == CommandResult {}
    expect read_file_bytes("new") == layout.encode(drawn(". . . ."))
    expect run_command("create t --slots 4") == refusal(`"t": it already exists`)
    expect read_file_bytes("t") == layout.encode(drawn("a0=7 . ."))
    expect run_command("create small --slots 2").exit_code == 2
  })
}

test "show and find answer as the door does" with scenarios {
  with_table("a0=7 a0=6 a1=8 . b0=9", () => {
    [first, second, hidden] =
      ["a0", "a1", "b0"].map(name => tag_text(tag(name, 5))) else panic("there are three")
    lines = ["{first} 07:00-22:00\n", "{second} 08:00-22:00\n"]
    expect run_command("show t") == CommandResult { stdout: lines.sorted().join("") }
    expect run_command("find t {first}") == CommandResult { stdout: "07:00-22:00\n" }
    expect run_command("find t {hidden}")
      == CommandResult { exit_code: 1, stderr: "doortable: {hidden} isn't in the table\n" }
    expect run_command("find t key") == refusal(`"key" isn't a tag's hexadecimal number`)
  })
}

test "a file that's missing or isn't a table is refused" with scenarios {
  with_table(". . .", () => {
    write_file("notes", "the dryer is broken again\n")
    expect run_command("show notes") == refusal("can't use that file: it isn't a door's table")
    expect run_command("show x") == refusal(`"x": no such file or folder`)
  })
}

// A table of five slots that's full with tags 1, 2 and 3.
fn with_three_tags(scene: fn()) {
  with_table(". . . . .", () => {
    write_file("three", "add 1 07:00-22:00\nadd 2 07:00-22:00\nadd 3 07:00-22:00\n")
    expect run_command("update t three").exit_code == 0
    scene()
  })
}

test "update makes the changes that fit, and reports the rest" with scenarios {
  with_three_tags(() => {
    write_file("c", "add 4 09:00-12:00\nadd 5 09:00-12:00\nchange 1 08:00-20:00\nremove 2\n")
    first = run_command("update t c")
    expect first.exit_code == 1 and first.stderr == "doortable: 00000005 won't fit\n"
    expect first.stdout.starts_with("1 added, 1 changed, 1 removed, 0 hidden copies cleaned up\n")
    expect run_command("show t").stdout
      == "00000001 08:00-20:00\n00000003 07:00-22:00\n00000004 09:00-12:00\n"

    second = run_command("update t c")
    expect second.exit_code == 1 and second.stdout.ends_with("0 writes in 0 rounds\n")
    expect second.stderr
      == "doortable: 00000002 wasn't in the table\ndoortable: 00000005 won't fit\n"
  })
}

test "a mistake anywhere in the changes stops all of them" with scenarios {
  with_three_tags(() => {
    before = read_file_bytes("t")
    expect run_command("update t -", input: "remove 1\nadd 4 7-22")
      == refusal("line 2: expected two different times, such as 07:00-22:00")
    expect run_command("update t -", input: "remove 1\nadd 2 09:00-12:00")
      == refusal("can't add 00000002: it's there already, with other hours")
    expect run_command("update t -", input: "remove 1\nchange 4 09:00-12:00")
      == refusal("can't change 00000004: it isn't in the table")
    expect run_command("update three three")
      == refusal("can't use that file: it isn't a door's table")
    expect run_command("update missing three") == refusal(`"missing": no such file or folder`)
    expect read_file_bytes("t") == before and read_file_bytes("missing") is none
  })
}

test "a dry run lists the writes that tidy then makes" with scenarios {
  with_table("x a0=7 a0=6 .", () => {
    summary = """
      0 added, 0 changed, 0 removed, 1 hidden copy cleaned up
      longest scan: 2 slots, was 4
      6 writes in 5 rounds

      """
    writes = """
      round 1
        slot 2: mark removed
      round 2
        slot 0: write {tag_text(tag("a0", 4))} 07:00-22:00
      round 3
        slot 0: mark active
      round 4
        slot 1: mark removed
      round 5
        slot 1: mark empty
        slot 2: mark empty

      """
    expect run_command("tidy t --dry-run") == CommandResult { stdout: writes + summary }
    expect read_file_bytes("t") == layout.encode(drawn("x a0=7 a0=6 ."))
    expect run_command("tidy t") == CommandResult { stdout: summary }
  })
}

test "a dry run of an update plans its changes, and makes none" with scenarios {
  with_three_tags(() => {
    before = read_file_bytes("t")
    write_file(
      "c",
      "remove 2\nremove 9\nadd 4 09:00-12:00\nadd 5 09:00-12:00\nchange 1 08:00-20:00",
    )
    dry = run_command("update t c {each("--dry-run", "-n")}")
    expect read_file_bytes("t") == before
    expect dry.stdout.contains("write 00000004 09:00-12:00\n")
    expect dry.stdout.contains("write 00000001 08:00-20:00\n")

    real = run_command("update t c")
    expect real.stdout.starts_with("1 added, 1 changed, 1 removed")
    expect dry.stdout.ends_with(real.stdout)
    expect dry.exit_code == 1 and dry.stderr == real.stderr
  })
}

// Runs a command on the table "t", and returns how many milliseconds each state of it lasted. The
// first state is the one that it starts in, and the last ends when the command does.
fn time_states(arguments: Str) -> List<Int> {
  var lasted: List<Int> = [0], state = read_file_bytes("t")
  command = start_command(arguments)
  while command.exit_code() is none {
    if read_file_bytes("t") != state {
      state = read_file_bytes("t")
      lasted.push(0)
    }

    wait(1ms)
    lasted[lasted.size - 1] += 1
  }

  expect command.exit_code() == 0
  lasted
}

table Pause | option: Str    | ms: Int {
  usual     | ""             | 50
  shorter   | "--pause 20ms" | 20
  longer    | "--pause 1.2s" | 1200
}

test "the table rests for the whole pause before and after each round" with scenarios {
  with_table("x a0=7 . .", () => {
    command = each("tidy t", "update t none")
    write_file("none", "")
    disk_time = time_states("{command} --pause 0s")

    pause = each(Pause.all)
    write_file("t", layout.encode(drawn("x a0=7 . .")))
    lasted = time_states("{command} {pause.option}")
    expect lasted.size == 5 and lasted[1..] == disk_time[1..].map(ms => ms + pause.ms)
    expect lasted[0] >= pause.ms  // A run that was just killed may have written this state.
  })
}

test "a failing disk gives exit code 3" with scenarios {
  with_three_tags(() => {
    set_disk_fault(:error)
    result = run_command("update t -", input: "remove 1")
    expect result.exit_code == 3 and result.stderr.ends_with("run this again to finish\n")
  })
}

table OneChange | line: Str {
  change        | "change 1 08:00-20:00"
  remove        | "remove 1"
}

test "whatever fails, a tag has its old hours or its new ones" with scenarios {
  with_three_tags(() => {
    write_file("c", each(OneChange.all).line)
    check_all_or_nothing("update t c", reads: ["show t"], ignored_files: ["t"])
  })
}

// Commands that may run at the same time. Both additions want the one free place.
table Concurrent | arguments: Str {
  swap_for_4     | "update t four"
  swap_for_5     | "update t five"
  tidy           | "tidy t"
  show           | "show t"
}

test "two commands at once act as if one ran after the other" (
  first: Concurrent,
  second: Concurrent,
) with scenarios {
  with_three_tags(() => {
    write_file("four", "remove 1\nadd 4 09:00-12:00\nchange 2 08:00-20:00")
    write_file("five", "remove 1\nadd 5 09:00-12:00\nchange 2 06:00-20:00")
    check_concurrent(first.arguments, second.arguments)
  })
}
