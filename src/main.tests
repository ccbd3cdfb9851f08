// These tests run the real main on a simulated machine.
import server/scenarios { CommandResult, read_file_bytes, run_command, write_file }
import ./samples { drawn, tag }

// Runs a test's commands on a machine where the file "t" is the table in the drawing.
fn with_table(drawing: Str, scene: fn()) {
  scenarios.run(main, autostart: false, files: [("t", layout.encode(drawn(drawing)))], scene)
}

fn refusal(message: Str) -> CommandResult {
  CommandResult { exit_code: 2, stderr: "doortable: {message}\n" }
}

test "create makes an empty table, and never replaces a file" with scenarios {
  with_table("a0=7 . .", () => {
    expect run_command("create new --slots 4") == CommandResult {}
    expect read_file_bytes("new") == layout.encode(drawn(". . . ."))
    expect run_command("create t --slots 4") == refusal(`"t": it already exists`)
    expect read_file_bytes("t") == layout.encode(drawn("a0=7 . ."))
    expect run_command("create small --slots 2").exit_code == 2
  })
}

test "show and find answer as the door does" with scenarios {
  with_table("a0=7 a0=6 a1=8 . b0=9", () => {
    [first, second, hidden] =
      ["a0", "a1", "b0"].map(name => notation.tag_text(tag(name, 5))) else panic("there are three")
    lines = ["{first} 07:00-22:00\n", "{second} 08:00-22:00\n"]
    expect run_command("show t") == CommandResult { stdout: lines.sorted().join("") }
    expect run_command("find t {first}") == CommandResult { stdout: "07:00-22:00\n" }
    expect run_command("find t {hidden}")
      == CommandResult { exit_code: 1, stderr: "doortable: {hidden} isn't in the table\n" }
    expect run_command("find t key") == refusal(`"key" isn't a tag's hexadecimal number`)
  })
}

test "a file that's missing or isn't a table is refused" with scenarios {
  with_table(". . .", () => {
    write_file("notes", "the dryer is broken again\n")
    expect run_command("show notes") == refusal("can't use that file: it isn't a door's table")
    expect run_command("show x") == refusal(`"x": no such file or folder`)
  })
}
