// The commands that don't edit a table: create, show and find. The others' tests are in scenes/.
import server/scenarios { CommandResult, read_file_bytes, run_command, write_file }
import ./samples { drawn, tag }
import ./scenes/machine { active, refusal, table_of, with_table }

test "create makes an empty table, and never replaces a file" with scenarios {
  with_table(drawn("a0=7 . ."), () => {
    expect run_command("create new --slots 4") == CommandResult {}
    expect read_file_bytes("new") == layout.encode(drawn(". . . ."))
    expect run_command("create t --slots 4") == refusal(`"t": it already exists`)
    expect read_file_bytes("t") == layout.encode(drawn("a0=7 . ."))
    expect run_command("create small --slots 2").exit_code == 2
  })
}

test "create refuses more slots than a table can have, and gives the limit" with scenarios {
  with_table(drawn(". . ."), () => {
    expect run_command("create new --slots {each("4194305", "4294967295", "9".repeat(40))}")
      == refusal("--slots has to be an integer from 3 to 4194304 (see --help)")
    expect read_file_bytes("new") is none
  })
}

test "show and find answer as the door does" with scenarios {
  with_table(drawn("a0=7 a0=6 a1=8 . b0=9"), () => {
    [first, second, hidden] =
      ["a0", "a1", "b0"].map(name => tag_text(tag(name, 5))) else panic("there are three")
    lines = ["{first} 07:00-22:00\n", "{second} 08:00-22:00\n"]
    expect run_command("show t") == CommandResult { stdout: lines.sorted().join("") }
    expect run_command("find t {first}") == CommandResult { stdout: "07:00-22:00\n" }
    expect run_command("find t {hidden}")
      == CommandResult { exit_code: 1, stderr: "doortable: {hidden} isn't in the table\n" }
    expect run_command("find t key") == refusal(`"key" isn't a tag's hexadecimal number`)
  })
}

test "a file that's missing or isn't a table is refused" with scenarios {
  with_table(drawn(". . ."), () => {
    write_file("notes", "the dryer is broken again\n")
    expect run_command("show notes") == refusal("can't use that file: it isn't a door's table")
    expect run_command("show x") == refusal(`"x": no such file or folder`)
  })
}

test "a table with an unknown flag is refused, and the slot is named" with scenarios {
  var damaged = layout.encode(table_of(16, [active(1, 6, 22)]))
  damaged[16 + 16 * 3] = 3
  with_table(drawn(". . ."), () => {
    write_file("t", damaged)
    expect run_command("show t") == refusal("can't use that file: slot 3 has an unknown flag")
    expect read_file_bytes("t") == damaged
  })
}
