// Runs that take turns with the table: what they say while they wait, and what they find afterward.
import file_details
import io
import random
import server/scenarios {
  CommandResult, HostProcess, check_concurrent, read_file_bytes, remove_file, run_command,
  start_command, wait, write_file,
}
import ../layout
import ./listing { shown_listing }
import ./machine {
  laundry, march, random_table, refusal, result_of, slots_on_disk, with_table, with_three_tags,
}
import ./reconcile_model { write_random_register }
import ./replace_model { write_random_lines }

// Commands that may run at the same time. Both additions want the one free place.
table Concurrent | arguments: Str {
  swap_for_4     | "update t four"
  swap_for_5     | "update t five"
  replace_with_6 | "update t six"
  reconcile      | "reconcile t register"
  tidy           | "tidy t"
  show           | "show t"
}

test "two commands at once act as if one ran after the other" (
  first: Concurrent,
  second: Concurrent,
) with scenarios {
  with_three_tags(() => {
    write_file("four", "remove 1\nadd 4 09:00-12:00\nchange 2 08:00-20:00\n")
    write_file("five", "remove 1\nadd 5 09:00-12:00\nchange 2 06:00-20:00\n")
    write_file("six", "replace 2 6\n")
    write_file("register", "2 07:00-22:00\n3 09:00-12:00\n6 09:00-12:00\nend\n")
    check_concurrent(first.arguments, second.arguments)
  })
}

test "show and a dry run wait for an update that's under way" with scenarios {
  with_three_tags(() => {
    write_file("c", "remove 1\nremove 2\nchange 3 08:00-20:00\n")
    _ = start_command("update t c")
    wait(each(20ms, 120ms))
    if each(true, false) {
      expect run_command("show t") == CommandResult { stdout: "00000003 08:00-20:00\n" }
    } else {
      expect run_command("update t c --dry-run").stdout.ends_with("\n0 writes in 0 rounds\n")
    }
  })
}

test "a replacement takes the hours that an update which got in first leaves" with scenarios {
  with_three_tags(() => {
    write_file("c", "change 1 08:00-20:00\n")
    _ = start_command("update t c")
    wait(each(20ms, 120ms))
    expect run_command("update t -", input: "replace 1 4\n").exit_code == 0
    expect run_command("find t 4").stdout == "08:00-20:00\n"
  })
}

test "a reconcile compares with the table as an update that got in first leaves it" with scenarios {
  with_three_tags(() => {
    write_file("c", "remove 1\nadd 4 09:00-12:00\n")
    write_file("r", "1 07:00-22:00\n2 07:00-22:00\n3 07:00-22:00\nend\n")
    _ = start_command("update t c")
    wait(each(20ms, 120ms))
    if each(true, false) {
      expect run_command("reconcile t r --max-removals 0")
        == refusal("this would remove 1 of the door's tags, and --max-removals is 0")
    } else {
      expect run_command("reconcile t r{each("", " -n")}").stdout
        .starts_with("add 00000001 07:00-22:00\nremove 00000004  # was 09:00-12:00\n1 added")
    }
  })
}

test "a reconcile that's waiting for its register doesn't hold up show" with scenarios {
  with_three_tags(() => {
    command = start_command("reconcile t -")
    wait(1s)
    expect run_command("show t").exit_code == 0 and command.exit_code() is none
  })
}

// Keeps other runs from the table "t", which has to be tidy, for about this long from now.
fn hold_table(time: Duration) {
  _ = start_command("tidy t --pause {time}")
  wait(10ms)
}

const waiting = "doortable: waiting for another run to finish with the table\n"

test "show waits behind a slow run, and doesn't advise ending it" with scenarios {
  with_table(laundry, () => {
    hold_table(15s)
    expect result_of(start_command("show t")) == CommandResult {
      stdout: "00000001 06:00-22:00\n00000012 10:00-18:00\n0a1b2c3d 06:00-22:00\n",
      stderr: waiting,
    }
  })
}

// Every kind of command, for a machine with the table "t" and a free name "new".
table Waiter    | arguments: Str {
  create        | "create new --slots 4"
  update        | "update t c"
  dry_update    | "update t c -n"
  reconcile     | "reconcile t r"
  dry_reconcile | "reconcile t r -n"
  tidy          | "tidy t"
  dry_tidy      | "tidy t -n"
  show          | "show t"
  find          | "find t 1"
}

test "any command says once that it's waiting, after five seconds, and then runs as usual"
    with scenarios {
  with_table(laundry, () => {
    write_file("c", "remove 1\nremove 9\n")
    write_file("r", march)
    arguments = each(Waiter.all).arguments
    alone = run_command(arguments)
    write_file("t", layout.encode(laundry))
    remove_file("new")

    time = each(4.8s, 5.2s, 2m)
    said = if time < 5s { "" } else { waiting }
    var command: HostProcess? = none

    // This keeps create waiting as another create would, and then gives up.
    io.save_with("new", _ => {
      _lock = io.lock("t")
      command = start_command(arguments)
      wait(time)
      expect command?.stderr() == said
      fail io.error("new", :canceled)
    }) catch io.Error { reason: :canceled, .. } {}

    expect command.map(result_of) == CommandResult { ..alone, stderr: said + alone.stderr }
  })
}

test "a table that loses its name while a run waits is still read, but never updated" (seed: Int)
    with scenarios {
  var rng = random.new(seed)
  slots = random_table(edit rng)
  waiter = each(Waiter.all.filter(waiter => waiter is not :create))
  with_table(slots, () => {
    before = shown_listing()
    _ = write_random_lines(edit rng, before)
    _ = write_random_register(edit rng, before)
    expected = if waiter is :show | :find {
      run_command(waiter.arguments)
    } else {
      refusal(
        "that table has been deleted or replaced; restart the door, then update the file that it opens"
      )
    }

    doors_file = io.open_to_write("t")
    doors_file.lock()
    command = start_command(waiter.arguments)
    wait(100ms)
    if each(true, false) { io.remove("t") } else { io.save("t", layout.encode(slots)) }
    named = read_file_bytes("t")
    doors_file.unlock()

    expect result_of(command) == expected
    expect doors_file.read_all() == layout.encode(slots) and read_file_bytes("t") == named
  })
}

const outdated = refusal("the register has changed since this run read it; run it again")

test "an older reconcile doesn't let a lost tag back in" with scenarios {
  with_three_tags(() => {
    staying = "2 07:00-22:00\n3 07:00-22:00\nend\n"
    write_file("r", "1 07:00-22:00\n" + staying)
    hold_table(3s)
    older = start_command("reconcile t r")
    wait(each(100ms, 1s, 2.5s))
    write_file("r", staying)

    expect run_command("reconcile t r").exit_code == 0
    result = result_of(older)
    expect run_command("find t 1").exit_code == 1
    expect result == outdated
  })
}

// The ways for another program to change what the name "r" holds.
type Saving = in_place | by_rename | by_link | removed | unreadable | as_folder

// Returns what can be read by that name afterward.
fn save_register(saving: Saving, bytes: [u8]) -> List<u8>? {
  if saving is not :in_place | :by_rename { io.remove("r") }
  match saving {
    :in_place => {
      file = io.open_to_write("r")
      file.resize(0)
      file.add(bytes)
    }
    :by_rename | :unreadable => io.save("r", bytes)
    :by_link => {
      io.save("elsewhere", bytes)
      file_details.make_symlink("elsewhere", "r")
    }
    :removed => {}
    :as_folder => io.make_folders("r")
  }

  if saving is :unreadable { file_details.chmod("r", 0) }
  io.read("r") catch _ { none }
}

// Leaves the bytes alone, or changes, drops or adds one.
fn random_edit(edit rng: random.Rng, take bytes: List<u8>) -> List<u8> {
  at = rng.below(bytes.size)
  match rng.below(4) {
    0 => bytes[at] ^= 1
    1 => _ = bytes.remove(at)
    2 => bytes.push('\n')
    else => {}
  }

  bytes
}

test "a reconcile that waited goes on just if its register's name holds the same bytes" (
  seed: Int,
  saving: Saving,
  is_dry_run: Bool,
) with scenarios {
  var rng = random.new(seed)
  slots = random_table(edit rng)
  with_table(slots, () => {
    _ = write_random_register(edit rng, shown_listing())
    first = io.read("r")
    options = "--max-removals {rng.below(4)}{if is_dry_run { " -n" } else { "" }}"
    write_file("alone", layout.encode(slots))
    alone = run_command("reconcile alone r {options}")

    lock = io.lock("t")
    command = start_command("reconcile t r {options}")
    wait(100ms)
    held = save_register(saving, random_edit(edit rng, first))
    _ = take lock

    if held == first {
      expect result_of(command) == alone and read_file_bytes("t") == read_file_bytes("alone")
    } else {
      expect result_of(command) == outdated and slots_on_disk() == slots
    }
  })
}
