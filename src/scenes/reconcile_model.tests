// Reconciles of random tables, compared with a plain list of tags and hours.
import random
import server/scenarios {
  power_loss, read_file_bytes, run_command, start_command, wait, write_file,
}
import ../layout
import ./listing {
  Listing, expect_old_or_new, line_to_set, printed, shown_listing, stranded_lines, wont_fit,
}
import ./machine { random_table, refusal, slots_on_disk, with_table }

data Reconciled { after: Listing, removals: Int, lines: Text = "", no_room: Text = "" }

fn reconciled(before: Listing, listed: Listing, capacity: Int) -> Reconciled {
  var after = copy before
  after.retain((number, _) => listed.has(number))
  var model = Reconciled { after, removals: before.size - after.size }
  for number, hours in listed {
    if before.get(number) == hours { continue }
    if model.after.size + (if before.has(number) { 0 } else { 1 }) <= capacity {
      model.after[number] = hours
    } else {
      model.no_room.add(wont_fit(number))
    }
  }

  for number in 1..=6 {
    model.lines.add(match (before.get(number), model.after.get(number)) {
      (none, some(now)) => "add {printed(number)} {now}\n"
      (some(was), none) => "remove {printed(number)}  # was {was}\n"
      (some(was), some(now)) if was != now => "change {printed(number)} {now}  # was {was}\n"
      else => ""
    })
  }

  model
}

// The list of changes that the caretaker would have worked out.
fn changes_by_hand(before: Listing, listed: Listing) -> Text {
  var list = ""
  for number, hours in listed {
    if before.get(number) != hours { list.add(line_to_set(before, number, hours)) }
  }

  for number, _ in before {
    if not listed.has(number) { list.add("remove {number}\n") }
  }

  list
}

// Writes a random register to the file "r". Some of its tags keep the hours that they have.
pub fn write_random_register(edit rng: random.Rng, before: Listing) -> Listing {
  var numbers: List<Int> = [1, 2, 3, 4, 5, 6]
  rng.shuffle(edit numbers)
  listed = Map.of(numbers[..rng.below(7)], number => {
    if before.get(number) is some(hours) and rng.below(2) == 0 {
      (number, copy hours)
    } else {
      (number, "09:00-12:00")
    }
  })

  write_file("r", listed.map((number, hours) => "{number} {hours}\n").join("") + "end\n")
  listed
}

test "a reconcile agrees with a plain list, and with an update of the same changes" (seed: Int)
    with scenarios {
  var rng = random.new(seed)
  slots = random_table(edit rng)
  with_table(slots, () => {
    before = shown_listing()
    listed = write_random_register(edit rng, before)
    model = reconciled(before, listed, slots.size - 2)
    limit = rng.below(4)
    dry = run_command("reconcile t r --max-removals {limit} --dry-run")
    expect slots_on_disk() == slots
    real = run_command("reconcile t r --max-removals {limit}")
    expect dry == real
    if model.removals > limit {
      expect real == refusal(
        "this would remove {model.removals} of the door's tags, and --max-removals is {limit}"
      )
      expect slots_on_disk() == slots
      return
    }

    expect shown_listing() == model.after
    expect real.exit_code == if model.no_room.is_empty() { 0 } else { 1 }
    expect real.stderr == stranded_lines(slots) + model.no_room

    write_file("same", layout.encode(slots))
    by_hand = run_command("update same -", input: changes_by_hand(before, listed))
    expect real.stdout == model.lines + by_hand.stdout
    expect read_file_bytes("t") == read_file_bytes("same")
  })
}

test "a reconcile that's cut short has printed its lines, and a second run finishes it" (
  seed: Int,
  is_killed: Bool,
) with scenarios {
  var rng = random.new(seed)
  slots = random_table(edit rng)
  with_table(slots, () => {
    before = shown_listing()
    model = reconciled(before, write_random_register(edit rng, before), slots.size - 2)
    arguments = "reconcile t r --max-removals {model.removals} --pause 2ms"
    command = start_command(arguments)
    for _ in 0..rng.below(60) {
      wait(1ms)
      expect slots_on_disk() == slots or command.stdout().starts_with(model.lines)
    }

    if is_killed { command.signal(:kill) } else { power_loss() }
    expect_old_or_new(shown_listing(), before, model.after)

    expect run_command(arguments).exit_code == if model.no_room.is_empty() { 0 } else { 1 }
    expect shown_listing() == model.after
  })
}
