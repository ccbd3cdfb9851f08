// A series of updates from a new table on, compared with a plain list of tags and hours.
import server/scenarios { CommandResult, power_loss, run_command, start_command, wait, write_file }
import ./listing {
  Listing, expect_old_or_new, line_to_set, shown_listing, stranded_lines, wasnt_there, wont_fit,
}
import ./machine { slots_on_disk }
import ../main

type Number = Int where 1 <= it <= 6
type Hour = Int where 6 <= it <= 8
type Wish = keep | remove | set(Hour)
type Interruption = uninterrupted | killed(after_ms: u8) | power_cut(after_ms: u8)

// A wish for each tag. The list of changes starts with the tag `first`.
data Step { wishes: [Wish; 6], first: Number, interruption: Interruption }
type Steps = List<Step> where it.size <= 5

const model_capacity = 3

data Stepped {
  after: Listing,
  changes: Text = "",
  missing: Text = "",
  no_room: Text = "",
  summary: Text = "",
}

fn stepped(before: Listing, step: Step) -> Stepped {
  numbers = List.filled_by(6, index => (step.first + index - 1) % 6 + 1)
  var model = Stepped { after: before }, added = 0, changed = 0, removed = 0
  for number in numbers.filter(number => step.wishes[number - 1] is :remove) {
    if model.after.swap_remove(number) is none {
      model.missing.add(wasnt_there(number))
    } else {
      removed += 1
    }
  }

  for number in numbers {
    if step.wishes[number - 1] is :remove { model.changes.add("remove {number}\n") }
    :set(hour) = step.wishes[number - 1] else continue
    hours = "0{hour}:00-22:00"
    model.changes.add(line_to_set(before, number, hours))
    if not before.has(number) and model.after.size == model_capacity {
      model.no_room.add(wont_fit(number))
      continue
    }

    if not before.has(number) { added += 1 } else if before[number] != hours { changed += 1 }
    model.after[number] = hours
  }

  model.summary = "{added} added, {changed} changed, {removed} removed, 0 hidden copies"
  model
}

test "updates agree with a plain list, even if they have to be run twice" (steps: Steps)
    with scenarios {
  scenarios.run(main.main, autostart: false, () => {
    expect run_command("create t --slots {model_capacity + 2}") == CommandResult {}
    var before = Map<Int, Text>()
    for step in steps {
      model = stepped(before, step)
      write_file("c", model.changes)

      if step.interruption is :killed(after_ms) | :power_cut(after_ms) {
        command = start_command("update t c --pause 10ms")
        wait(Duration.from_ms(after_ms))
        if step.interruption is :killed(_) { command.signal(:kill) } else { power_loss() }
        expect_old_or_new(shown_listing(), before, model.after)
      }

      // A power cut can save an addition's flag, and lose one that its search has to pass.
      stranded = stranded_lines(slots_on_disk())
      result = run_command("update t c")
      expect result.exit_code == if model.no_room.is_empty() { 0 } else { 1 }
      if step.interruption is :uninterrupted {
        expect result.stderr == model.missing + model.no_room
        expect result.stdout.starts_with(model.summary)
      } else {
        // The first run may have removed tags, which this one then warns about.
        expect result.stderr.lines().filter(line => not line.ends_with("wasn't in the table"))
          == stranded.lines() + model.no_room.lines()
      }

      expect shown_listing() == model.after
      before = model.after
    }
  })
}
