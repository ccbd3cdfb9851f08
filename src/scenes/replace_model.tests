// Random lists that have replacements, compared with a plain list of tags and hours.
import random
import server/scenarios { power_loss, run_command, start_command, wait, write_file }
import ../door { Slots }
import ./listing {
  Listing, already_worked, expect_old_or_new, line_to_set, printed, shown_listing, stranded_lines,
  wasnt_there, wont_fit,
}
import ./machine { active, random_table, refusal, slots_on_disk, table_of, with_table }

pub type Line = replace(lost: Int, new: Int) | set(Int) | remove(Int)
data Updated { after: Listing, refusal: Text? = none, doubts: Text = "", warnings: Text = "" }

const set_hours = "09:00-12:00"

// Writes a random list to the file "c", in which no tag appears twice.
pub fn write_random_lines(edit rng: random.Rng, before: Listing) -> List<Line> {
  var numbers: List<Int> = [1, 2, 3, 4, 5, 6], lines = List<Line>()
  rng.shuffle(edit numbers)
  while numbers.pop() is some(number) {
    // A replacement of a missing tag is rarer, since it often refuses the list.
    is_lost = rng.below(8) < if before.has(number) { 5 } else { 1 }
    if is_lost and numbers.pop() is some(new) {
      lines.push(:replace(number, new))
      continue
    }

    match rng.below(3) {
      0 => lines.push(:set(number))
      1 => lines.push(:remove(number))
      else => {}
    }
  }

  write_file(
    "c",
    lines
      .map(line => match line {
        :replace(lost, new) => "replace {lost} {new}\n"
        :set(number) => line_to_set(before, number, set_hours)
        :remove(number) => "remove {number}\n"
      })
      .join(""),
  )
  lines
}

fn updated(before: Listing, lines: [Line], capacity: Int) -> Updated {
  var model = Updated { after: before }
  for line in lines {
    if line is :replace(lost, new) {
      if not before.has(lost) and not before.has(new) {
        model.refusal = "can't replace {printed(lost)}: neither it nor the new tag is in the table"
      } else if before.has(lost) and before.has(new) and before[lost] != before[new] {
        model.refusal = "can't add {printed(new)}: it's there already, with other hours"
      }

      if model.refusal is not none { return Updated { after: before, refusal: model.refusal } }
      if not before.has(new) { continue }
      model.doubts.add(already_worked(new))
    }

    if line is :replace(number, _) | :remove(number) and model.after.swap_remove(number) is none {
      model.warnings.add(wasnt_there(number))
    }
  }

  for line in lines {
    if line is :replace(lost, new) and not before.has(new) {
      if model.after.size <= capacity {
        model.after.swap_remove(lost)
        model.after[new] = before[lost]
      } else {
        model.warnings.add(wont_fit(new))
        model.warnings.add("doortable: {printed(lost)} still works, since it wasn't replaced\n")
      }
    }
  }

  for line in lines {
    :set(number) = line else continue
    if model.after.size + (if before.has(number) { 0 } else { 1 }) <= capacity {
      model.after[number] = set_hours
    } else {
      model.warnings.add(wont_fit(number))
    }
  }

  model
}

fn Updated.exit_code(self) -> u8 {
  if @refusal is not none { 2 } else if @warnings.contains("won't fit") { 1 } else { 0 }
}

// A damaged table, or a sound one that's often full or overfilled. Some tags share their hours.
fn table_for_replacements(edit rng: random.Rng) -> Slots {
  if rng.below(3) == 0 { return random_table(edit rng) }
  count = 1 + rng.below(4)
  records = List.filled_by(count, index => active(u64(index + 1), u16(6 + rng.below(2)), 22))
  table_of(count + rng.below(5), records)
}

test "a list with replacements agrees with a plain list, and so does its dry run" (seed: Int)
    with scenarios {
  var rng = random.new(seed)
  slots = table_for_replacements(edit rng)
  with_table(slots, () => {
    before = shown_listing()
    model = updated(before, write_random_lines(edit rng, before), slots.size - 2)
    dry = run_command("update t c --dry-run")
    expect slots_on_disk() == slots
    real = run_command("update t c")
    expect dry.exit_code == real.exit_code and dry.stderr == real.stderr
    if model.refusal is some(message) {
      expect real == refusal(message) and slots_on_disk() == slots
      return
    }

    expect shown_listing() == model.after
    expect real.exit_code == model.exit_code()
    expect real.stderr == stranded_lines(slots) + model.doubts + model.warnings

    added = model.after.count((number, _) => not before.has(number))
    changed = model.after.count((number, hours) => before.has(number) and before[number] != hours)
    removed = before.count((number, _) => not model.after.has(number))
    expect real.stdout.starts_with("{added} added, {changed} changed, {removed} removed")
    expect dry.stdout.ends_with(real.stdout)
  })
}

test "a replacement that's cut short leaves one of its tags, and a second run finishes it" (
  seed: Int,
  is_killed: Bool,
) with scenarios {
  var rng = random.new(seed)
  slots = table_for_replacements(edit rng)
  with_table(slots, () => {
    before = shown_listing()
    lines = write_random_lines(edit rng, before)
    model = updated(before, lines, slots.size - 2)
    command = start_command("update t c --pause 2ms")
    wait(Duration.from_ms(rng.below(40)))
    expect slots_on_disk() == slots or command.stderr().contains(model.doubts)
    if is_killed { command.signal(:kill) } else { power_loss() }

    seen = shown_listing()
    expect_old_or_new(seen, before, model.after)
    for line in lines {
      if line is :replace(lost, new) and before.has(lost) {
        expect seen.get(lost) == before.get(lost) or seen.get(new) == before.get(lost)
      }
    }

    expect run_command("update t c").exit_code == model.exit_code()
    expect shown_listing() == model.after
  })
}
