import system { FakeDisk }
import ./changes { Change, Changes, no_replacements }
import ./door { Tag }
import ./planner
import ./samples { asked, drawn, hours }
import ./admission

with Fs, Disk, FileInfo, FileControl = FakeDisk.new()

fn update(wanted: Changes) {
  editor = open_to_edit("t")
  accepted = admission.admit(editor.slots, wanted).accepted
  proposed = planner.propose(editor.slots, accepted, no_replacements)
  approved =
    plan.approve(editor.slots, accepted, no_replacements, proposed) else panic("not approved")
  editor.carry_out(approved, 50ms)
}

test "an update is seen through a handle that was already open" {
  Fs.files["t"] = layout.encode(drawn("a0=7 . . ."))
  held = io.open("t")
  update(asked("+b0=8", 4))
  expect layout.decode(held.read_all()) == drawn("a0=7 b0=8 . .")
}

test "each round is followed by a pause" {
  Fs.files["t"] = layout.encode(drawn(". . ."))
  began = Clock.monotonic()
  update(asked("+a0=8", 3))
  expect Clock.monotonic() - began >= 3 * 50ms
}

test "every sector is saved again" {
  for size in 1..100 {
    sectors = resaving_round(List.filled(size, door.blank))
      .map((at, write) => layout.patch(at, write).offset / 512)
    expect Set.of(sectors).size == (16 + 16 * size).ceil_div(512)
  }
}

// Four tags that start at slot 254, so that their slots lie in two of the disk's blocks.
const crowded_size = 300
const crowd = crowd_at(254)

fn crowd_at(start: Size) -> List<Tag> {
  var found = List<Tag>(), candidate = Tag { number: 1 }
  while found.size < 4 {
    if door.start(candidate, crowded_size) == start { found.push(candidate) }
    candidate.number += 1
  }

  found
}

fn set_up_crowd() -> Changes {
  create("t", crowded_size)
  update(Map.of(crowd[..3], tag => (tag, Change.add(hours(7)))))
  Map.of_pairs([
    (crowd[1], Change.remove),
    (crowd[0], :change(hours(8))),
    (crowd[3], :add(hours(9))),
  ])
}

fn crowd_answers() -> List<door.Hours?> {
  slots = read("t")
  crowd.map(tag => door.find(slots, tag))
}

fn expect_old_or_new() {
  [changed, removed, kept, added] = crowd_answers() else panic("there are four")
  expect changed == hours(7) or changed == hours(8)
  expect removed == hours(7) or removed is none
  expect kept == hours(7)
  expect added == hours(9) or added is none
}

fn expect_finished_for_good() {
  Disk.restart(0)
  expect crowd_answers() == [hours(8), none, hours(7), hours(9)]
  expect door.hidden(read("t")).is_empty()
}

const crowd_steps = 40

test "the next two tests reach each write and sync of the update" {
  wanted = set_up_crowd()
  earlier = Fs.changes_tried
  update(wanted)
  expect Fs.changes_tried - earlier == crowd_steps
}

test "the power can fail at any write, and a second run finishes the job" {
  wanted = set_up_crowd()
  Disk.power_loss_after = each(0..=crowd_steps)
  update(wanted) catch _ {}
  Disk.restart(each(0..10))
  expect_old_or_new()

  update(wanted)
  expect_finished_for_good()
}

test "a write or a sync can fail, and then the power during the second run" {
  set_time_limit(120s)
  wanted = set_up_crowd()
  Fs.failing_changes = [each(0..=crowd_steps)]
  update(wanted) catch _ {}
  expect_old_or_new()

  Fs.failing_changes = []
  Disk.power_loss_after = each(0..=crowd_steps)
  update(wanted) catch _ {}
  Disk.restart(each(0..3))
  expect_old_or_new()

  update(wanted)
  expect_finished_for_good()
}
