// What the models of whole commands share. They're all written from README.md and NOTES.md.
import server/scenarios { CommandResult, run_command }
import ../door { Slots }
import ../notation { hours_text, tag_text }

// A table's contents: the hours of each tag from 1 to 6, as they're printed.
pub type Listing = Map<Int, Text>

pub fn printed(number: Int) -> Text { number.zero_pad(8) }

pub fn wasnt_there(number: Int) -> Text { "doortable: {printed(number)} wasn't in the table\n" }

pub fn wont_fit(number: Int) -> Text { "doortable: {printed(number)} won't fit\n" }

pub fn already_worked(number: Int) -> Text {
  "doortable: {printed(number)} already worked, and still does; check that it's the new tag\n"
}

// What `show` prints, which has to be one line for each tag, in order.
pub fn shown_listing() -> Listing {
  shown = run_command("show t")
  listing = Map.of(shown.stdout.lines(), line => (Int(line[7] - '0'), "{line[9..]}"))
  lines = listing.keys().sorted().map(number => "{printed(number)} {listing[number]}\n")
  expect shown == CommandResult { stdout: lines.join("") }
  listing
}

pub fn expect_old_or_new(seen: Listing, before: Listing, after: Listing) {
  for number in 1..=6 {
    expect seen.get(number) == before.get(number) or seen.get(number) == after.get(number)
  }
}

// The line of a list that gives a tag these hours.
pub fn line_to_set(before: Listing, number: Int, hours: Str) -> Text {
  "{if before.has(number) { "change" } else { "add" }} {number} {hours}\n"
}

// The lines that name a table's stranded records. This has a search of its own, from README.md.
pub fn stranded_lines(slots: Slots) -> Text {
  var lines = ""
  for slot in slots {
    start = door.start(slot.record.tag, slots.size)
    stop = (slots[start..] + slots[..start]).first_where(other => {
      other.flag is :empty or (other.flag is :active and other.record.tag == slot.record.tag)
    })

    if slot.flag is :active and stop?.flag is not some(:active) {
      shown = "{tag_text(slot.record.tag)} {hours_text(slot.record.hours)}"
      lines.add("doortable: {shown} was stranded\n")
    }
  }

  lines
}
