// The door's table, and how the door searches it.

// The number that a key tag sends.
pub data Tag { number: u64 }

// When a tag opens the door, in minutes after midnight.
pub data Hours { from: u16, until: u16 }

pub data Record { tag: Tag, hours: Hours }

// A search stops at an empty slot, and passes over a removed one.
pub type Flag = empty | active | removed

// The record only means something while the slot is active.
pub data Slot { flag: Flag, record: Record }

// A table is held in memory, on a machine that the door may share.
pub const max_slots = 4_194_304

pub type Slots = List<Slot> where 1 <= it.size <= max_slots

pub const blank = Slot {
  flag: :empty,
  record: Record { tag: Tag { number: 0 }, hours: Hours { from: 0, until: 0 } },
}

pub fn Slot.opens_for(self, tag: Tag) -> Bool { @flag is :active and @record.tag == tag }

// The slot where the search for a tag starts, in a table of `size` slots.
pub fn start(tag: Tag, size: Size) -> Size {
  require size > 0
  claim result < size

  // This is README.md's formula. Every claim about a search relies on it.
  claim result == i128(tag.number) * 0x9e37_79b9_7f4a_7c15 % (1 << 64) / (1 << 32) % size

  Int((tag.number *% 0x9e37_79b9_7f4a_7c15) >> 32) % size
}

// The slot that a search reads after `at`.
pub fn next(at: Size, size: Size) -> Size {
  require at < size

  if at + 1 < size { at + 1 } else { 0 }
}

// What the door answers for a tag. Every claim about the door is in these terms.
pub spec fn answer(slots: Slots, tag: Tag) -> Hours? {
  scan(slots, tag, start(tag, slots.size), slots.size)
}

// The rest of a search that has come to slot `at`, and gives up after `left` more slots.
pub spec fn scan(slots: [Slot], tag: Tag, at: Int, left: Int) -> Hours? {
  decreases left
  claim result is none or any slot in slots { slot.flag is :active and slot.record.tag == tag }

  if left <= 0 or not (0 <= at < slots.size) { return none }
  slot = slots[at]
  if slot.flag is :empty { return none }
  if slot.flag is :active and slot.record.tag == tag { return slot.record.hours }
  scan(slots, tag, if at + 1 == slots.size { 0 } else { at + 1 }, left - 1)
}

// The slot in which the door finds a tag.
pub fn locate(slots: Slots, tag: Tag) -> Size? {
  claim match result {
    some(found) => found < slots.size and answer(slots, tag) == slots[found].record.hours
    none => answer(slots, tag) is none
  }

  claim if result is some(found) {
    slots[found].flag is :active and slots[found].record.tag == tag
  }

  var at = start(tag, slots.size)
  for step in 0..slots.size {
    invariant answer(slots, tag) == scan(slots, tag, at, slots.size - step)

    if slots[at].flag is :empty { return none }
    if slots[at].opens_for(tag) { return at }
    at = next(at, slots.size)
  }

  none
}

pub fn find(slots: Slots, tag: Tag) -> Hours? {
  claim result == answer(slots, tag)

  slots[try locate(slots, tag)].record.hours
}

// The slots that have this flag.
pub fn positions(slots: Slots, flag: Flag) -> List<Size> {
  var found = List<Size>()
  for at, slot in slots {
    if slot.flag == flag { found.push(at) }
  }

  found
}

// How many slots a search passes over before it comes to the record at `at`.
pub fn slots_passed(slots: Slots, at: Size) -> Size {
  require at < slots.size

  (at - start(slots[at].record.tag, slots.size)).floor_mod(slots.size)
}

// The slots that are active though the door never finds them, because an earlier copy of the tag or
// an empty slot ends the search first. An update that was cut short leaves such slots.
pub fn hidden(slots: Slots) -> List<Size> {
  var found = List<Size>()
  for at, slot in slots {
    if slot.flag is :active and locate(slots, slot.record.tag) != at { found.push(at) }
  }

  found
}

// The records that the door can find, one for each tag, in the order of their slots.
pub fn records(slots: Slots) -> List<Record> {
  claim every record in result { answer(slots, record.tag) == record.hours }
  claim every tag: Tag {
    answer(slots, tag) is none or any record in result { record.tag == tag }
  }

  claim result.all_distinct(record => record.tag)

  var found = List<Record>()
  for at, slot in slots {
    invariant every record in found {
      answer(slots, record.tag) == record.hours
        and locate(slots, record.tag) is some(place)
        and place < at
    }

    invariant every tag: Tag {
      if locate(slots, tag) is some(place) and place < at {
        any record in found { record.tag == tag }
      }
    }

    invariant found.all_distinct(record => record.tag)

    if slot.flag is :active and locate(slots, slot.record.tag) == at { found.push(slot.record) }
  }

  found
}

// The most slots that the door has to read for any tag, whether or not it's in the table.
pub fn longest_scan(slots: Slots) -> Int {
  first_empty = slots.find_where(slot => slot.flag is :empty) else return slots.size
  var longest = 0, run = 0
  for step in 1..slots.size {
    run = if slots[(first_empty + step) % slots.size].flag is :empty { 0 } else { run + 1 }
    longest = max(longest, run)
  }

  longest + 1
}
