// The bytes of the table's file, which README.md describes: a header, and then the slots.
must not panic

import ./door { Flag, Hours, Record, Slot, Slots, Tag }
import ./rounds { Write }

const magic = "DOORTAB1"
const header_bytes = 16

// A slot is its flag and then its record. Its size divides a sector's, so none lies across two.
const slot_bytes = 16
const sector_bytes = 512
pub const slots_per_sector = sector_bytes / slot_bytes

pub const max_file_bytes = header_bytes + door.max_slots * slot_bytes

pub type Damage = not_a_table | too_large | wrong_size | unknown_flag(slot: Int)

pub Damage is Shown {
  fn text(self) -> LogLine {
    match self {
      :not_a_table => "it isn't a door's table"
      :too_large => "it's larger than a table of {door.max_slots} slots"
      :wrong_size => "its size doesn't match its header"
      :unknown_flag(slot) => "slot {slot} has an unknown flag"
    }
  }
}

// These three say what README.md does, without the constants and helpers that the code uses.
pub spec fn is_table(bytes: [u8]) -> Bool {
  32 <= bytes.size <= 16 + 16 * 4_194_304
    and bytes[..8] == "DOORTAB1".bytes
    and bytes.size == 16 + 16 * Int(bytes.load_be32(8))
    and every at in 0..bytes.size / 16 - 1 { bytes[16 + 16 * at] <= 2 }
}

pub spec fn slot_in(bytes: [u8], at: Int) -> Slot {
  from = 16 + 16 * at
  if at < 0 or from + 16 > bytes.size { return door.blank }
  flag: Flag = match bytes[from] {
    0 => :empty
    1 => :active
    else => :removed
  }

  hours = Hours { from: bytes.load_be16(from + 4), until: bytes.load_be16(from + 6) }
  Slot { flag, record: Record { tag: Tag { number: bytes.load_be64(from + 8) }, hours } }
}

// Whether the door reads these slots from a file of these bytes.
pub spec fn spells(bytes: [u8], slots: [Slot]) -> Bool {
  is_table(bytes)
    and bytes.size == 16 + 16 * slots.size
    and every at in 0..slots.size { slots[at] == slot_in(bytes, at) }
}

table flag_byte(flag: Flag) -> u8 {
  :empty   => 0
  :active  => 1
  :removed => 2
}

table flag_of(byte: u8) -> Flag? {
  0    => :empty
  1    => :active
  2    => :removed
  else => none
}

fn record_bytes(record: Record) -> List<u8> {
  var bytes: List<u8> = [0, 0, 0]
  bytes.put_be16(record.hours.from)
  bytes.put_be16(record.hours.until)
  bytes.put_be64(record.tag.number)
  bytes
}

fn decode_slot(bytes: [u8]) -> Slot? {
  require bytes.size == slot_bytes

  hours = Hours { from: bytes.load_be16(4), until: bytes.load_be16(6) }
  tag = Tag { number: bytes.load_be64(8) }
  Slot { flag: try flag_of(bytes[0]), record: Record { tag, hours } }
}

pub fn encode(slots: Slots) -> List<u8> {
  claim spells(result, slots)

  var bytes = copy magic.bytes
  bytes.put_be32(u32(slots.size))
  bytes.put_be32(0)
  for at, slot in slots {
    invariant bytes.size == 16 + 16 * at
      and bytes[..8] == magic.bytes
      and bytes.load_be32(8) == slots.size
    invariant every done in 0..at {
      bytes[16 + 16 * done] <= 2 and slots[done] == slot_in(bytes, done)
    }

    bytes.push(flag_byte(slot.flag))
    bytes.extend(record_bytes(slot.record))
  }

  bytes
}

pub fn decode(bytes: [u8]) -> Slots {
  claim succeeds == is_table(bytes)
  claim if succeeds { spells(bytes, result) }

  if bytes.size > max_file_bytes { fail Damage.too_large }
  if bytes.size < header_bytes or not bytes.starts_with(magic) { fail Damage.not_a_table }
  size = Int(bytes.load_be32(magic.size))
  if size == 0 or bytes.size != header_bytes + size * slot_bytes { fail Damage.wrong_size }

  var slots = List.filled(size, door.blank)
  for at in 0..size {
    from = header_bytes + at * slot_bytes
    slots[at] = decode_slot(bytes[from..from + slot_bytes]) else fail Damage.unknown_flag(at)
  }

  slots
}

// Bytes to write, and where in the file they go.
pub data Patch { offset: Int, bytes: List<u8> }

pub spec fn offset_of(at: Int, write: Write) -> Int {
  if write is :flag(_) { 16 + 16 * at } else { 17 + 16 * at }
}

pub spec fn bytes_of(write: Write) -> [u8] {
  claim result.size == if write is :flag(_) { 1 } else { 15 }

  match write {
    :flag(:empty) => [0]
    :flag(:active) => [1]
    :flag(:removed) => [2]
    :record(record) => [0, 0, 0]
      + big_endian_bytes(record.hours.from, 2)
      + big_endian_bytes(record.hours.until, 2)
      + big_endian_bytes(Int(record.tag.number), 8)
  }
}

pub fn patch(at: Size, write: Write) -> Patch {
  claim result.offset == offset_of(at, write) and result.bytes == bytes_of(write)

  // A flag is written alone, and a record touches no flag and no other slot.
  claim match write {
    :flag(_) => result.offset == 16 + 16 * at and result.bytes.size == 1
    :record(_) => result.offset == 17 + 16 * at and result.bytes.size == 15
  }

  offset = header_bytes + at * slot_bytes
  match write {
    :flag(flag) => Patch { offset, bytes: [flag_byte(flag)] }
    :record(record) => Patch { offset: offset + 1, bytes: record_bytes(record) }
  }
}

pub proof fn a_slot_reads_back(slot: Slot) {
  claim decode_slot([flag_byte(slot.flag)] + record_bytes(slot.record)) == slot
}
