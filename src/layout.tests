import codec
import ./samples { drawn }

test "the bytes are those that README.md describes" {
  record = Record { tag: Tag { number: 0x04a1_b2c3 }, hours: Hours { from: 420, until: 1320 } }
  expect codec.hex(encode([Slot { flag: :active, record }, Slot { ..door.blank, flag: :removed }]))
    == "444f4f52544142310000000200000000"
      + "0100000001a405280000000004a1b2c3"
      + "02000000000000000000000000000000"
}

test "a table reads back" (slots: Slots) { expect decode(encode(slots)) == slots }

test "a damaged table is refused" {
  var bytes = encode(drawn("a0=7 x ."))
  expect decode("add 1 07:00-22:00\n") fails :not_a_table
  expect decode(bytes[..15]) fails :not_a_table
  expect decode(bytes[..48]) fails :wrong_size
  expect decode(bytes + [0]) fails :wrong_size
  expect decode(concat([magic, [0; 8]])) fails :wrong_size
  bytes[32] = 3
  expect decode(bytes) fails :unknown_flag(1)
}
