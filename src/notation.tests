test parse_tag {
  "04A1b2c3"          => Tag { number: 0x04a1_b2c3 }
  "0"                 => Tag { number: 0 }
  "ffffffffffffffff"  => Tag { number: 0xffff_ffff_ffff_ffff }
  "10000000000000000" => none
  ""                  => none
  "-1"                => none
  "0x1"               => none
}

test parse_hours {
  "07:00-22:30"  => Hours { from: 420, until: 1350 }
  "00:00-24:00"  => Hours { from: 0, until: 1440 }
  "22:00-06:00"  => Hours { from: 1320, until: 360 }
  "07:00-07:00"  => none
  "24:00-06:00"  => none
  "07:00-24:01"  => none
  "07:60-22:00"  => none
  "7:00-22:00"   => none
  "+7:00-22:00"  => none
  "07:00"        => none
  "007:00-22:00" => none
  "25:00-06:00"  => none
}

test "a tag reads back" (tag: Tag) { expect parse_tag(tag_text(tag)) == tag }

test "every time of day reads back" {
  for minutes in 0..=minutes_per_day { expect parse_time(time_text(minutes)) == u16(minutes) }
}

test "any stored hours read back" (hours: Hours) {
  expect parse_stored_hours(hours_text(hours)) == hours
}

test parse_stored_hours {
  "00:00-00:00"   => Hours { from: 0, until: 0 }
  "24:00-1092:15" => Hours { from: 1440, until: 65535 }
  "24:00-1092:16" => none
  "07:60-22:00"   => none
  "7:00-22:00"    => none
  "007:00-22:00"  => none
  "07:0-22:00"    => none
  "07:000-22:00"  => none
}
