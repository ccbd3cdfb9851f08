// How people write tags and hours.
import ./door { Hours, Tag }

const minutes_per_day = 24 * 60

// Reads a hexadecimal number, as printed on a tag. Case and leading zeros don't matter.
pub fn parse_tag(text: Str) -> Tag? { Tag { number: try text.parse_digits_u64(16) } }

pub fn tag_text(tag: Tag) -> Text { tag.number.hex(8) }

fn time_text(minutes: Int) -> Text { "{(minutes / 60).zero_pad(2)}:{(minutes % 60).zero_pad(2)}" }

pub fn hours_text(hours: Hours) -> Text { "{time_text(hours.from)}-{time_text(hours.until)}" }

// Reads just what `time_text` writes, such as "07:30" or "1092:15", as minutes after midnight.
fn parse_time(text: Str) -> u16? {
  (hour, some(minute)) = text.cut(':') else return none
  if hour.size < 2 or (hour.size > 2 and hour[0] == '0') or minute.size != 2 { return none }
  (hours, minutes) = (try u16.of(try hour.parse_digits(10)), try minute.parse_digits(10))
  if minutes > 59 { return none }
  u16.of(Int(hours) * 60 + minutes)
}

// Reads any hours that `show` can print. They needn't be times of day, since another program may
// have stored any two numbers, and a register has to be able to keep those.
pub fn parse_stored_hours(text: Str) -> Hours? {
  (first, some(second)) = text.cut('-') else return none
  Hours { from: try parse_time(first), until: try parse_time(second) }
}

// Reads hours that a tag may be given, such as "07:00-22:00". Equal times are refused, since they
// could mean always or never.
pub fn parse_hours(text: Str) -> Hours? {
  hours = try parse_stored_hours(text)
  is_in_day = hours.from < minutes_per_day and hours.until <= minutes_per_day
  if is_in_day and hours.from != hours.until { hours } else { none }
}
