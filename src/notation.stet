// How people write tags and hours.
import ./door { Hours, Tag }

const minutes_per_day = 24 * 60

// Reads a hexadecimal number, as printed on a tag. Case and leading zeros don't matter.
pub fn parse_tag(text: Str) -> Tag? { Tag { number: try text.parse_digits_u64(16) } }

pub fn tag_text(tag: Tag) -> Text { tag.number.hex(8) }

// Reads "07:30" as minutes after midnight.
fn parse_time(text: Str) -> u16? {
  (hour, some(minute)) = text.cut(':') else return none
  if hour.size != 2 or minute.size != 2 { return none }
  (hours, minutes) = (try hour.parse_digits(10), try minute.parse_digits(10))
  if hours > 24 or minutes > 59 or hours * 60 + minutes > minutes_per_day { return none }
  u16(hours * 60 + minutes)
}

// Reads "07:00-22:00". Equal times are refused, since they could mean always or never.
pub fn parse_hours(text: Str) -> Hours? {
  (first, some(second)) = text.cut('-') else return none
  hours = Hours { from: try parse_time(first), until: try parse_time(second) }
  if hours.from == minutes_per_day or hours.from == hours.until { return none }
  hours
}

fn time_text(minutes: Int) -> Text { "{(minutes / 60).zero_pad(2)}:{(minutes % 60).zero_pad(2)}" }

pub fn hours_text(hours: Hours) -> Text { "{time_text(hours.from)}-{time_text(hours.until)}" }

fn parse_stored_time(text: Str) -> u16? {
  (hour, some(minute)) = text.cut(':') else return none
  (hours, minutes) = (try u16.of(try hour.parse_digits(10)), try u8.of(try minute.parse_digits(10)))
  u16.of(Int(hours) * 60 + minutes)
}

// Reads whatever `hours_text` writes, since another program may have stored any two numbers.
pub fn parse_stored_hours(text: Str) -> Hours? {
  (first, some(second)) = text.cut('-') else return none
  hours = Hours { from: try parse_stored_time(first), until: try parse_stored_time(second) }
  if hours_text(hours) == text { hours } else { none }
}
