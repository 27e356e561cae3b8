// Reads the date and time in a log's cell.
import time
import ./events { MinuteOfDay, separators }

// A time zone is ignored, since the time as it was written is the one that the writer lived.
pub fn parse(cell: Str) -> (time.Date, MinuteOfDay)? {
  if cell.find_in(separators) is not none { return none }  // The row has the wrong separator.

  date = try time.Date.parse(try cell.bytes.slice(0, 10))
  rest = cell.bytes[10..]
  if rest.is_empty() { return (date, 0) }
  if rest[0] is not ' ' | 'T' { return none }

  zoned = rest[1..]
  zone_at = zoned.find_where(byte => byte is 'Z' | '+' | '-') else zoned.size
  if not is_zone(zoned[zone_at..]) { return none }

  clock = try time.TimeOfDay.parse(zoned[..zone_at].trim())
  (date, clock.hour * 60 + clock.minute)
}

const offset_characters = ascii_set("Z+-:0123456789")

// An offset, which may have a name after it, as in +0000 UTC or +01:00[Europe/Paris]. Anything else
// may be more of the row, or the end of a span such as 09:30-10:15 PM.
fn is_zone(text: [u8]) -> Bool {
  name = text[text.skip(0, offset_characters)..].trim()
  if name.ends_with("AM") or name.ends_with("PM") { return false }
  name.all(byte => byte is 'A'..='Z') or (name.starts_with("[") and name.ends_with("]"))
}
