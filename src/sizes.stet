// Reads the size in a log's cell.
import unicode
import ./events { Amount, EventSize }

pub table DecimalMark | before_fraction: Ascii | between_thousands: Ascii {
  point               | '.'                    | ','
  comma               | ','                    | '.'
}

// A bare number is tried first, so that a unit such as 00 can't take the end off a listed size.
pub fn parse(cell: Str, mark: DecimalMark? = none, unit: Str = "") -> EventSize? {
  if parse_number(cell, mark) is some(size) { return size }
  key = unicode.name_key(cell)
  parse_number(unicode.trim(try key.strip_suffix(unicode.name_key(unit))), mark)
}

// With no mark given, a number has a point and no thousands marks.
fn parse_number(cell: Str, mark: DecimalMark?) -> EventSize? {
  if mark is some(given) { parse_plain(try as_plain(cell, given)) } else { parse_plain(cell) }
}

// Rewrites 1,200.5 or 1.200,5 as 1200.5.
fn as_plain(cell: Str, mark: DecimalMark) -> Text? {
  (whole, fraction) = cell.cut(mark.before_fraction)
  groups = whole.split(mark.between_thousands).list()
  if groups.size > 1 and not are_thousands(groups) { return none }
  if fraction is some(places) { "{groups.join("")}.{places}" } else { groups.join("") }
}

// Nobody writes 500 as 0.500, so that's a fraction with the wrong mark.
fn are_thousands(groups: [Str]) -> Bool {
  first = groups[0].trim_prefix("+")
  1 <= first.size <= 3
    and first[0] != '0'
    and is_digits(first)
    and groups[1..].all(group => group.size == 3 and is_digits(group))
}

fn is_digits(text: Str) -> Bool { text.bytes.all(byte => byte.is_digit()) }

fn parse_plain(cell: Str) -> EventSize? {
  number = try cell.to_float()
  if not (0.0 <= number <= 9e12) { return none }

  // Other programs export sizes such as 0.30000000000000004, which have to be rounded.
  EventSize.of(try (Amount.read(cell) else Amount.from_float(number, :half_even)))
}

// Whether two cells could be one size with a thousands comma. `steps,10,432` can't be told from
// `film,1,300`, so both are read as a size and a label.
pub fn may_be_split(size: Str, next: Str) -> Bool {
  group = next.first_bytes(3)
  1 <= size.size <= 3
    and is_digits(size)
    and group.size == 3
    and is_digits(group)
    and next.get(3) is none | some(',' | '.')
}
