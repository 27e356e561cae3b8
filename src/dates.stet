// Reads the date and time in a log's cell.
import scan { Scanner }
import time
import unicode
import ./cells { separators }
import ./events { MinuteOfDay }

// Whether the day or the month comes first in 03/01/2026.
pub type DateOrder = dmy | mdy

// Reads 2026-01-03, 2026/1/3, 3 Jan 2026 or January 3, 2026, and any time that follows. It reads
// 03/01/2026 only in a given order, since a guess could be overturned by a later row.
pub fn parse(cell: Str, order: DateOrder? = none) -> (time.Date, MinuteOfDay)? {
  var scanner = scan.new(cell)
  date = try eat_date(edit scanner, order)
  if scanner.is_at_end() { return (date, 0) }
  if not (scanner.eat(" ") or scanner.eat(", ") or scanner.eat("T")) { return none }
  (date, try parse_time(scanner.rest))
}

// The text may have spaces round it.
pub fn is_date(text: Str, order: DateOrder?) -> Bool {
  parse(unicode.trim(text), order) is not none
}

pub fn starts_with_iso_date(text: Str) -> Bool { time.Date.parse(text.first_bytes(10)) is not none }

// Whether the cell begins with three numbers, of which the last would be the year.
pub fn needs_order(cell: Str) -> Bool {
  var scanner = scan.new(cell)
  first = scanner.eat_while(digits)
  day_or_month(first) is not none and eat_two_more_numbers(edit scanner) is not none
}

const digits = ascii_set("0123456789")
const letters = ascii_set_where(byte => byte.is_letter())

fn eat_date(edit scanner: Scanner, order: DateOrder?) -> time.Date? {
  first = scanner.eat_while(digits)
  if first.is_empty() {
    month = try month_named(scanner.eat_while(letters))
    day = try day_or_month(try eat_after(edit scanner, " ", digits))
    return time.Date.of(try full_year(try eat_after(edit scanner, ", ", digits)), month, day)
  }

  if eat_after(edit scanner, " ", letters) is some(name) {
    year = try full_year(try eat_after(edit scanner, " ", digits))
    return time.Date.of(year, try month_named(name), try day_or_month(first))
  }

  (second, third) = try eat_two_more_numbers(edit scanner)
  if full_year(first) is some(year) {
    return time.Date.of(year, try day_or_month(second), try day_or_month(third))
  }

  (day, month) = match try order {
    :dmy => (first, second)
    :mdy => (second, first)
  }

  year = if third.size == 2 { 2000 + try third.to_int() } else { try full_year(third) }
  time.Date.of(year, try day_or_month(month), try day_or_month(day))
}

// The same mark has to come before both.
fn eat_two_more_numbers(edit scanner: Scanner) -> (Str, Str)? {
  mark = try ["/", ".", "-"].first_where(mark => scanner.rest.starts_with(mark))
  second = try eat_after(edit scanner, mark, digits)
  (second, try eat_after(edit scanner, mark, digits))
}

// The run of the set's characters that follows `mark`, or none if `mark` doesn't come next.
fn eat_after(edit scanner: Scanner, mark: Str, set: AsciiSet) -> Str? {
  if scanner.eat(mark) { scanner.eat_while(set) } else { none }
}

fn full_year(number: Str) -> Int? {
  if number.size == 4 { number.to_int() } else { none }
}

fn day_or_month(number: Str) -> Int? {
  if number.size <= 2 { number.to_int() } else { none }
}

fn month_named(word: Str) -> Int? {
  if word.size < 3 { return none }
  1 + try time.month_names.find_where(
    name => name.first_bytes(word.size).equals_no_case_ascii(word)
  )
}

// A time zone is ignored, since the time as it was written is the one that the writer lived.
pub fn parse_time(text: Str) -> MinuteOfDay? {
  if text.find_in(separators) is not none { return none }  // The row has the wrong separator.

  zone_at = text.bytes.find_where(byte => byte is 'Z' | '+' | '-') else text.size
  if not is_zone(text[zone_at..]) { return none }

  written = text[..zone_at].trim()
  half = Half.from_name(written.last_bytes(2).lower_ascii()) else {
    clock = try parse_clock(written)
    return clock.hour * 60 + clock.minute
  }

  clock = try parse_clock(unicode.trim(written[..written.size - 2]))
  (try hour_of_day(clock.hour, half)) * 60 + clock.minute
}

// The hour may have one digit.
fn parse_clock(text: Str) -> time.TimeOfDay? {
  if text.get(1) == ':' { time.TimeOfDay.parse("0{text}") } else { time.TimeOfDay.parse(text) }
}

type Half = am | pm

fn hour_of_day(on_dial: Int, half: Half) -> Int? {
  claim (result is not none) == (1 <= on_dial <= 12)

  // It's the one hour in that half of the day at which the hand points there.
  claim if result is some(hour) {
    (hour - on_dial) % 12 == 0 and if half == :am { 0 <= hour < 12 } else { 12 <= hour < 24 }
  }

  if not (1 <= on_dial <= 12) { return none }
  on_dial % 12 + if half == :pm { 12 } else { 0 }
}

const offset_characters = ascii_set("Z+-:0123456789")

// An offset, which may have a name after it, as in +0000 UTC or +01:00[Europe/Paris]. Anything else
// may be more of the row, or the end of a span such as 09:30-10:15 PM.
fn is_zone(text: [u8]) -> Bool {
  name = text[text.skip(0, offset_characters)..].trim()
  if name.ends_with("AM") or name.ends_with("PM") { return false }
  name.all(byte => byte is 'A'..='Z') or (name.starts_with("[") and name.ends_with("]"))
}
