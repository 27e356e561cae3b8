// Reads a log, which is CSV with a row for each event: its date, kind, size and label.
import csv
import time
import ./cells { cell_at, one_line }
import ./columns { Choices, Columns, usual_columns }
import ./dates { DateOrder, is_date }
import ./events { Event, EventSize, MinuteOfDay, is_in_order }
import ./header { starts_with_header }
import ./labels
import ./separator { has_unclear_comma, separator_of }
import ./sizes { DecimalMark }

// The events are in order of time, and those at the same time keep the order of their rows.
pub data EventLog {
  events: List<Event>,
  left_out: Size = 0,  // How many rows `--only` didn't keep.
  ignored_columns: List<Text> = [],
  suspect_lines: List<Int> = [],  // The rows whose size may have been split at a thousands comma.
}

// What the options say about how a log is written. None of it is ever guessed from the rows.
pub data Format {
  choices: Choices = Choices {},
  date_order: DateOrder? = none,
  decimal: DecimalMark? = none,
  unit: Text = "",
}

pub data BadRow { line: Int, problem: Problem }

pub table Problem | message: Str {
  bad_quotes      | "a quoted cell isn't closed properly"
  bad_date        | "expected a date such as 2026-03-14 or 2026-03-14 09:30"
  no_date_order   | "say whether the day or the month comes first, with --date-order dmy or mdy"
  unclear_comma   | "the comma may or may not end the date's cell, so put that cell in quotes"
  bad_time        | "expected a time such as 9:30, 21:30 or 9:30 PM"
  bad_size        | "expected a size from 0 to 9,000,000,000,000, such as 320 or 2.5"
  bad_comma_size  | "expected a size from 0 to 9.000.000.000.000, such as 320 or 2,5"
  too_many_cells  | "there are more cells than the header has"
}

pub fn parse(written: Str, format: Format = Format {}) -> EventLog {
  claim if succeeds { is_in_order(result.events) }

  order = format.date_order
  text = with_plain_line_ends(written)
  lines = text.lines()
  separator = separator_of(lines, order)
  has_header = starts_with_header(text, separator, format.choices, order)
  leniency = csv.Leniency { quotes: :allow_bare, trim_around_quotes: true }
  strict = csv.repair(
    if has_header { text } else { labels.quote_typed_labels(text, separator) },
    separator,
    leniency,
  )
  var reader = csv.reader(strict, separator), log = EventLog { events: [] }
  var header: Columns? = none
  spec var rows = 0
  while reader.next() catch _ { fail BadRow { line: reader.line, problem: :bad_quotes } } {
    // No row goes missing: each is the header, is an event or is counted as left out.
    invariant rows == log.events.size + log.left_out + if header is none { 0 } else { 1 }

    if reader.row.all(cell => cell.is_blank()) { continue }
    spec rows += 1
    if reader.row.any(cell => has_taken_a_row(cell, separator, order)) {
      fail BadRow { line: reader.line, problem: :bad_quotes }
    }

    if header is none and has_header {
      columns = format.choices.columns_in(reader.row)
      log.ignored_columns = format.choices.ignored_in(reader.row, columns)
      header = columns
      continue
    }

    // Without a header the label comes last, so it takes in any cells that follow it.
    cells = if header is none {
      labels.join_quoted_label(reader.row, separator)
    } else {
      copy reader.row
    }

    columns = header else usual_columns
    if cells.size > columns.count { fail BadRow { line: reader.line, problem: :too_many_cells } }
    if not columns.keeps(cells) {
      log.left_out += 1
      continue
    }

    event = parse_row(cells, columns, format) catch problem {
      fail BadRow { line: reader.line, problem }
    }

    if header is none and has_unclear_comma(lines[reader.line - 1], separator, order) {
      fail BadRow { line: reader.line, problem: :unclear_comma }
    }

    log.events.push(event)
    if separator == ',' and may_have_split_size(cells, columns) {
      log.suspect_lines.push(reader.line)
    }
  }

  log.events.sort_by_int(event => event.date.day_number() * 1440 + event.minute)
  log
}

// Any CR ends a line. Reading one as a space would turn the next row into part of a label.
fn with_plain_line_ends(text: Str) -> Text {
  text.replace("\r\r\n", "\n").replace("\r\n", "\n").replace("\r", "\n")
}

// A quote that's left open runs on to the next quote, which can make valid CSV. What tells it from
// a label on several lines is that it has taken in a row's date.
fn has_taken_a_row(cell: Str, separator: csv.Separator, order: DateOrder?) -> Bool {
  cell.has('\n')
    and cell.lines().any(line => has_date(line.split(separator).list(), separator, order))
}

// Commas cut January 3, 2026 in two, so each part is also tried with the one before it.
fn has_date(parts: [Str], separator: csv.Separator, order: DateOrder?) -> Bool {
  for at, part in parts {
    if is_date(part, order) { return true }
    if separator == ',' and at > 0 and is_date("{parts[at - 1]},{part}", order) { return true }
  }

  false
}

fn parse_row(cells: [Text], columns: Columns, format: Format) -> Event {
  (date, minute) = parse_date(cell_at(cells, columns.date), format.date_order)
  var event = Event { date, minute, label: one_line(cell_at(cells, columns.label)) }

  clock = cell_at(cells, columns.time)
  if not clock.is_blank() {
    event.minute = dates.parse_time(clock) else fail Problem.bad_time
  }

  kind = one_line(cell_at(cells, columns.kind))
  if not kind.is_empty() { event.kind = kind }

  size = cell_at(cells, columns.size)
  if not size.is_empty() { event.size = parse_size(size, format) }

  event
}

fn parse_date(cell: Str, order: DateOrder?) -> (time.Date, MinuteOfDay) {
  if dates.parse(cell, order) is some(when) { return when }
  if order is none and dates.needs_order(cell) { fail Problem.no_date_order }
  fail Problem.bad_date
}

fn parse_size(cell: Str, format: Format) -> EventSize {
  if sizes.parse(cell, format.decimal, format.unit) is some(size) { return size }
  if format.decimal == :comma { fail Problem.bad_comma_size }
  fail Problem.bad_size
}

fn may_have_split_size(cells: [Text], columns: Columns) -> Bool {
  at = columns.size else return false
  columns.label == at + 1 and sizes.may_be_split(cell_at(cells, at), cell_at(cells, columns.label))
}
