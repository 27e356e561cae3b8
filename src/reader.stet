// Reads a log, which is CSV with a row for each event: its date, kind, size and label.
import csv { Separator }
import time
import ./cells { cell_at, one_line }
import ./columns { Choices, Columns, usual_columns }
import ./dates { DateOrder }
import ./events { Event, EventSize, MinuteOfDay, is_in_order }
import ./header { starts_with_header }
import ./labels
import ./rows { Problem, Rows, as_strict_csv }
import ./separator { has_unclear_comma, separator_of }
import ./sizes { DecimalMark }

// The events are in order of time, and those at the same time keep the order of their rows.
pub data EventLog {
  events: List<Event>,
  left_out: Size = 0,  // How many rows `--only` didn't keep.
  ignored_columns: List<Text> = [],
  suspect_lines: List<Int> = [],  // The rows whose size may have been split at a thousands comma.
}

// What the options say about how a log is written. None of it is ever guessed from the rows.
pub data Format {
  choices: Choices = Choices {},
  date_order: DateOrder? = none,
  decimal: DecimalMark? = none,
  unit: Text = "",
}

pub fn parse(written: Str, format: Format = Format {}) -> EventLog {
  claim if succeeds { is_in_order(result.events) }

  text = with_plain_line_ends(written)
  separator = separator_of(text.lines(), format.date_order)
  var log = if starts_with_header(text, separator, format.choices, format.date_order) {
    read_with_header(text, separator, format)
  } else {
    read_without_header(text, separator, format)
  }

  log.events.sort_by_int(event => event.date.day_number() * 1440 + event.minute)
  log
}

// Any CR ends a line. Reading one as a space would turn the next row into part of a label.
fn with_plain_line_ends(text: Str) -> Text {
  text.replace("\r\r\n", "\n").replace("\r\n", "\n").replace("\r", "\n")
}

fn read_with_header(text: Str, separator: Separator, format: Format) -> EventLog {
  strict = as_strict_csv(text, separator)
  var rows = Rows.new(strict, separator, format.date_order), log = EventLog { events: [] }
  if not rows.next() { return log }
  columns = format.choices.columns_in(rows.cells())
  log.ignored_columns = format.choices.ignored_in(rows.cells(), columns)

  while rows.next() {
    // No row goes missing: each is the header, is an event or is counted as left out.
    invariant rows.count == 1 + log.events.size + log.left_out

    if rows.cells().size > columns.count { fail rows.refusal(:too_many_cells) }
    if columns.keeps(rows.cells()) {
      log.add_event(rows.cells(), columns, format, rows)
    } else {
      log.left_out += 1
    }
  }

  log
}

fn read_without_header(text: Str, separator: Separator, format: Format) -> EventLog {
  lines = text.lines()
  strict = as_strict_csv(labels.quote_typed_labels(text, separator), separator)
  var rows = Rows.new(strict, separator, format.date_order), log = EventLog { events: [] }
  while rows.next() {
    invariant rows.count == log.events.size and log.left_out == 0  // No row goes missing.

    log.add_event(labels.join_quoted_label(rows.cells(), separator), usual_columns, format, rows)
    if has_unclear_comma(lines[rows.line() - 1], separator, format.date_order) {
      fail rows.refusal(:unclear_comma)
    }
  }

  log
}

// The cells are those of the row that `rows` is at.
fn EventLog.add_event(edit self, cells: [Text], columns: Columns, format: Format, rows: Rows) {
  claim if succeeds {
    @events.size == old @events.size + 1 and @left_out == old @left_out
  }

  event = parse_row(cells, columns, format) catch problem { fail rows.refusal(problem) }
  @events.push(event)
  if rows.separator == ',' and may_have_split_size(cells, columns) {
    @suspect_lines.push(rows.line())
  }
}

fn parse_row(cells: [Text], columns: Columns, format: Format) -> Event {
  (date, minute) = parse_date(cell_at(cells, columns.date), format.date_order)
  var event = Event { date, minute, label: one_line(cell_at(cells, columns.label)) }

  clock = cell_at(cells, columns.time)
  if not clock.is_blank() {
    event.minute = dates.parse_time(clock) else fail Problem.bad_time
  }

  kind = one_line(cell_at(cells, columns.kind))
  if not kind.is_empty() { event.kind = kind }

  size = cell_at(cells, columns.size)
  if not size.is_empty() { event.size = parse_size(size, format) }

  event
}

fn parse_date(cell: Str, order: DateOrder?) -> (time.Date, MinuteOfDay) {
  if dates.parse(cell, order) is some(when) { return when }
  if order is none and dates.needs_order(cell) { fail Problem.no_date_order }
  fail Problem.bad_date
}

fn parse_size(cell: Str, format: Format) -> EventSize {
  if sizes.parse(cell, format.decimal, format.unit) is some(size) { return size }
  if format.decimal == :comma { fail Problem.bad_comma_size }
  fail Problem.bad_size
}

fn may_have_split_size(cells: [Text], columns: Columns) -> Bool {
  at = columns.size else return false
  columns.label == at + 1 and sizes.may_be_split(cell_at(cells, at), cell_at(cells, columns.label))
}
