// Finds the rows of a log. It skips those that are blank, and refuses those with broken quotes.
import csv { Separator }
import ./dates { DateOrder, is_date }

pub data BadRow { line: Int, problem: Problem }

pub table Problem | message: Str {
  bad_quotes      | "a quoted cell isn't closed properly"
  bad_date        | "expected a date such as 2026-03-14 or 2026-03-14 09:30"
  no_date_order   | "say whether the day or the month comes first, with --date-order dmy or mdy"
  unclear_comma   | "the comma may or may not end the date's cell, so put that cell in quotes"
  bad_time        | "expected a time such as 9:30, 21:30 or 9:30 PM"
  bad_size        | "expected a size from 0 to 9,000,000,000,000, such as 320 or 2.5"
  bad_comma_size  | "expected a size from 0 to 9.000.000.000.000, such as 320 or 2,5"
  too_many_cells  | "there are more cells than the header has"
}

// A log may have a quote inside a plain cell, and spaces round a quoted one.
pub fn as_strict_csv(log: Str, separator: Separator) -> Text {
  csv.repair(log, separator, csv.Leniency { quotes: :allow_bare, trim_around_quotes: true })
}

pub type Rows {
  reader: csv.Reader,
  pub readonly separator: Separator,
  order: DateOrder?,
  pub readonly count: Size = 0,  // How many have been found so far.
}

pub fn Rows.new(strict_csv: Str, separator: Separator, order: DateOrder?) -> Rows {
  Rows { reader: csv.reader(strict_csv, separator), separator, order }
}

// Moves on to the next row, or returns false if there are no more.
pub fn Rows.next(edit self) -> Bool {
  claim if succeeds {
    @count == old @count + if result { 1 } else { 0 }
  }

  while @reader.next() catch _ { fail @refusal(:bad_quotes) } {
    if @reader.row.all(cell => cell.is_blank()) { continue }
    @count += 1
    if @reader.row.any(cell => has_taken_a_row(cell, @separator, @order)) {
      fail @refusal(:bad_quotes)
    }

    return true
  }

  false
}

pub fn Rows.cells(self) -> [Text] { @reader.row }

// The line that the row starts on, counted from 1.
pub fn Rows.line(self) -> Size { @reader.line }

pub fn Rows.refusal(self, problem: Problem) -> BadRow { BadRow { line: @line(), problem } }

// A quote that's left open runs on to the next quote, which can make valid CSV. What tells it from
// a label on several lines is that it has taken in a row's date.
fn has_taken_a_row(cell: Str, separator: Separator, order: DateOrder?) -> Bool {
  cell.has('\n')
    and cell.lines().any(line => has_date(line.split(separator).list(), separator, order))
}

// Commas cut January 3, 2026 in two, so each part is also tried with the one before it.
fn has_date(parts: [Str], separator: Separator, order: DateOrder?) -> Bool {
  for at, part in parts {
    if is_date(part, order) { return true }
    if separator == ',' and at > 0 and is_date("{parts[at - 1]},{part}", order) { return true }
  }

  false
}
