// Works out whether commas, semicolons or tabs separate a log's cells.
import csv
import unicode
import ./cells { after_quoted_cell, separators }
import ./dates { DateOrder, is_date, starts_with_iso_date }

// Only the first separator counts, so that rows added later can't change how earlier ones are read.
pub fn separator_of(lines: [Str], order: DateOrder?) -> csv.Separator {
  for line in lines {
    if first_separator(line, order) is some(separator) { return separator }
  }

  ','
}

fn first_separator(line: Str, order: DateOrder?) -> csv.Separator? {
  rest = after_quoted_cell(after_date(line.trim(), order))
  match try rest.bytes.first_where(byte => separators.has(byte)) {
    ';' => ';'
    '\t' => '\t'
    else => ','
  }
}

const other_separators = ascii_set(";\t")

// Skips a date that a semicolon or a tab ends, since it may have commas in it. But a comma after
// 2026-01-03 has always ended the cell, and logs that are drawn mustn't change.
fn after_date(line: Str, order: DateOrder?) -> Str {
  end = line.find_in(other_separators) else return line
  cell = unicode.trim(line[..end])
  if not starts_with_iso_date(cell) and is_date(cell, order) { line[end..] } else { line }
}

// The comma in `3 Jan 2026, 9:30;a` can end the date or be part of it. With no header, a new first
// row could change which, so such a row has to be read as it would be by itself.
pub fn has_unclear_comma(line: Str, separator: csv.Separator, order: DateOrder?) -> Bool {
  first_separator(line, order) is some(own)
    and own != separator
    and dates.parse(unicode.trim(line).cut(',').0, order) is not none
}
