// Decides whether a log's first row is a header.
import csv { Separator }
import ./cells { byte_order_mark, cut_cell, from_opening_quote }
import ./columns { Choices, plain_name }
import ./dates { DateOrder, is_date, starts_with_iso_date }

// Unless an option names a column, a row that starts with a date is an event, even if its kind or
// label is the word "date".
pub fn starts_with_header(
  log: Str,
  separator: Separator,
  choices: Choices,
  order: DateOrder?,
) -> Bool {
  if choices.names_a_column() { return true }
  row = first_row(log, separator)
  row.map(plain_name).has("date") and not starts_with_date(row, order)
}

fn starts_with_date(row: [Text], order: DateOrder?) -> Bool {
  starts_with_iso_date(row[0].trim()) or is_date(row[0], order)
}

// The first row that isn't blank. The CSV reader would refuse a misplaced quote, which may be part
// of a label if the row isn't a header.
fn first_row(log: Str, separator: Separator) -> List<Text> {
  var rest = log.trim_prefix(byte_order_mark), row = List<Text>()
  while not rest.is_empty() {
    (cell, ending, later) = cut_cell(rest, separator)
    row.push(without_quotes(cell, separator))
    rest = later
    if ending != "\n" { continue }
    if row.any(read => not read.is_blank()) { break }
    row.clear()
  }

  row
}

fn without_quotes(cell: Str, separator: Separator) -> Str {
  quoted = from_opening_quote(cell, separator) else return cell
  quoted[1..].trim().trim_suffix("\"")
}
