// What several parts of the reader need to know about the cells of a log.
import csv { Separator }
import unicode

pub const byte_order_mark = "\u{feff}"
pub const separators = ascii_set(",;\t")

// A cell that a row leaves off, or that has no column, is blank.
pub fn cell_at(cells: [Text], column: Size?) -> Str {
  if column is some(at) and at < cells.size { unicode.trim(cells[at]) } else { "" }
}

pub fn one_line(text: Str) -> Text { text.words().list().join(" ") }

// What follows a line's first cell if that's quoted, and otherwise the whole line.
pub fn after_quoted_cell(line: Str) -> Str {
  var rest = line
  while rest.strip_prefix("\"") is some(quoted) { rest = quoted.cut('"').1 else "" }
  rest
}

// The first cell as it's written, the separator or line break that ends it, and what follows. This
// is for a log that may not be CSV, so it refuses nothing, but it has to end a cell where CSV does.
pub fn cut_cell(text: Str, separator: Separator) -> (Str, Str, Str) {
  outside = after_quoted_cell(from_opening_quote(text, separator) else text)
  at = outside.bytes.find_where(byte => byte == separator or byte == '\n')
    else return (text, "", "")
  end = text.size - outside.size + at
  (text[..end], text[end..end + 1], text[end + 1..])
}

// Returns none if the first cell isn't quoted. Spaces and tabs may come before its quote.
pub fn from_opening_quote(text: Str, separator: Separator) -> Str? {
  at = try text.bytes.find_where(byte => byte == separator or byte is not ' ' | '\t')
  if text[at] == '"' { text[at..] } else { none }
}
