// What several parts of the reader need to know about the cells of a log.
import unicode

pub const separators = ascii_set(",;\t")

// A cell that a row leaves off, or that has no column, is blank.
pub fn cell_at(cells: [Text], column: Size?) -> Str {
  if column is some(at) and at < cells.size { unicode.trim(cells[at]) } else { "" }
}

pub fn one_line(text: Str) -> Text { text.words().list().join(" ") }

// What follows a line's first cell if that's quoted, and otherwise the whole line.
pub fn after_quoted_cell(line: Str) -> Str {
  var rest = line
  while rest.strip_prefix("\"") is some(quoted) { rest = quoted.cut('"').1 else "" }
  rest
}
