// With no header, all that follows the size is the label. It's written in one of two ways:
// - A typed label doesn't start with a quote. It's the rest of its line, which needn't be CSV, so
//   `quote_typed_labels` makes it one cell before the CSV reader sees it.
// - A quoted label is CSV, and may be several cells. `join_quoted_label` makes them one afterwards.
// Either loses the blank cells at its end, since a spreadsheet pads every row to its longest.
import csv { Separator }
import ./cells { byte_order_mark, cut_cell, from_opening_quote }
import ./columns { Field }

const label_column = Int(Field.label)

// Every line keeps its number, and a quoted label is left as it is.
pub fn quote_typed_labels(log: Str, separator: Separator) -> Text {
  var rest = log.trim_prefix(byte_order_mark), column = 0
  var quoted = Text(log[..log.size - rest.size])
  while not rest.is_empty() {
    if column == label_column and from_opening_quote(rest, separator) is none {
      (typed, later) = rest.cut('\n')
      quoted.add("\"{without_padding(typed, separator).replace("\"", "\"\"")}\"\n")
      (rest, column) = (later else "", 0)
    } else {
      (cell, ending, later) = cut_cell(rest, separator)
      quoted.add(cell)
      quoted.add(ending)
      (rest, column) = (later, if ending == "\n" { 0 } else { column + 1 })
    }
  }

  quoted
}

// A typed label can't be split into cells, since its quotes needn't be in pairs. So this works back
// from its end.
fn without_padding(typed: Str, separator: Separator) -> Str {
  var kept = typed
  while before_blank_cell(kept, separator) is some(shorter) { kept = shorter }
  kept
}

// Returns none unless the text ends with a separator and a blank cell, which may be quoted.
fn before_blank_cell(text: Str, separator: Separator) -> Str? {
  (before, last) = text.cut_last(separator)
  if (try last).is_blank() { return before }

  (opened, some(after)) = text.cut_last('"') else return none
  (outside, some(inside)) = opened.cut_last('"') else return none
  (earlier, some(indent)) = outside.cut_last(separator) else return none
  if indent.is_blank() and inside.is_blank() and after.is_blank() { earlier } else { none }
}

// Takes a row from the CSV reader. Only a quoted label can still have cells after it.
pub fn join_quoted_label(row: [Text], separator: Separator) -> List<Text> {
  if row.size <= label_column + 1 { return copy row }
  parts = row[label_column..]
  last = parts.find_last_where(cell => not cell.is_blank()) else 0
  var joined = copy row[..label_column]
  joined.push(parts[..=last].join("{Char(separator)}"))
  joined
}
