// With no header, a label that doesn't start with a quote is the rest of its line, which needn't be
// CSV. This finds those labels before the CSV reader does, so it has to end cells where that does.
import csv { Separator }
import ./cells { byte_order_mark, cut_cell, from_opening_quote }

const label_column = 3

// Makes each of those labels one quoted cell. Every line keeps its number.
pub fn in_quotes(log: Str, separator: Separator) -> Text {
  var rest = log.trim_prefix(byte_order_mark), column = 0
  var quoted = Text(log[..log.size - rest.size])
  while not rest.is_empty() {
    if column == label_column and from_opening_quote(rest, separator) is none {
      (label, later) = rest.cut('\n')
      quoted.add("\"{without_blank_cells(label, separator).replace("\"", "\"\"")}\"\n")
      (rest, column) = (later else "", 0)
    } else {
      (cell, ending, later) = cut_cell(rest, separator)
      quoted.add(cell)
      quoted.add(ending)
      (rest, column) = (later, if ending == "\n" { 0 } else { column + 1 })
    }
  }

  quoted
}

// This works from the end, since the label's own quotes needn't be in pairs.
fn without_blank_cells(label: Str, separator: Separator) -> Str {
  var kept = label
  while before_blank_cell(kept, separator) is some(shorter) { kept = shorter }
  kept
}

// Returns none unless the text ends with a separator and a blank cell, which may be quoted.
fn before_blank_cell(text: Str, separator: Separator) -> Str? {
  (before, last) = text.cut_last(separator)
  if (try last).is_blank() { return before }

  (opened, some(after)) = text.cut_last('"') else return none
  (outside, some(inside)) = opened.cut_last('"') else return none
  (earlier, some(indent)) = outside.cut_last(separator) else return none
  if indent.is_blank() and inside.is_blank() and after.is_blank() { earlier } else { none }
}
