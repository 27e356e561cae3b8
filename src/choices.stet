// Picks out the columns and the rows of an export that the options ask for.
import unicode
import ./events { Columns, cell_at }

// A field that has no name here is in its usual column, if there is one. A time has none.
pub data Choices {
  date: Text? = none,
  time: Text? = none,
  kind: Text? = none,
  size: Text? = none,
  label: Text? = none,
  only: List<Text> = [],  // Each is a column's name, which may be followed by = and a cell.
}

pub fn Choices.names_a_column(self) -> Bool { self != Choices {} }

pub data MissingColumn { name: Text, header: List<Text> }

pub fn Choices.columns_in(self, header: [Text]) -> Columns {
  Columns {
    date: needed(header, @date else "date"),
    time: if @time is some(name) { needed(header, name) } else { none },
    kind: named_or_usual(header, @kind, "kind"),
    size: named_or_usual(header, @size, "size"),
    label: named_or_usual(header, @label, "label"),
    count: header.size,
    tests: @only.map(written => test_of(header, written)),
  }
}

fn named_or_usual(header: [Text], chosen: Text?, usual: Str) -> Size? {
  if chosen is some(name) { needed(header, name) } else { find(header, usual) }
}

fn needed(header: [Text], name: Str) -> Size {
  find(header, name) else fail MissingColumn { name, header }
}

fn find(header: [Text], name: Str) -> Size? {
  header.find_where(heading => unicode.name_key(heading) == unicode.name_key(name))
}

// With no key, any cell passes that isn't blank.
pub data CellTest { column: Size, key: Text? }

fn test_of(header: [Text], written: Str) -> CellTest {
  (name, wanted) = written.cut('=')
  CellTest { column: needed(header, name), key: wanted.map(cell => unicode.name_key(cell)) }
}

fn CellTest.passes(self, cells: [Text]) -> Bool {
  cell = cell_at(cells, @column)
  if @key is some(key) { unicode.name_key(cell) == key } else { not cell.is_blank() }
}

// A row has to pass at least one test on each column that's tested.
pub fn is_kept(cells: [Text], tests: [CellTest]) -> Bool {
  tests.all(one => tests.any(other => other.column == one.column and other.passes(cells)))
}
