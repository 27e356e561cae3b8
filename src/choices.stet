// Picks out the columns and the rows of an export that the options ask for.
import unicode
import ./cells { cell_at }
import ./reader { Columns }

// A field that has no name here is in its usual column, if there is one. A time has none.
pub data Choices {
  date: Text? = none,
  time: Text? = none,
  kind: Text? = none,
  size: Text? = none,
  label: Text? = none,
  only: List<Text> = [],  // Each is a column's name, which may be followed by = and a cell.
}

pub fn Choices.names_a_column(self) -> Bool { self != Choices {} }

pub data MissingColumn { name: Text, header: List<Text> }

pub fn Choices.columns_in(self, header: [Text]) -> Columns {
  Columns {
    date: needed(header, @date else "date"),
    time: if @time is some(name) { needed(header, name) } else { none },
    kind: named_or_usual(header, @kind, "kind"),
    size: named_or_usual(header, @size, "size"),
    label: named_or_usual(header, @label, "label"),
    count: header.size,
    tests: tests_of(header, @only),
  }
}

fn named_or_usual(header: [Text], chosen: Text?, usual: Str) -> Size? {
  if chosen is some(name) { needed(header, name) } else { find(header, usual) }
}

fn needed(header: [Text], name: Str) -> Size {
  find(header, name) else fail MissingColumn { name, header }
}

fn find(header: [Text], name: Str) -> Size? {
  header.find_where(heading => unicode.name_key(heading) == unicode.name_key(name))
}

// All that `--only` allows in one column. A row is looked up once, however many cells are named.
pub data CellTest { keys: Set<Text> = Set(), allows_any_filled: Bool = false }

fn tests_of(header: [Text], only: [Text]) -> Map<Size, CellTest> {
  var tests = Map<Size, CellTest>()
  for written in only {
    (name, wanted) = written.cut('=')
    edit test = tests.get_or_insert(needed(header, name), CellTest {})
    if wanted is some(cell) {
      test.keys.add(unicode.name_key(cell))
    } else {
      test.allows_any_filled = true
    }
  }

  tests
}

fn CellTest.passes(self, cell: Str) -> Bool {
  (@allows_any_filled and not cell.is_blank()) or @keys.has(unicode.name_key(cell))
}

// A row has to pass the test of each column that has one.
pub fn is_kept(cells: [Text], tests: Map<Size, CellTest>) -> Bool {
  tests.all((column, test) => test.passes(cell_at(cells, column)))
}
