// Says which column of a log has each field, and which rows `--only` keeps.
import unicode
import ./cells { cell_at }

// These are the usual names of the columns, in the order of a log that has no header.
pub type Field = date | kind | size | label

// Where each field is in a row, and the tests that say whether the row is kept.
pub data Columns {
  date: Size,
  time: Size? = none,
  kind: Size?,
  size: Size?,
  label: Size?,
  count: Size,
  tests: Map<Size, CellTest> = Map(),  // By column.
}

pub const usual_columns = Columns {
  date: Int(Field.date),
  kind: Int(Field.kind),
  size: Int(Field.size),
  label: Int(Field.label),
  count: Field.all.size,
}

// The columns that the options name.
// A field that has no name here is in its usual column, if there is one. A time has none.
pub data Choices {
  date: Text? = none,
  time: Text? = none,
  kind: Text? = none,
  size: Text? = none,
  label: Text? = none,
  only: List<Text> = [],  // Each is a column's name, which may be followed by = and a cell.
}

pub fn Choices.names_a_column(self) -> Bool { self != Choices {} }

pub data MissingColumn { name: Text, header: List<Text> }

pub fn Choices.columns_in(self, header: [Text]) -> Columns {
  Columns {
    date: @needed(header, @date else "date"),
    time: if @time is some(name) { @needed(header, name) } else { none },
    kind: @named_or_usual(header, @kind, :kind),
    size: @named_or_usual(header, @size, :size),
    label: @named_or_usual(header, @label, :label),
    count: header.size,
    tests: @tests_in(header),
  }
}

fn Choices.named_or_usual(self, header: [Text], chosen: Text?, usual: Field) -> Size? {
  if chosen is some(name) { @needed(header, name) } else { @find(header, usual.name) }
}

fn Choices.needed(self, header: [Text], name: Str) -> Size {
  @find(header, name) else fail MissingColumn { name, header }
}

fn Choices.find(self, header: [Text], name: Str) -> Size? {
  wanted = @key_of(name)
  header.find_where(heading => @key_of(heading) == wanted)
}

// Names are matched in two ways. Once an option names any column, all of them ignore the case and
// spaces of any script. Otherwise only ASCII's are ignored, so `Kind` with a no-break space after
// it isn't the kind. Reading it as one would change sheets that are already drawn.
fn Choices.key_of(self, name: Str) -> Text {
  if @names_a_column() { unicode.name_key(name) } else { plain_name(name) }
}

pub fn plain_name(heading: Str) -> Text { heading.trim().lower_ascii() }

// The names of the columns to warn of. There are none if the options have picked some out.
pub fn Choices.ignored_in(self, header: [Text], columns: Columns) -> List<Text> {
  if @names_a_column() { return [] }
  var ignored = List<Text>()
  for at, heading in header {
    if not columns.reads(at) { ignored.push(plain_name(heading)) }
  }

  ignored
}

fn Columns.reads(self, at: Size) -> Bool {
  at == @date or at == @kind or at == @size or at == @label
}

// All that `--only` allows in one column. A row is looked up once, however many cells are named.
pub data CellTest { keys: Set<Text> = Set(), allows_any_filled: Bool = false }

fn Choices.tests_in(self, header: [Text]) -> Map<Size, CellTest> {
  var tests = Map<Size, CellTest>()
  for written in @only {
    (name, wanted) = written.cut('=')
    edit test = tests.get_or_insert(@needed(header, name), CellTest {})
    if wanted is some(cell) {
      test.keys.add(unicode.name_key(cell))
    } else {
      test.allows_any_filled = true
    }
  }

  tests
}

fn CellTest.passes(self, cell: Str) -> Bool {
  (@allows_any_filled and not cell.is_blank()) or @keys.has(unicode.name_key(cell))
}

// A row has to pass the test of each column that has one.
pub fn Columns.keeps(self, cells: [Text]) -> Bool {
  @tests.all((column, test) => test.passes(cell_at(cells, column)))
}
