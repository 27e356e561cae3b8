// Finds the columns that the options name in an export's header.
import unicode
import ./events { Columns }

// A field that has no name here is in its usual column, if there is one. A time has none.
pub data Choices {
  date: Text? = none,
  time: Text? = none,
  kind: Text? = none,
  size: Text? = none,
  label: Text? = none,
}

pub fn Choices.names_a_column(self) -> Bool { self != Choices {} }

pub data MissingColumn { name: Text, header: List<Text> }

pub fn Choices.columns_in(self, header: [Text]) -> Columns {
  Columns {
    date: needed(header, @date else "date"),
    time: if @time is some(name) { needed(header, name) } else { none },
    kind: named_or_usual(header, @kind, "kind"),
    size: named_or_usual(header, @size, "size"),
    label: named_or_usual(header, @label, "label"),
    count: header.size,
  }
}

fn named_or_usual(header: [Text], chosen: Text?, usual: Str) -> Size? {
  if chosen is some(name) { needed(header, name) } else { find(header, usual) }
}

fn needed(header: [Text], name: Str) -> Size {
  find(header, name) else fail MissingColumn { name, header }
}

fn find(header: [Text], name: Str) -> Size? {
  header.find_where(heading => unicode.name_key(heading) == unicode.name_key(name))
}
