import tasks
import ./helpers { day }
import ./rows { BadRow }

test "a row is a date, a kind, a size and a label" {
  expect parse("2026-03-14 09:30, novel, 320, Emma\n").events
    == [Event { date: day("2026-03-14"), minute: 570, kind: "novel", size: 320, label: "Emma" }]
}

test "only the date is needed" {
  expect parse(each("2026-03-14", "2026-03-14,,,", "\u{feff}2026-03-14\r\n\r\n,,\r\n")).events
    == [Event { date: day("2026-03-14"), kind: "event", size: 1, label: "" }]
}

test "a label may hold commas and quotes" {
  expect parse("2026-03-14,film,1,I, Robot").events[0].label == "I, Robot"
  expect parse("2026-03-14,film,1, \"I,\n Robot\"").events[0].label == "I, Robot"
  expect parse("2026-03-14,record,1,The 12\" mix").events[0].label == "The 12\" mix"
}

test "with no header, a quote after a comma is part of the label" {
  label = each(`David Bowie, "Heroes"`, `David Bowie, "Heroes" (live)`, `She said "yes," twice`)
  expect parse("2026-01-03,song,1,{label}").events[0].label == label
}

test "a label that starts with a quote is still CSV" {
  expect parse(`2026-01-03,song,1, "Heroes", "Low"`).events[0].label == "Heroes,Low"
  expect parse(`2026-01-03,song,1,"Heroes" (live)`) fails BadRow { line: 1, problem: :bad_quotes }
}

test "any other label ends with its line, even if it has opened a quote" {
  opened = `2026-01-03,song,1,Bowie,"Heroes`
  expect parse("{opened}\n2026-01-04,song,1,12\"").events.map(event => event.label)
    == [`Bowie,"Heroes`, `12"`]
  expect parse("{opened}\nlive\"") fails BadRow { line: 2, problem: :bad_date }
}

test "a label's quotes don't hide what's wrong with the first row's date" {
  expect parse(`03/01/2026,song,1,She said "yes," twice`) fails BadRow {
    line: 1,
    problem: :no_date_order,
  }
}

test "with no header, blank cells are part of a label only if something follows them" {
  (written, label) = each(
    ("Emma|", "Emma"),
    ("| ", ""),
    ("\"Maus\"|\"\"|\"\"", "Maus"),
    ("\"Emma|\"", "Emma|"),
    ("\"Girl| Woman| Other\"|", "Girl| Woman| Other"),
    ("Ariel||lent to Sam|", "Ariel||lent to Sam"),
  )
  separator = each(",", ";")
  expect parse("2026-01-03|a|1|{written}".replace("|", separator)).events[0].label
    == label.replace("|", separator)
}

test "a quote that's left open is refused by its line, and takes no later row into its label" {
  closing = each("The 12\"", "\"", "\"I, Robot\"")
  text = """
    2026-03-01,record,1,Help
    2026-03-02,record,1,"Heroes
    2026-03-03,record,1,Low
    2026-03-04,record,1,{closing}
    """
  expect parse(text) fails BadRow { line: 2, problem: :bad_quotes }
}

test "a quote that's left open is caught by a date in any form" {
  date = each("2026/3/3", "3 Mar 2026", "March 3, 2026", "March 3, 2026 09:30")
  separator = each(",", ";", "\t")
  text = "kind|date|label\na|2026-03-02|\"Heroes\na|{date}|The 12\"".replace("|", separator)
  expect parse(text) fails BadRow { line: 2, problem: :bad_quotes }
}

test "a date of three numbers shows an open quote only if such dates are being read" {
  text = "2026-03-02,a,1,\"Heroes\n3/3/26,a,1,The 12\""
  expect parse(text, Format { date_order: :dmy }) fails BadRow { line: 1, problem: :bad_quotes }
  expect parse(text).events[0].label == "Heroes 3/3/26,a,1,The 12"
}

test "a label on several lines may mention a date in any form" {
  date = each("2026/3/3", "3 Mar 2026", "March 3, 2026")
  expect parse("2026-03-02,a,1,\"Due\nby {date}\"").events[0].label == "Due by {date}"
}

test "two ditto marks don't make one event of two" {
  expect parse("2026-03-01,a,1,Emma\n2026-03-02,a,1,\"\n2026-03-03,a,1,\"\n") fails BadRow {
    line: 2,
    problem: :bad_quotes,
  }
}

test "a header names the columns, in any order" {
  log = parse("Size;Mood;Date\n2.5;fine;2026-03-14\n")
  expect log.events == [Event { date: day("2026-03-14"), size: 2.5 }]
  expect log.ignored_columns == ["mood"]
}

type ColumnName = date | kind | size | label | mood

test "each column of a header is either read or reported" (others: List<ColumnName>) {
  names = ([ColumnName.date] + others).map(column => column.name)
  log = parse("{names.join(",")}\n2026-03-14{",7".repeat(others.size)}")
  event = log.events[0]
  cells_read =
    1 + [event.kind == "7", event.size == 7, event.label == "7"].count(is_read => is_read)
  expect cells_read + log.ignored_columns.size == names.size
}

test "tabs separate cells too" {
  expect parse("2026-03-14\tleft, then right").events[0].kind == "left, then right"
}

test "a row that has only a date doesn't stop later ones from using semicolons or tabs" {
  text = "2026-03-01\n2026-03-02;novel;320\n".replace(";", each(";", "\t"))
  expect parse(text).events.map(event => event.kind) == ["event", "novel"]
}

test "a comma inside a date isn't the separator" {
  (date, minute) =
    each(("March 1, 2026", 0), ("March 1, 2026, 9:30 PM", 1290), ("1 Mar 2026, 9:30", 570))
  expect parse("{date};novel;320".replace(";", each(";", "\t"))).events
    == [Event { date: day("2026-03-01"), minute, kind: "novel", size: 320 }]
}

test "a comma after a plain date ends it as it always has, unless there's a header or quotes" {
  expect parse("2026-03-01, 9:30;novel").events[0].kind == "9:30;novel"
  expect parse("2026-03-01;a\n2026-03-01, 9:30;novel") fails BadRow {
    line: 2,
    problem: :unclear_comma,
  }

  expect parse(each("date;kind\n2026-03-01, 9:30;novel", "\"2026-03-01, 9:30\";novel")).events
    == [Event { date: day("2026-03-01"), minute: 570, kind: "novel" }]
}

test "a tab after a date is still only space, in a log that has commas" {
  expect parse("2026-03-01,a\n2026-03-02\t,b").events[1].kind == "b"
}

test "a new first row never changes how an older one is read" {
  older = each("2026-03-01", "1 Mar 2026", "March 1, 2026", "\"March 1, 2026\"")
    + each("", " 9:30", ", 9:30")
    + each("", ",a", ";a", "\ta", ";a, b", ",a;b")
  newer = "2026-04-01{each("", ",a", ";a", "\ta")}"
  before = parse(older) catch _ { return }
  after = parse("{newer}\n{older}") catch BadRow(refused) {
    expect refused.line == 2
    return
  }

  expect after.events[..1] == before.events
}

test "a comma inside a header's quotes isn't the separator" {
  log = parse("\"Title, in full\";Date\nEmma;2026-03-14\n")
  expect log.events == [Event { date: day("2026-03-14") }]
  expect log.ignored_columns == ["title, in full"]
}

test "a time is taken as it's written, whatever its zone" {
  zone = each("", "Z", "+11:00", " -0800", "+05", " +0000 UTC", "+01:00[Europe/Paris]")
  expect parse("2026-03-31T23:59:59.5{zone}").events
    == [Event { date: day("2026-03-31"), minute: 1439 }]
}

test "cells after a time zone aren't mistaken for part of it" {
  row = "2026-03-14T09:30{each("Z", "+01:00")};novel;320".replace(";", each(";", "\t", " "))
  expect parse("2026-03-01,novel\n{row}") fails BadRow { line: 2, problem: :bad_date }
}

test "a kind in capitals, a label in brackets and PM aren't mistaken for a zone's name" {
  row = each(
    "2026-03-14T09:30Z\tFEED",
    "2026-03-14T09:30+01:00[Europe/Paris];novel;320;[reread]",
    "2026-03-14 09:30-10:15 PM",
  )
  expect parse("2026-03-01,novel\n{row}") fails BadRow { line: 2, problem: :bad_date }
}

table Zone  | written: Str {
  unsaid    | ""
  utc       | "Z"
  offset    | "-10:15"
  lettered  | " +0000 UTC"
  bracketed | "+01:00[Europe/Paris]"
}

// Cells, some of which look like the end of a zone.
table Cell | written: Str {
  word     | "novel"
  capitals | "FEED"
  number   | "320"
  brackets | "[reread]"
}

test "cells are never taken for part of a date" (zone: Zone, first: Cell, others: List<Cell>) {
  marks = [",", ";", "\t"]
  (usual, stray) = (each(marks), each(marks))
  cells = ([first] + others.first_items(2)).map(cell => cell.written).join(stray)
  text = "2026-03-01{usual}a\n2026-03-14 09:30{zone.written}{stray}{cells}"
  log = parse(text) catch BadRow(refused) {
    expect refused.line == 2 and (stray != usual or refused.problem == :bad_size)
    return
  }

  expect log.events[1].kind == first.written
}

test "AM or PM is read before a zone, and refused after one" (zone: Zone) {
  (half, minute) = each(("AM", 30), ("PM", 750), ("pm", 750))
  space = each("", " ")
  expect parse("2026-03-14 12:30{space}{half}{zone.written}").events[0].minute == minute
  if zone == :unsaid { return }
  expect parse("2026-03-14 12:30{zone.written}{space}{half}") fails BadRow {
    line: 1,
    problem: :bad_date,
  }
}

test "a first event whose kind or label is the word date isn't a header" {
  expect parse("2026-03-14,date\n2026-03-15,film").events.map(event => event.kind)
    == ["date", "film"]
  expect parse("2026-03-14,film,1,Date\n2026-03-15,film,1,2001-01-01").events.map(e => e.label)
    == ["Date", "2001-01-01"]
}

test "a first event isn't a header, whatever the form of its date" {
  date = each("2026/3/14", "14 Mar 2026", "\"March 14, 2026\"", "14.3.26")
  log = parse("{date},film,1,Date\n2026-03-15,film,1,2001-01-01", Format { date_order: :dmy })
  expect log.events.map(event => event.label) == ["Date", "2001-01-01"]
}

test "no row is lost in a log with mixed line ends" {
  ends = ["\n", "\r\n", "\r", "\r\r\n"]
  text = "2026-03-01,a,1,A{each(ends)}2026-03-02,b,1,B{each(ends)}2026-03-03,c,1,C"
  expect parse(text).events.map(event => event.label) == ["A", "B", "C"]
  expect parse("{text}{each(ends)}soon") fails BadRow { line: 4, problem: :bad_date }
}

test "events are sorted by time, and ties keep their order" {
  log = parse("2026-03-02,d\n2026-03-01 10:00,c\n2026-03-01,a\n2026-03-01,b")
  expect log.events.map(event => event.kind) == ["a", "b", "c", "d"]
}

test "a size is rounded to six places" {
  expect parse("2026-03-14,a,0.30000000000000004").events[0].size == 0.3
}

test "a bad row is refused by its line" {
  date = each("2026-02-30", "2026-03-14 25:00", "2026-03-14x09:30", "date", ",a")
  expect parse("2026-03-01\n\n{date}") fails BadRow { line: 3, problem: :bad_date }

  expect parse("2026-03-01\n\n14/03/2026") fails BadRow { line: 3, problem: :no_date_order }
  expect parse("14/03/2026", Format { date_order: :mdy }) fails BadRow {
    line: 1,
    problem: :bad_date,
  }

  size = each("-1", "lots", "nan", "inf", "1e13")
  expect parse("2026-03-14,a,{size}") fails BadRow { line: 1, problem: :bad_size }

  expect parse("2026-03-14,\"a") fails BadRow { line: 1, problem: :bad_quotes }
  expect parse("2026-03-01\n\n2026-03-14,\"a") fails BadRow { line: 3, problem: :bad_quotes }
  expect parse("date,size\n2026-03-14,1,5") fails BadRow { line: 2, problem: :too_many_cells }
}

// What someone may put in a cell, and what it means, which is none if its quote is left open.
table Wording | written: Str              | meant: Str? {
  plain       | "Emma"                    | "Emma"
  dated       | "2001-01-01"              | "2001-01-01"
  inches      | "The 12\""                | "The 12\""
  quoted      | "\"I, Robot; \"\"2\"\"\"" | "I, Robot; \"2\""
  two_lines   | "\"Up\n2001-01-01 on\""   | "Up 2001-01-01 on"
  left_open   | "\"I, Claudius"           | none
  ditto       | "\""                      | none
}

data Row { wording: Wording, is_in_kind: Bool }

table Order   | names: Str             | has_header: Bool {
  unnamed     | "date kind size label" | false
  usual       | "date kind size label" | true
  date_inside | "kind date label size" | true
  date_last   | "size label kind date" | true
}

test "each row is its own event, or the first that can't be read is refused by its line" (
  rows: List<Row>,
  order: Order,
) {
  separator = each(",", ";", "\t")
  names = order.names.words().list()
  var text = if order.has_header { "{names.join(separator)}\n" } else { "" }
  var wanted = List<Event>(), first_bad_line: Int? = none
  for at, row in rows {
    date = day("2026-03-01").plus_days(at) else panic("the calendar is longer than the log")
    column = if row.is_in_kind { "kind" } else { "label" }
    if row.wording.meant is some(meant) {
      (kind, label) = if row.is_in_kind { (meant, "a") } else { ("a", meant) }
      wanted.push(Event { date, kind, size: 2, label })
    } else if first_bad_line is none {
      first_bad_line = text.count("\n") + 1
    }

    var cells = Map.of_pairs([("date", "{date}"), ("kind", "a"), ("size", "2"), ("label", "a")])
    cells[column] = row.wording.written
    text.add("{names.map(name => copy cells[name]).join(separator)}\n")
  }

  log = parse(text) catch BadRow(refused) {
    expect refused.line == first_bad_line
    return
  }

  expect first_bad_line is none and log.events == wanted
}

// The ways to write a blank cell.
table Blank     | written: Str {
  empty         | ""
  space         | " "
  wide_space    | "\u{a0}"
  quotes        | "\"\""
  spaced_quotes | " \" \" "
  quoted_tab    | "\"\t\""
}

// What a cell after the size may hold. A bar stands for the log's separator.
table Entry     | written: Str {
  empty         | ""
  word          | "Emma"
  number        | "432"
  inches        | "12\""
  separators    | "Hello,;"
  quoted        | "\"Emma|\""
  quoted_quotes | " \"a|\"\"\"\"\""
  quoted_blank  | "\"\""
}

type Width = Int where 1 <= it <= 8
data Padded { most_cells: Width, entries: List<Entry>, padding: List<Blank> }

test "blank cells at the ends of its rows never change what a log means" (rows: List<Padded>) {
  var plain = "", padded = ""
  for row in rows {
    cells = ["2026-03-01", "film", "2"] + row.entries.map(entry => entry.written)
    line = cells.first_items(row.most_cells).join("|")
    plain.add("{line}\n")
    padded.add("{line}{row.padding.map(blank => "|{blank.written}").join("")}\n")
  }

  separator = each(",", ";", "\t")
  log = parse(plain.replace("|", separator))
  expect log.events.size == rows.size and parse(padded.replace("|", separator)) == log
}

// What someone may type in the middle of a label.
table Stroke | typed: Str {
  word       | "yes"
  quote      | "\""
  separator  | "|"
  opening    | "| \""
  others     | ",;\t"
  space      | " "
  date       | "2001-01-01"
}

// The cells before a label, and the kind that they give.
table Lead  | written: Str                       | kind: Str {
  plain     | "2026-03-01|a|2|"                  | "a"
  blank     | "2026-03-01||| "                   | "event"
  inches    | "2026-03-01|12\"|2|"               | "12\""
  quoted    | "\"March 1, 2026\"|date|\"2\"|"    | "date"
  divided   | "2026-03-01| \"a\"\"|\"\"b\" |2|"  | "a\"|\"b"
  two_lines | "\n||\"\"\n2026-03-01|\"a\nb\"|2|" | "a b"
}

data Typed { lead: Lead, strokes: List<Stroke>, ends_in_quote: Bool, padding: List<Blank> }

test "with no header, a label that doesn't start with a quote is read as it was typed" (
  rows: List<Typed>,
  has_byte_order_mark: Bool,
) {
  separator = each(",", ";", "\t")
  var text = if has_byte_order_mark { "\u{feff}" } else { "" }, wanted = List<Text>()
  for row in rows {
    middle = row.strokes.map(stroke => stroke.typed).join("")
    label = "A{middle}z{if row.ends_in_quote { "\"" } else { "" }}"
    text.add("{row.lead.written}{label}{row.padding.map(blank => "|{blank.written}").join("")}\n")
    wanted.push("{row.lead.kind}: {label}".replace("|", separator).words().list().join(" "))
  }

  read = parse(text.replace("|", separator)).events
  expect read.map(event => "{event.kind}: {event.label}") == wanted
}

test "with a header, the cells after the third are CSV, in the header too" {
  format = each(Format {}, Format { choices: Choices { label: "label" } })
  header = each(
    `date,kind,size,mood,label`,
    `"DATE",kind,size,mood, "label"`,
    ",,\n\"Date\",\"a\nb\",,\"\",\"label\"",
  )
  expect parse("{header}\n2026-03-01,a,1,fine, \"I,\nRobot\"", format).events[0].label == "I, Robot"
  expect parse("a,b,c,d,\"date\"\n,,,x,\"2026-03-01\"").events
    == [Event { date: day("2026-03-01") }]
  expect parse("{header},\"a\" b", format) fails BadRow { problem: :bad_quotes, .. }
}

// How many of its four cells a row has. A row with none is a blank line.
type CellCount = Int where 0 <= it <= 4

// The name of a first column that isn't drawn.
table Heading | written: Str {
  blank       | ""
  plain       | "mood"
  inches      | "12\" or less"
  quoted      | "\"Title; in \"\"full\"\", or\tshort\""
}

test "a log means the same with any separator, however short its rows are" (
  counts: List<CellCount>,
  own_heading: Heading?,
  has_byte_order_mark: Bool,
) {
  separator = each(",", ";", "\t")
  var text = if has_byte_order_mark { "\u{feff}" } else { "" }, wanted = List<Event>()

  var indent = ""
  if own_heading is some(heading) {
    text.add("{[heading.written, "date", "kind", "size", "label"].join(separator)}\n")
    indent = separator
  }

  for count in counts {
    cells = ["2026-03-01", "film", "2", "\"Up; up, up\""]
    text.add("{indent}{cells[..count].join(separator)}\n")
    var event = Event { date: day("2026-03-01") }
    if count >= 2 { event.kind = "film" }
    if count >= 3 { event.size = 2 }
    if count == 4 { event.label = "Up; up, up" }
    if count >= 1 { wanted.push(event) }
  }

  expect parse(text).events == wanted
}

test "a damaged log is read or refused" (position: u16, new_byte: u8?) {
  var input = copy "date,kind,size,label\n2026-03-14T09:30Z,a,2.5,\"b, c\"\n".bytes
  index = Int(position) % input.size
  if new_byte is some(byte) { input[index] = byte } else { input.truncate(index) }
  _ = tasks.isolated(limits: tasks.Limits { cpu: :total(1s) }, () => {
    _ = parse(input.utf8_lossy()) catch _ {}
  })
}
