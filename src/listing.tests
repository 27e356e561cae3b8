import time
import ./events { EventSize, MinuteOfDay }
import ./reader

fn listed(log: Str) -> List<Text> { lines(reader.parse(log).events) }

test "events are listed in the order that they're poured, with what's missing filled in" {
  expect listed("2026-01-04\n2026-01-03T09:30:59Z,nap,2.50,B\n2026-01-03 09:30,,1e3,A") == [
    "date,kind,size,label",
    "2026-01-03 09:30,nap,2.5,B",
    "2026-01-03 09:30,event,1000,A",
    "2026-01-04 00:00,event,1,",
  ]
}

test "a cell is quoted only if it has a comma or a quote" {
  (written, shown) = each(
    ("I, Robot", "\"I, Robot\""),
    ("The 12\"", "\"The 12\"\"\""),
    ("\"Up;\n\tup\"", "Up; up"),
    ("\u{feff}=1", "\u{feff}=1"),
  )
  expect listed("2026-01-03;{written};0;{written}")[1] == "2026-01-03 00:00,{shown},0,{shown}"
}

data Row { date: time.Date, minute: MinuteOfDay, kind: Text, size: EventSize, label: Text }

fn quoted(text: Str) -> Text { "\"{text.replace("\"", "\"\"")}\"" }

test "a list reads back as the same events, whatever their words" (rows: List<Row>) {
  var log = ""
  for row in rows {
    clock = time.TimeOfDay.from_ms_since_midnight(row.minute * 60_000)
    size = min(row.size, 9_000_000_000_000)
    log.add("{row.date}T{clock};{quoted(row.kind)};{size};{quoted(row.label)}\n")
  }

  read = reader.parse(log).events
  expect read.size == rows.size and reader.parse(lines(read).join("\n")).events == read
}
