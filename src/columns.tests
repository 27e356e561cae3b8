import ./events { Event }
import ./helpers { day }
import ./reader { EventLog, Format }
import ./rows { BadRow, Problem }

fn read(log: Str, choices: Choices) -> EventLog { reader.parse(log, Format { choices }) }

test "names match whatever their case or spaces, and the first of two alike is used" {
  log = "\u{feff}\nId,\" DATE read\u{a0}\",Länge,Date Read,länge\n7,2026/1/3,474,2026/2/2,9"
  expect read(log, Choices { date: "Date Read", size: " LÄNGE " })
    == EventLog { events: [Event { date: day("2026-01-03"), size: 474 }] }
}

test "a field that isn't named uses its usual column, but a time isn't read" {
  log = "Label,Title,Time,Size,Kind,Date\nold,Emma,9:30,474,novel,2026-01-03"
  expect read(log, Choices { label: "Title" }).events
    == [Event { date: day("2026-01-03"), kind: "novel", size: 474, label: "Emma" }]
}

test "if a column is named, the first row is the header even if it starts with a date" {
  expect read("3 Jan 2026,date\n7,2026-01-04", Choices { date: "date" }).events
    == [Event { date: day("2026-01-04") }]
}

test "a needed column that's missing is refused by its name" {
  (choices, wanted) = each(
    (Choices { kind: "Title" }, "date"),
    (Choices { date: "Day" }, "Day"),
    (Choices { date: "Read", time: "time" }, "time"),
    (Choices { date: "Read", kind: "kind" }, "kind"),
    (Choices { date: "Read", size: "Length" }, "Length"),
    (Choices { date: "Read", label: "Name" }, "Name"),
    (Choices { date: "Read", only: ["Title", "Shelf=read"] }, "Shelf"),
  )
  _ = read("Title,Read\nEmma,2026-01-03", choices) catch MissingColumn(missing) {
    expect missing == MissingColumn { name: wanted, header: ["Title", "Read"] }
    return
  }

  panic("the log was read")
}

test "a time cell replaces the date's time, unless it's blank" {
  (cells, minute) = each(
    ("2026-01-03 6:10,18:05", 1085),
    ("2026-01-03 6:10,12:00 AM", 0),
    ("2026-01-03, 7:45 pm ", 1185),
    ("2026-01-03 6:10, ", 370),
    ("2026-01-03 6:10", 370),
  )
  expect read("date,at\n{cells}", Choices { time: "at" }).events
    == [Event { date: day("2026-01-03"), minute }]
}

test "a bad time is refused by its line, in either cell" {
  choices = Choices { time: "at" }
  expect read(
    "date,at\n2026-01-03,{each("noon", "13:00 PM", "2026-01-03")}",
    choices,
  ) fails BadRow { line: 2, problem: :bad_time }
  expect read("date,at\n2026-01-03 25:00,9:30", choices) fails BadRow {
    line: 2,
    problem: :bad_date,
  }
}

const baby: Str = """
  Type,date,label,Side
  Feed,2026-01-01,a,left
   FEED ,2026-01-02,b,
  Top-up,2026-01-03,c,x=y
  ,,,
  Feeding,2026-01-04,d,left
  Sleep,2026-01-05,e
  """

test "a row is kept if it passes a test on each column that's tested, and is otherwise counted" {
  (only, labels) = each(
    ("type = feed", "ab"),
    ("Side", "acd"),
    ("Side=", "be"),
    ("Side=x=y", "c"),
    ("Type=Feed| TYPE=top-up", "abc"),
    ("Type=Feed|Side|Type=Top-up", "ac"),
    ("Side=left|Side", "acd"),
    ("Type=Nappy", ""),
  )
  log = read(baby, Choices { only: only.split('|').map(test => Text(test)) })
  expect log.events.map(event => event.label).join("") == labels
  expect log.left_out == 5 - labels.size and log.ignored_columns == []
}

// A cell as it's written, and as it's compared.
table Cell | written: Str | meant: Str {
  blank    | " "          | ""
  feed     | "Feed"       | "feed"
  shouted  | " FEED "     | "feed"
  nap      | "Nap"        | "nap"
}

// With no cell, it asks for any that isn't blank.
data Only { is_on_left: Bool, cell: Cell? }

test "any mix of tests keeps just the rows that pass one on each tested column" (only: List<Only>) {
  var log = "date,left,right,label\n", wanted = List<Text>()
  for left in Cell.all {
    for right in Cell.all {
      label = "{left.name} {right.name}"
      log.add("2026-01-03,{left.written},{right.written},{label}\n")
      is_wanted = [(true, left), (false, right)].all(((is_on_left, cell)) => {
        asked = only.filter(test => test.is_on_left == is_on_left).map(test => test.cell)
        asked.is_empty() or asked.any(one => if one is some(named) {
          named.meant == cell.meant
        } else {
          cell != :blank
        })
      })

      if is_wanted { wanted.push(label) }
    }
  }

  written = only.map(test => {
    column = if test.is_on_left { "left" } else { "right" }
    if test.cell is some(cell) { "{column}={cell.written}" } else { Text(column) }
  })

  kept = read(log, Choices { only: written })
  expect kept.events.map(event => event.label) == wanted and kept.left_out == 16 - wanted.size
}

test "a row that's left out needs no sound date or size, and isn't suspect" {
  log = "kind,date,size,label\nnap,,soundly\nnap,25/01/2026,10,432\nfeed,2026-01-03"
  expect read(log, Choices { only: ["kind=feed"] })
    == EventLog { events: [Event { date: day("2026-01-03"), kind: "feed" }], left_out: 2 }
}

test "a row that would be left out is still refused for broken quotes or too many cells" {
  (row, wanted) = each(
    ("nap,,a,b", Problem.too_many_cells),
    ("nap,,\"a", Problem.bad_quotes),
    ("nap,,\"a\nfeed,3 Jan 2026,12\"", Problem.bad_quotes),
  )
  log = "kind,date,label\nnap\n{row}"
  _ = read(log, Choices { only: ["kind=feed"] }) catch BadRow(refused) {
    expect refused == BadRow { line: 3, problem: wanted }
    return
  }

  panic("the log was read")
}
