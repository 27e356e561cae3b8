// Makes up a tracker's exports, and says what they mean. It shares no code with the reader.
import time
import ./helpers { Step, day }

pub data Export {
  separator: Separator,
  is_day_first: Bool,
  has_decimal_comma: Bool,
  is_newest_first: Bool,
}

pub table Separator | text: Str {
  comma             | ","
  semicolon         | ";"
  tab               | "\t"
}

pub data Row {
  step: Step,
  activity: Activity,
  form: DateForm,
  clock: Clock,
  note: Note,
  has_unit: Bool,
}

pub table Activity | written: Str | is_kept: Bool {
  feed             | "Feed"       | true
  top_up           | " TOP-UP "   | true
  sleep            | "Sleep"      | false
  blank            | ""           | false
}

pub type DateForm = plain | year_first | day_name | name_day | numbers | short_numbers
pub type Clock = after_space | twelve_hour_after_comma | own_column

pub table Note | written: Str         | listed: Str {
  empty        | ""                   | ""
  comma        | "Wald, nass"         | "\"Wald, nass\""
  quotes       | "\"big\"; 12\""      | "\"\"\"big\"\"; 12\"\"\""
  two_lines    | " Up\nby 3 Jan 2026" | "Up by 3 Jan 2026"
}

// A row with its date.
pub data Entry { date: time.Date, row: Row }

// The first is a feed, so that there's always something to draw.
pub fn entries_from(start: Str, rows: [Row]) -> List<Entry> {
  step = Step { gap: :same_day, minute: 0, kind: :ash, size: 100 }
  first = Row {
    step,
    activity: :feed,
    form: :plain,
    clock: :after_space,
    note: :empty,
    has_unit: false,
  }

  var date = day(start), entries = List<Entry>()
  for row in [first] + rows {
    date = date.plus_days(row.step.gap.days) else panic("the calendar is longer than the export")
    entries.push(Entry { date, row })
  }

  entries
}

pub fn Export.options(self) -> Text {
  order = if @is_day_first { "dmy" } else { "mdy" }
  mark = if @has_decimal_comma { "comma" } else { "point" }
  "--date start --time at --kind type --size amount --label notes --only type=feed "
    + "--only Type=Top-up --date-order {order} --decimal {mark}"
}

fn Export.in_file_order(self, entries: [Entry]) -> List<Entry> {
  if @is_newest_first { entries.reversed() } else { copy entries }
}

pub fn Export.header(self) -> Text { @line_of(["Notes", "Type", "Start", "At", "Amount", "Id"]) }

pub fn Export.rows(self, entries: [Entry]) -> List<Text> {
  @in_file_order(entries).map(entry => @line_of(@cells_of(entry)))
}

pub fn Export.csv(self, entries: [Entry]) -> Text { @header() + @rows(entries).join("") }

pub fn Export.line_of(self, cells: [Text]) -> Text {
  written = cells.map(cell => {
    is_plain = not (cell.contains(@separator.text) or cell.has('"') or cell.has('\n'))
    if is_plain { copy cell } else { "\"{cell.replace("\"", "\"\"")}\"" }
  })

  written.join(@separator.text) + "\r\n"
}

fn Export.cells_of(self, entry: Entry) -> List<Text> {
  Row { step, activity, clock, note, .. } = entry.row
  if activity == :sleep {
    return [note.written, activity.written, "later", "night", "2 h", "7"]
  }

  (hour, past) = (step.minute / 60, (step.minute % 60).zero_pad(2))
  date = @date_of(entry)
  (start, at) = match clock {
    :after_space => ("{date} {hour}:{past}", "")
    :twelve_hour_after_comma => {
      ("{date}, {(hour + 11) % 12 + 1}:{past}:59 {if hour < 12 { "am" } else { "PM" }}", "")
    }
    :own_column => ("{date} 23:59", "{hour}:{past}")
  }

  [note.written, activity.written, start, at, @amount_of(entry.row), "7"]
}

fn Export.date_of(self, entry: Entry) -> Text {
  time.Date { year, month, day: of_month } = entry.date
  name = time.month_names[month - 1]
  (first, second) = if @is_day_first { (of_month, month) } else { (month, of_month) }
  match entry.row.form {
    :plain => "{entry.date}"
    :year_first => "{year}/{month}/{of_month}"
    :day_name => "{of_month} {name[..3]} {year}"
    :name_day => "{name} {of_month}, {year}"
    :numbers => "{first.zero_pad(2)}.{second.zero_pad(2)}.{year}"
    :short_numbers => "{first}/{second}/{year - 2000}"
  }
}

// Every amount is between a thousand and 1,256.
fn Export.amount_of(self, row: Row) -> Text {
  (between, before) = if @has_decimal_comma { (".", ",") } else { (",", ".") }
  "1{between}{Int(row.step.size).zero_pad(3)}{before}50{if row.has_unit { " ML" } else { "" }}"
}

// What --list should print.
pub fn Export.listed(self, entries: [Entry]) -> Text {
  kept = @in_file_order(entries).filter(entry => entry.row.activity.is_kept)
  var text = "date,kind,size,label\n"
  for entry in kept.sorted_by(entry => (entry.date, entry.row.step.minute)) {
    Row { step, activity, note, .. } = entry.row
    clock = "{(step.minute / 60).zero_pad(2)}:{(step.minute % 60).zero_pad(2)}"
    size = 1000 + Int(step.size)
    text.add("{entry.date} {clock},{activity.written.trim()},{size}.5,{note.listed}\n")
  }

  text
}
