// Writes events as a plain log, which reads back as the very same events.
import ./columns { Field }
import ./events { Event }

pub fn lines(log: [Event]) -> List<Text> {
  [Field.all.map(field => field.name).join(",")] + log.map(line_of)
}

fn line_of(event: Event) -> Text {
  clock = "{(event.minute / 60).zero_pad(2)}:{(event.minute % 60).zero_pad(2)}"
  size = event.size.text().without_trailing_zeros()
  "{event.date} {clock},{cell_of(event.kind)},{size},{cell_of(event.label)}"
}

// A kind or a label is always on one line. `csv.Writer` would also quote a byte-order mark.
fn cell_of(text: Str) -> Text {
  if text.has(',') or text.has('"') { "\"{text.replace("\"", "\"\"")}\"" } else { text }
}
