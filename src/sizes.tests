// Swaps the points and the commas of a size that's written with a point.
fn with_mark(text: Str, mark: DecimalMark) -> Text {
  if mark == :point { text } else { text.replace(",", "_").replace(".", ",").replace("_", ".") }
}

test "a size is read with either decimal mark, and thousands marks are optional" {
  mark = each(DecimalMark.all)
  (written, size) = each(
    ("1,200.5", EventSize(1200.5)),
    ("1200.5", 1200.5),
    ("2.50", 2.5),
    ("0.500", 0.5),
    (".5", 0.5),
    ("12,000", 12_000),
    ("+1,000,000", 1_000_000),
    ("9,000,000,000,000", 9_000_000_000_000),
  )
  expect parse(with_mark(written, mark), mark) == size
}

test "thousands marks have to part groups of three" {
  mark = each(DecimalMark.all)
  written = each(
    "2,5",
    "1,20",
    "1,2000",
    "1234,567",
    "1,23,456",
    ",500",
    "0,500",
    "1,",
    "1,,000",
    "1,2e3",
    "1.200,5",
    "1.000.000",
    "1 200",
    "-1,000",
    "9,000,000,000,001",
  )
  expect parse(with_mark(written, mark), mark) is none
}

test "with no mark given, a comma is never guessed at" {
  expect parse(each("1,200", "2,5", "1.200,5")) is none and parse("1.200") == 1.2
}

test "any size reads back with either mark" (size: EventSize) {
  mark = each(DecimalMark.all)
  short = size.text().without_trailing_zeros()
  for written in [size.text(), short, short.with_commas()] {
    read = parse(with_mark(written, mark), mark)
    if size <= 9_000_000_000_000 { expect read == size } else { expect read == parse(short) }
  }
}

test "a size may end in the unit, in any case, with or without a space" {
  space = each("", " ", "\u{a0}")
  (unit, written) = each(("ml", "ML"), (" mL ", "ml"), ("µg", "ΜG"), ("fl oz", "Fl Oz"))
  expect parse("120.50", unit: unit) == 120.5
  expect parse("120.50{space}{written}", unit: unit) == 120.5
  expect parse("1.200,5{space}{written}", :comma, unit) == 1200.5
}

test "any other unit is refused, and so is a unit by itself" {
  expect parse(each("4 oz", "4 l", "4 m", "4 mls", "4 kml", "4 ml ml", "ml 4", "ml"), unit: "ml")
    is none
  expect parse("4 ml") is none
}

test "no unit changes a size that's written without one" (size: EventSize, unit: Text) {
  written = min(size, 9_000_000_000_000).text().without_trailing_zeros()
  for tried in [unit[..], written.last_bytes(1)] {
    expect parse(written, unit: tried) == min(size, 9_000_000_000_000)
  }
}
