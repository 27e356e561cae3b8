import ./events { Event }
import ./helpers { day, log_of, sheets_of }

test "a sheet says which it is, and what a spoonful is" {
  sheet = Sheet { ..sheets_of(log_of([]), 2)[1], spoon: 1250.5 }
  svg = draw(sheet, 0, "Cats & naps").into_text()
  for words in [
    "Cats &amp; naps", "February 2026", "Sheet 2 · 0 events", "1 Feb", "28", "= 1,250.5",
  ] {
    expect svg.contains(">{words}</text>")
  }

  expect not svg.contains(">29</text>")
}

test "the key has a kind whose foam ran in from the sheet before" {
  log = log_of([]) + [Event { date: day("2026-01-31"), kind: "late", size: 100 }]
  svg = key(sheets_of(log, 2)[1]).into_text()
  expect svg.contains(">late</text>") and not svg.contains(">event</text>")
}

test "the key counts the kinds that it has no room for" {
  log = List.filled_by(60, number => Event { date: day("2026-01-01"), kind: "kind {number}" })
  svg = key(sheets_of(log)[0]).into_text()
  expect svg.contains(">and {60 - svg.count(">kind ")} more</text>")
}
