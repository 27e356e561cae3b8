import ./events { Event }
import ./helpers { day, log_of, sheets_of }
import ./ruler
import ./scale { Spoon }

test "a sheet says which it is, and what a spoonful is" {
  sheet = Sheet { ..sheets_of(log_of([]), 2)[1], spoon: 1250.5 }
  svg = draw(sheet, 0, "Cats & naps").into_text()
  for words in [
    "Cats &amp; naps", "February 2026", "Sheet 2 · 0 events", "1 Feb", "28", "= 1,250.5",
  ] {
    expect svg.contains(">{words}</text>")
  }

  expect not svg.contains(">29</text>")
}

test "the key has a kind whose foam ran in from the sheet before" {
  log = log_of([]) + [Event { date: day("2026-01-31"), kind: "late", size: 100 }]
  svg = key(sheets_of(log, 2)[1]).into_text()
  expect svg.contains(">late</text>") and not svg.contains(">event</text>")
}

test "the key counts the kinds that it has no room for" {
  log = List.filled_by(60, number => Event { date: day("2026-01-01"), kind: "kind {number}" })
  svg = key(sheets_of(log)[0]).into_text()
  expect svg.contains(">and {60 - svg.count(">kind ")} more</text>")
}

test "the spoonful's card shows the unit, as text on one line" {
  sheet = Sheet { ..sheets_of(log_of([]))[0], spoon: 1250.5 }
  (unit, shown) = each(("ml", " ml"), (" fl\n<oz> ", " fl &lt;oz&gt;"), (" ", ""))
  expect key(sheet, unit).into_text().contains(">= 1,250.5{shown}</text>")
}

test "any unit is within the spoonful's card, which is on the paper and covers no kind" {
  (letter, count) = (each("i", "W", "火"), each(1, 12, 30, 48, 49, 1000))
  log = List.filled_by(40, at => Event { date: day("2026-01-01"), kind: "{at}{letter.repeat(at)}" })
  sheet = Sheet { ..sheets_of(log)[0], spoon: each(Spoon(1), 8_888_888_888_888.888888) }
  shapes = ruler.shapes_of(key(sheet, letter.repeat(count)).into_text())
  [card, square, _, words] = shapes.last_items(4) else panic("the card is drawn last")
  right_of = shapes.filter(shape => shape.tag == "text").map(text => {
    text.point(text.number("x") + text.number("textLength"), 0.0).x
  })

  expect words.words.count(letter) == if count <= 48 { count } else { 47 }
  expect words.number("font-size") >= 6.0
  expect square.bounds().right < words.point(words.number("x"), 0.0).x
  expect right_of[right_of.size - 1] < card.bounds().right < 140_000
  expect right_of[..right_of.size - 2].all(right => right < card.bounds().left)
}
