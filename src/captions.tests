import ./events { Event }
import ./helpers { day, log_of, sheets_of }
import ./ruler
import ./scale { Spoon }

test "a sheet says which it is, and what a spoonful is" {
  sheet = Sheet { ..sheets_of(log_of([]), 2)[1], spoon: 1250.5 }
  svg = draw(sheet, 0, "Cats & naps").into_text()
  for words in [
    "Cats &amp; naps", "February 2026", "Sheet 2 · 0 events", "1 Feb", "28", "= 1,250.5",
  ] {
    expect svg.contains(">{words}</text>")
  }

  expect not svg.contains(">29</text>")
}

type Year = Int where 0 <= it <= 9999

// The first and last months that a heading names. A month with no year is in the one that follows.
fn months_named(heading: Str) -> List<(Text, Int)> {
  last_year = heading.cut_last(' ').1?.to_int() else panic("a heading ends with a year")
  heading.split_text(" to ").map(part => {
    (month, year) = part.cut(' ')
    (Text(month), year?.to_int() else last_year)
  })
}

test "a card names its sheet's months and years, whole and within its edges" (year: Year) {
  sheet = sheets_of(log_of([]))[0]
  start = time.Date { year, month: each(1..=12), day: each(15, 16) }
  period = timeline.Timeline { start }.period(each(0, 1)) else return
  title = each("", "Books I finished")
  shapes = ruler.shapes_of(card(Sheet { ..sheet, period }, title).into_text())
  heading = shapes.filter(shape => shape.tag == "text").last_items(2)[0]

  var wanted = List<(Text, Int)>()
  for date in [period.first, period.last] {
    wanted.push_unique((Text(time.month_names[date.month - 1]), date.year))
  }

  expect months_named(heading.words) == wanted
  expect heading.words.words().list().count(word => word == "{year}") <= 1

  edges = shapes[1].bounds()
  (left, right) = (heading.number("x"), heading.number("x") + heading.number("textLength"))
  expect edges.left < heading.point(left, 55.0).x and heading.point(right, 55.0).x < edges.right
  expect heading.number("font-size") >= 14.0
}

test "the key has a kind whose foam ran in from the sheet before" {
  log = log_of([]) + [Event { date: day("2026-01-31"), kind: "late", size: 100 }]
  svg = key(sheets_of(log, 2)[1]).into_text()
  expect svg.contains(">late</text>") and not svg.contains(">event</text>")
}

test "the key counts the kinds that it has no room for" {
  log = List.filled_by(60, number => Event { date: day("2026-01-01"), kind: "kind {number}" })
  svg = key(sheets_of(log)[0]).into_text()
  expect svg.contains(">and {60 - svg.count(">kind ")} more</text>")
}

test "the spoonful's card shows the unit, as text on one line" {
  sheet = Sheet { ..sheets_of(log_of([]))[0], spoon: 1250.5 }
  (unit, shown) = each(("ml", " ml"), (" fl\n<oz> ", " fl &lt;oz&gt;"), (" ", ""))
  expect key(sheet, unit).into_text().contains(">= 1,250.5{shown}</text>")
}

test "any unit is within the spoonful's card, which is on the paper and covers no kind" {
  (letter, count) = (each("i", "W", "火"), each(1, 12, 30, 48, 49, 1000))
  log = List.filled_by(40, at => Event { date: day("2026-01-01"), kind: "{at}{letter.repeat(at)}" })
  sheet = Sheet { ..sheets_of(log)[0], spoon: each(Spoon(1), 8_888_888_888_888.888888) }
  shapes = ruler.shapes_of(key(sheet, letter.repeat(count)).into_text())
  [card, square, _, words] = shapes.last_items(4) else panic("the card is drawn last")
  right_of = shapes.filter(shape => shape.tag == "text").map(text => {
    text.point(text.number("x") + text.number("textLength"), 0.0).x
  })

  expect words.words.count(letter) == if count <= 48 { count } else { 47 }
  expect words.number("font-size") >= 6.0
  expect square.bounds().right < words.point(words.number("x"), 0.0).x
  expect right_of[right_of.size - 1] < card.bounds().right < 140_000
  expect right_of[..right_of.size - 2].all(right => right < card.bounds().left)
}
