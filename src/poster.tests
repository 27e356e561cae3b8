// These tests measure the SVG files themselves, as a person with a ruler would.
import ./events { Event }
import ./helpers { Step, day, events_after, log_of, sheets_of }

fn between(text: Str, before: Str, after: Str) -> Str {
  (_, some(rest)) = text.cut_text(before) else panic("not found")
  rest.cut_text(after).0
}

fn corners(svg: Str, number: Int) -> List<(Int, Int)> {
  points_of(between(svg, "id=\"tongue-{number}\" d=\"M", "z"))
}

// The corners of a path, in units across and hundredths up.
fn points_of(path: Str) -> List<(Int, Int)> {
  numbers = path.replace("l", " ").words().map(word => word.to_int() else panic("not a number"))
  var points = List<(Int, Int)>(), x = 0, y = 0
  for step in numbers.chunks(2) {
    x += step[0]
    y += step[1]
    points.push((x, y))
  }

  points
}

// The shoelace formula.
fn twice_the_area(points: [(Int, Int)]) -> Int {
  var sum = 0
  for at, (x, y) in points {
    (next_x, next_y) = points[(at + 1) % points.size]
    sum += next_x * y - x * next_y
  }

  sum
}

test "each tongue in the file has its event's area, and is below the top" (steps: List<Step>) {
  sheets = sheets_of(log_of(steps.first_items(12)))
  spoon = F64(sheets[0].spoon.units)
  for sheet in sheets {
    svg = draw(sheet)
    top = between(svg, "viewBox=\"0 ", " ").to_int() else panic("not a number")
    for piece in sheet.carried + sheet.poured {
      points = corners(svg, piece.number)
      wanted = F64(piece.event.size.units) / spoon * 40.0 * 40.0 * 100.0
      expect (F64(twice_the_area(points)) / 2.0 - wanted).abs() <= 0.5001
      expect points.all(((x, y)) => not (0 <= x <= 1400) or y < (860 - top) * 100)
    }
  }
}

test "a tongue that crosses a join has the same outline in both files" {
  sheets = sheets_of(log_of([]) + [Event { date: day("2026-01-30"), size: 100 }], 2)
  leaving = corners(draw(sheets[0]), 1)
  expect leaving.any(((x, _)) => x > 1400)
  expect corners(draw(sheets[1]), 1) == leaving.map(((x, y)) => (x - 1400, y))
}

test "later events don't change a byte of a finished sheet" (steps: List<Step>, later: List<Step>) {
  log = log_of(steps.first_items(6))
  before = sheets_of(log)
  next_month = before[before.size - 1].period.last.plus_days(1) else panic("too far ahead")
  after = sheets_of(log + events_after(next_month, later), before.size + 1)
  for at, sheet in before { expect draw(after[at]) == draw(sheet) }
}

test "a sheet is A3, unless its foam needs taller paper" {
  sheets = sheets_of(log_of([]) + [Event { date: day("2026-02-03"), size: 9000 }])
  expect draw(sheets[0]).contains(`width="420mm" height="297mm" viewBox="0 0 1400 990"`)
  expect extra_height(sheets[1].surface) > 0
  expect draw(sheets[1]).contains("viewBox=\"0 -{extra_height(sheets[1].surface)} 1400 ")
}

test "the dribble in the file runs unbroken past the right-hand edge" {
  index = each(0, 1, 7)
  svg = draw(sheets_of(log_of([]), 8)[index])
  points = points_of(between(svg, "id='plain' d='M", "V"))
  expect points[0].0 < if index == 0 { paper.crater } else { 0 }
  expect points[points.size - 1].0 > 1400
  expect points.all(((_, y)) => y >= 300)
}
