// These tests measure the SVG files themselves, as a person with a ruler would.
import time
import ./events { Event }
import ./helpers {
  Bunch, Crowd, Diary, Label, Step, cup_goals, day, log_of, random_palette, reading_week, sheets_of,
}
import ./reader
import ./ruler { Bounds, Point, Shape, shapes_of }

// The pale outline of a tongue, then its coloured body, and then its dots.
fn tongue_shapes(shapes: [Shape], number: Int) -> List<Shape> {
  first = ruler.find(shapes, "tongue-{number}")
  count = shapes[first..].find_where(shape => shape.tag is "use" | "g") else panic("flags follow")
  copy shapes[first..first + count]
}

fn outline_of(shapes: [Shape], number: Int) -> Shape { tongue_shapes(shapes, number)[0] }

test "each tongue on the paper has its event's area, and is below the top" (diary: Diary) {
  sheets = diary.sheets(12)
  spoon = F64((diary.spoon.size else sheets[0].spoon).units)
  for sheet in sheets {
    shapes = shapes_of(draw(sheet).svg)
    top = shapes[0].point(0.0, ruler.numbers_in(shapes[0].get("viewBox"))[1]).height
    for piece in sheet.carried + sheet.poured {
      outline = outline_of(shapes, piece.number)
      wanted = F64(piece.event.size.units) / spoon * 40.0 * 40.0
      expect (outline.area() - wanted).abs() <= 0.005001
      expect outline.corners().all(point => not (0 <= point.x <= 140_000) or point.height < top)
    }
  }
}

test "a tongue's colour fills most of its outline, and nothing strays outside" (diary: Diary) {
  for sheet in diary.sheets(6) {
    shapes = shapes_of(draw(sheet).svg)
    for piece in sheet.carried + sheet.poured {
      parts = tongue_shapes(shapes, piece.number)
      (whole, body) = (parts[0].spans(), parts[1].spans())
      expect body.size == whole.size
      for column, span in body {
        expect span.low == whole[column].low and span.high <= whole[column].high
        expect 4 * (span.high - span.low) >= 3 * (whole[column].high - span.low)
      }

      for dot in parts[2..] {
        (x, y, radius) = (dot.number("cx"), dot.number("cy"), dot.number("r"))
        first = dot.point(x - radius, y - radius)
        last = dot.point(x + radius, y + radius)
        for column in first.x / 100..=last.x / 100 {
          expect body[column].low <= first.height < last.height <= body[column].high
        }
      }
    }
  }
}

test "on the paper, the tongues lie on the plain foam with no gap or overlap" (diary: Diary) {
  for sheet in diary.sheets(6) {
    shapes = shapes_of(draw(sheet).svg)
    var foam_top = shapes[ruler.find(shapes, "plain")].spans()
    for outline in shapes.filter(shape => shape.get("id").starts_with("tongue-")) {
      for column, span in outline.spans() {
        if not (0 <= column <= 1400) { continue }
        expect span.low == foam_top[column].high
        foam_top[column] = span
      }
    }

    // The flags and the debris are placed by this surface.
    left = if sheet.index == 0 { paper.crater } else { 0 }
    for column in left..=1400 { expect foam_top[column].high == sheet.surface[column] }
  }
}

// The key's swatch is the shape just before a kind's name, below the floor.
fn swatch_of(shapes: [Shape], kind: Str) -> Text {
  name = shapes.find_where(shape => shape.words == kind and shape.number("y") > 860.0)
    else panic("that kind isn't in the key")
  shapes[name - 1].fill
}

fn flag_labelled(shapes: [Shape], label: Str) -> ruler.Flag {
  ruler.flags_of(shapes).first_where(flag => flag.title.starts_with("{label} ("))
    else panic("there's no such flag")
}

fn expect_coloured_by_kind(sheets: [Sheet]) {
  var colors = Map<Text, (Text, Text)>()
  for sheet in sheets {
    shapes = shapes_of(draw(sheet).svg)
    for piece in sheet.carried + sheet.poured {
      parts = tongue_shapes(shapes, piece.number)
      (pale, main) = colors.get_or_insert(piece.event.kind, (parts[0].fill, parts[1].fill))
      expect (parts[0].fill, parts[1].fill) == (pale, main)
      expect swatch_of(shapes, piece.event.kind) == main
    }

    for piece in sheet.poured.filter(piece => not piece.event.label.is_empty()) {
      flag = flag_labelled(shapes, piece.event.label)
      expect (flag.cloth.fill, flag.band.fill) == colors[piece.event.kind]
    }
  }

  expect Set.of(colors.values().flat_map(((pale, main)) => [pale, main])).size == 2 * colors.size
}

test "each kind has its own colour, on its tongues, its flags and every key" (diary: Diary) {
  expect_coloured_by_kind(diary.sheets(8))
}

test "choosing colours changes nothing but colours, and each kind still has its own" (
  diary: Diary,
  seed: Int,
) {
  chosen = sheets_of(diary.log(6), spoon: diary.spoon.size, colors: random_palette(seed))
  expect_coloured_by_kind(chosen)
  expect chosen.map(uncoloured) == diary.sheets(6).map(uncoloured)
}

// The sheet's SVG, without the values of its colours.
fn uncoloured(sheet: Sheet) -> Text {
  draw(sheet).svg
    .split('"')
    .filter(part => not (part.size == 7 and part.starts_with("#")))
    .join("'")
}

test "a kind keeps its colour on a sheet that lacks the earlier kinds" {
  january = List.filled_by(14, at => Event { date: day("2026-01-01"), kind: "k{at}" })
  march = [13, 2, 13].map(at => Event { date: day("2026-03-01"), kind: "k{at}" })
  expect_coloured_by_kind(sheets_of(january + march))
}

test "a tongue of one spoonful has the area of the key's square, which is 12 mm each way" {
  log = [Event { date: day("2026-01-01"), size: 1250.5 }]
  shapes = shapes_of(draw(sheets_of(log, spoon: 1250.5)[0]).svg)
  caption = shapes.find_where(shape => shape.words == "one spoonful") else panic("there's a key")
  expect shapes[caption + 1].words == "= 1,250.5"

  square = shapes[caption - 1]
  corners = square.corners()
  expect (corners[2].x - corners[0].x, corners[0].height - corners[2].height) == (4000, 4000)
  expect outline_of(shapes, 0).area() == square.area()
  expect shapes[0].get("width") == "420mm" and shapes[0].get("viewBox") == "0 0 1400 990"
}

// Where each day begins on the tape measure, and what's written there.
fn days_on_tape(shapes: [Shape]) -> List<(Int, Text)> {
  tape = shapes.find_where(shape => shape.fill == "#ffd95a" and shape.get("d").ends_with("z"))
    else panic("there's a tape")
  ticks = shapes[tape + 1].corners().map(point => point.x)
  numbers = shapes[tape + 3..].split_where(shape => shape.tag != "text")[0]
  numbers.map(number => {
    x = number.point(number.number("x"), 0.0).x
    (ticks.last_where(tick => tick <= x) else 0, copy number.words)
  })
}

fn expect_starts_at_dates(sheet: Sheet) {
  shapes = shapes_of(draw(sheet).svg)
  days = days_on_tape(shapes)
  if days.size == 1 { return }  // The calendar's last sheet can be too short to measure.

  day_width = (days[days.size - 1].0 - days[0].0) / (days.size - 1)
  for piece in sheet.poured {
    (midnight, written) = days[time.days_between(sheet.period.first, piece.event.date)]
    expect written.cut(' ').0 == "{piece.event.date.day}"

    // The tick and the tongue are each rounded down to a whole unit.
    start = outline_of(shapes, piece.number).corners().map(point => point.x).min() else 0
    expect (start - midnight - day_width * piece.event.minute / 1440).abs() <= 105
  }
}

test "a tongue starts above its day and time on the tape measure" (diary: Diary) {
  for sheet in diary.sheets(8) { expect_starts_at_dates(sheet) }
}

test "a tongue starts above its time on a first sheet of two months" {
  last = Event { date: day("2026-02-28"), minute: each(0, 720, 1439) }
  expect_starts_at_dates(sheets_of([Event { date: day("2026-01-16"), minute: 900 }, last])[0])
}

fn ends_of(toothpick: Shape) -> (Point, Point) {
  [foot, tip] = toothpick.corners()[..] else panic("a toothpick is one line")
  (foot, tip)
}

// A foot is rounded up to a whole unit.
fn expect_foot_in_tongue(foot: Point, outline: Shape) {
  tongue = outline.spans()[foot.x / 100]
  expect tongue.low <= foot.height < tongue.high + 100
}

test "on the paper, a flag's toothpick stands in its own tongue" (diary: Diary) {
  for sheet in diary.sheets(8) {
    shapes = shapes_of(draw(sheet).svg)
    expect shapes.count(shape => shape.tag == "title") == sheet.poured.size
    for piece in sheet.poured {
      (foot, tip) = ends_of(shapes[ruler.find(shapes, "pick-{piece.number}")])
      expect_foot_in_tongue(foot, outline_of(shapes, piece.number))

      hoist = flag_labelled(shapes, piece.event.label).cloth.corners()[0]
      expect hoist.x == foot.x and foot.height < hoist.height <= tip.height
    }
  }
}

// Each line is between the band and the notch, with room for its tallest and deepest letters.
fn expect_lettering_within_cloths(shapes: [Shape]) {
  for flag in ruler.flags_of(shapes) {
    (cloth, band, notch) = (flag.cloth.bounds(), flag.band.bounds(), flag.cloth.corners()[2].x)
    expect not flag.lines.is_empty()
    for line in flag.lines {
      (x, y, size) = (line.number("x"), line.number("y"), line.number("font-size"))
      first = line.point(x, y + size / 4.0)
      last = line.point(x + line.number("textLength"), y - size)
      expect min(band.right, notch) <= first.x < last.x <= max(band.left, notch)
      expect cloth.low <= first.height and last.height <= cloth.high
    }
  }
}

test "a long title and a short one are both lettered within their flags" {
  expect_lettering_within_cloths(
    shapes_of(draw(sheets_of(reader.parse(reading_week).events)[0]).svg)
  )
}

test "a flag's lettering lies within its cloth, whatever the flag's size" {
  count = each(4, 28, 56, 112, 308)
  log = List.filled_by(count, at => Event {
    date: day("2026-02-01").with_day(1 + at * 28 / count),
    label: Label.all[at % 4].text,
  })

  expect_lettering_within_cloths(shapes_of(draw(sheets_of(log_of([]) + log)[1]).svg))
}

// Where the head teacher, the rest of the debris, the cat and the young scientist are.
fn kept_clear(sheet: Sheet) -> List<Bounds> {
  fixtures = scenery.keep_clear(sheet.index)
  patches = fixtures + Debris.new(sheet, -extra_height(sheet.surface), fixtures).patches()
  patches.map(patch => Bounds {
    left: patch.left * 100,
    low: (860 - patch.bottom) * 100,
    right: patch.right * 100,
    high: (860 - patch.top) * 100,
  })
}

fn expect_flags_off_debris(sheet: Sheet, shapes: [Shape]) {
  things = kept_clear(sheet)
  for flag in ruler.flags_of(shapes) {
    hoist = flag.band.bounds()
    cloth = Bounds { ..flag.cloth.bounds(), high: hoist.high }  // Its tip curls up a little.
    expect not things.any(thing => thing.overlaps(cloth))
  }
}

test "a busy week's flags keep off the chairs and rosettes that it carries" {
  sheet = sheets_of(reader.parse(reading_week).events)[0]
  expect kept_clear(sheet).size == 7
  expect_flags_off_debris(sheet, shapes_of(draw(sheet).svg))
}

test "sixty goals on one day don't hide the head teacher" {
  sheet = sheets_of(reader.parse(cup_goals()).events)[0]
  expect_flags_off_debris(sheet, shapes_of(draw(sheet).svg))
}

test "on the paper, flags keep off the debris and the cat" (diary: Diary) {
  for sheet in diary.sheets(12) { expect_flags_off_debris(sheet, shapes_of(draw(sheet).svg)) }
}

// Every event's flag can be read, and can be followed down its toothpick to its own tongue.
fn expect_flags_in_full_view(sheet: Sheet) {
  shapes = shapes_of(draw(sheet).svg)
  expect ruler.covered_flags(shapes) == 0
  expect_flags_off_debris(sheet, shapes)
  expect_lettering_within_cloths(shapes)

  flags = ruler.flags_of(shapes)
  picks = shapes.filter(shape => shape.get("id").starts_with("pick-"))
  expect flags.size == picks.size == sheet.poured.size

  heading = shapes[0].point(0.0, ruler.numbers_in(shapes[0].get("viewBox"))[1] + 108.0).height
  for at, piece in sheet.poured {
    (cloth, band) = (flags[at].cloth.bounds(), flags[at].band.bounds())
    expect 0 < cloth.left and cloth.right < 140_000 and 0 <= cloth.low and band.high <= heading
    expect flags[at].lines.all(line => line.number("font-size") >= 6.0)

    (foot, tip) = ends_of(picks[at])
    expect_foot_in_tongue(foot, outline_of(shapes, piece.number))
    expect tip.x == flags[at].band.corners()[0].x and band.low < tip.height <= band.high + 300
  }
}

test "up to 400 flags are all in full view, however they're bunched" (crowd: Crowd) {
  set_time_limit(120s)
  expect_flags_in_full_view(crowd.sheet())
}

test "400 of the widest flags are in full view, at either edge and on any paper" {
  set_time_limit(120s)
  (day, is_spread) = each((1, false), (28, false), (1, true))
  first = Bunch { day, is_spread, throng: :most, size: each(u8(0), 3, 255), label: :widest }
  crowd = Crowd { first, others: [], follows_january: each(false, true), spoon: :automatic }
  expect_flags_in_full_view(crowd.sheet())
}

test "a tongue that crosses a join has the same outline in both files" {
  sheets = sheets_of(log_of([]) + [Event { date: day("2026-01-30"), size: 100 }], 2)
  leaving = outline_of(shapes_of(draw(sheets[0]).svg), 1).corners()
  expect leaving.any(point => point.x > 140_000)
  expect outline_of(shapes_of(draw(sheets[1]).svg), 1).corners()
    == leaving.map(point => Point { ..point, x: point.x - 140_000 })
}

test "later events don't change a byte of a finished sheet" (diary: Diary, later: List<Step>) {
  before = diary.sheets(6)
  log = diary.log(6) + diary.events_after_sheet(before.size - 1, later)
  after = sheets_of(log, spoon: diary.spoon.size)
  for at, sheet in before { expect draw(after[at]).svg == draw(sheet).svg }
}

test "a sheet is A3, unless its foam needs taller paper" {
  sheets = sheets_of(log_of([]) + [Event { date: day("2026-02-03"), size: 9000 }])
  expect draw(sheets[0]).svg.contains(`width="420mm" height="297mm" viewBox="0 0 1400 990"`)
  expect extra_height(sheets[1].surface) > 0
  expect draw(sheets[1]).svg.contains("viewBox=\"0 -{extra_height(sheets[1].surface)} 1400 ")
}

test "taller paper has the same scale and floor, and all of it is shown" {
  log = log_of([]) + [Event { date: day("2026-02-03"), size: each(100, 3000, 9000) }]
  shapes = shapes_of(draw(sheets_of(log)[1]).svg)
  [left, top, width, height] =
    ruler.numbers_in(shapes[0].get("viewBox"))[..] else panic("a viewBox has four numbers")
  expect (left, width, top + height) == (0.0, 1400.0, 990.0)
  expect (shapes[0].get("width"), shapes[0].get("height")) == ("420mm", "{height * 3.0 / 10.0}mm")

  clip = shapes[ruler.find(shapes, "sheet") + 1]
  expect (clip.number("y"), clip.number("width"), clip.number("height")) == (top, width, height)
}

test "the dribble in the file runs unbroken past the right-hand edge" {
  index = each(0, 1, 7)
  shapes = shapes_of(draw(sheets_of(log_of([]), 8)[index]).svg)
  plain = shapes[ruler.find(shapes, "plain")].spans()
  left = if index == 0 { paper.crater } else { 0 }
  for column in left - 1..=1401 { expect plain.has(column) }
  expect plain.all((_, span) => span.high >= 300)
}

// A viewer may draw a piece at one resolution and then fit it to the page, which smears it if it's
// stretched more one way than the other.
test "everything is drawn in its true proportions" (diary: Diary) {
  for sheet in diary.sheets(8) {
    for shape in shapes_of(draw(sheet).svg) {
      origin = shape.point(0.0, 0.0)
      across = origin.distance_to(shape.point(1000.0, 0.0))
      down = origin.distance_to(shape.point(0.0, 1000.0))
      expect (across - down).abs() <= 3.0  // Each point is rounded.
    }
  }
}

// test/sharp.py shows why, but it needs Chromium.
test "in every place, whatever casts a soft shadow is on a clear backing that covers the paper" {
  log = log_of([]) + [Event { date: day("2026-02-03"), size: 9000 }]
  shapes = shapes_of(draw(sheets_of(log, 7)[each(0..7)]).svg)
  backing = shapes[ruler.find(shapes, "backing")]
  expect backing.number("fill-opacity") == 0.0
  expect "0 {backing.get("y")} {backing.get("width")} {backing.get("height")}"
    == shapes[0].get("viewBox")
  for at, shape in shapes {
    if shape.get("filter") != "" { expect shapes[at + 1].get("href") == "#backing" }
  }
}
