import ./debris { Debris }
import ./events { Event }
import ./helpers { Bunch, Crowd, Step, cup_goals, day, log_of, sheets_of }
import ./invent
import ./poster
import ./reader
import ./scenery

fn planted(sheet: Sheet, obstacles: [Patch] = []) -> List<Flag> {
  plant(sheet, -poster.extra_height(sheet.surface), obstacles).flags
}

fn expect_well_planted(sheet: Sheet, obstacles: [Patch] = []) {
  flags = planted(sheet, obstacles)
  for at, piece in sheet.poured {
    Flag { x, foot, cloth, .. } = flags[at]
    tongue = piece.tongue
    base = tongue.base[x - tongue.start]
    expect foam.page_y(base + tongue.thickness_at(x)) <= foot <= foam.page_y(base)
    expect 0 < cloth.left and cloth.right < paper.width
    expect cloth.top >= paper.heading_height - poster.extra_height(sheet.surface)
    expect sheet.surface[cloth.left..cloth.right].all(level => cloth.bottom < foam.page_y(level))
  }
}

test "each flag stands in its own tongue, above the foam and on the sheet" (steps: List<Step>) {
  for sheet in sheets_of(log_of(steps)) { expect_well_planted(sheet) }
}

test "there's a flag for the first and last minutes of a month, whatever the size" {
  size = each(events.EventSize(0), 0.001, 100, 1_000_000)
  label = "火".repeat(each(0, 500))
  first = Event { date: day("2026-02-01"), size, label }
  last = Event { date: day("2026-02-28"), minute: 1439, size, label }
  expect_well_planted(sheets_of(log_of([]) + [first, last])[1])
}

test "flags don't overlap, even on a month of baby feeds" {
  text = invent.log(each(invent.Topic.all), each(1, 2), 2) else panic("two months")
  for sheet in sheets_of(reader.parse(text).events) {
    flags = planted(sheet)
    for at, flag in flags {
      expect not flags[..at].any(other => other.cloth.overlaps(flag.cloth))
    }
  }
}

test "on a sheet that's too full, every event still has its flag" {
  sheet = sheets_of(List.filled(401, Event { date: day("2026-01-01"), label: "a long label" }))[0]
  expect_well_planted(sheet)
  expect poster.draw(sheet).svg.count("<title>") == 401
}

test "a label is written as text, and a blank one is the kind" {
  date = day("2026-01-01")
  log = [Event { date, label: "<Tom & Jerry>\u{1}" }, Event { date, kind: "nap", size: 2.5 }]
  svg = poster.draw(sheets_of(log)[0]).svg
  expect svg.contains(">&lt;Tom &amp; Jerry&gt;\u{fffd}</text>")
  expect svg.contains(">nap</text>") and svg.contains(">1 Jan · 2.5</text>")
}

test "flags shrink when a burst at the edge of a sheet leaves them no room" {
  burst = List.filled(20, Event { date: day("2026-02-28"), size: 5, label: "a longish label" })
  planting = plant(sheets_of(log_of([]) + burst)[1], 0, [])
  expect planting.style is :medium | :small and planting.flags.all(flag => flag.hoist == flag.x)
}

test "events on one day get toothpicks that can be told apart" {
  flags = planted(sheets_of(List.filled(each(2..16), Event { date: day("2026-01-01") }))[0])
  for at, flag in flags {
    expect flags[..at].all(other => (other.x - flag.x).abs() > 3)
  }
}

test "beside a tower of goals, a flag with room stays upright, and the rest lean into the sky" {
  sheet = sheets_of(reader.parse(cup_goals()).events)[0]
  obstacles = Debris.new(sheet, 0, []).patches()
  Planting { style, flags } = plant(sheet, 0, obstacles)
  expect style == :small and flags.any(flag => flag.hoist != flag.x)
  expect_well_planted(sheet, obstacles)
  for at, piece in sheet.poured {
    if piece.event.kind == "league" { expect flags[at].hoist == flags[at].x }
  }
}

fn expect_room_for_400(obstacles: [Patch]) {
  first = Bunch { day: 1, is_spread: true, throng: :most, size: 1, label: :widest }
  sheet = Crowd { first, others: [], follows_january: false, spoon: :large }.sheet()
  var taken = copy obstacles
  for flag in plant_leaning(sheet, paper.heading_height, obstacles).flags {
    expect not taken.any(other => other.overlaps(flag.cloth))
    taken.push(flag.cloth)
  }
}

data Spot { x: paper.Column, y: Level }
type Level = Int where paper.heading_height <= it <= paper.floor

// debris.tests checks that there's never more debris than this, or larger.
test "400 of the widest flags find room, wherever the debris is" (spots: [Spot; 7]) {
  set_time_limit(120s)
  var obstacles = scenery.keep_clear(0)
  for at, spot in spots {
    (width, height) = if at < 2 { (220, 166) } else { (118, 98) }
    obstacles.push(Patch {
      left: spot.x,
      top: spot.y,
      right: spot.x + width,
      bottom: spot.y + height,
    })
  }

  expect_room_for_400(obstacles.map(with_overhang))
}

test "400 of the widest flags find room in 405 berths, where upright ones would spoil too many" {
  expect_room_for_400([Patch { left: 0, top: 0, right: paper.width, bottom: paper.floor - 298 }])
}
