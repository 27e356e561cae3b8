import ./events { Event }
import ./helpers { Step, day, log_of, sheets_of }
import ./invent
import ./poster

fn planted(sheet: Sheet) -> List<Flag> {
  plant(sheet, -poster.extra_height(sheet.surface), []).flags
}

fn expect_well_planted(sheet: Sheet) {
  flags = planted(sheet)
  for at, piece in sheet.poured {
    Flag { x, foot, cloth } = flags[at]
    tongue = piece.tongue
    base = tongue.base[x - tongue.start]
    expect foam.page_y(base + tongue.thickness_at(x)) <= foot <= foam.page_y(base)
    expect 0 < cloth.left and cloth.right < paper.width
    expect cloth.top >= paper.heading_height - poster.extra_height(sheet.surface)
    expect sheet.surface[cloth.left..cloth.right].all(level => cloth.bottom < foam.page_y(level))
  }
}

test "each flag stands in its own tongue, above the foam and on the sheet" (steps: List<Step>) {
  for sheet in sheets_of(log_of(steps)) { expect_well_planted(sheet) }
}

test "there's a flag for the first and last minutes of a month, whatever the size" {
  size = each(events.EventSize(0), 0.001, 100, 1_000_000)
  label = "火".repeat(each(0, 500))
  first = Event { date: day("2026-02-01"), size, label }
  last = Event { date: day("2026-02-28"), minute: 1439, size, label }
  expect_well_planted(sheets_of(log_of([]) + [first, last])[1])
}

test "flags don't overlap, even on a month of baby feeds" {
  text = invent.log(each(invent.Topic.all), each(1, 2), 2) else panic("two months")
  for sheet in sheets_of(events.parse(text).events) {
    flags = planted(sheet)
    for at, flag in flags {
      expect not flags[..at].any(other => other.cloth.overlaps(flag.cloth))
    }
  }
}

test "when the sky is full, every event still has its flag" {
  sheet = sheets_of(List.filled(400, Event { date: day("2026-01-01"), label: "a long label" }))[0]
  expect_well_planted(sheet)
  expect draw(sheet, -poster.extra_height(sheet.surface), []).text().count("<title>") == 400
}

test "a label is written as text, and a blank one is the kind" {
  date = day("2026-01-01")
  log = [Event { date, label: "<Tom & Jerry>\u{1}" }, Event { date, kind: "nap", size: 2.5 }]
  svg = poster.draw(sheets_of(log)[0])
  expect svg.contains(">&lt;Tom &amp; Jerry&gt;\u{fffd}</text>")
  expect svg.contains(">nap</text>") and svg.contains(">1 Jan · 2.5</text>")
}

test "flags shrink when a burst at the edge of a sheet leaves them no room" {
  burst = List.filled(20, Event { date: day("2026-02-28"), size: 5, label: "a longish label" })
  planting = plant(sheets_of(log_of([]) + burst)[1], 0, [])
  expect planting.style is :medium | :small and not planting.is_crowded
}

test "events on one day get toothpicks that can be told apart" {
  flags = planted(sheets_of(List.filled(5, Event { date: day("2026-01-01") }))[0])
  for at, flag in flags {
    expect flags[..at].all(other => (other.x - flag.x).abs() > 3)
  }
}
