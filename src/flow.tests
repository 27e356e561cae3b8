import ./helpers { Diary, Step, day, log_of, sheets_of }

// The top and bottom of each tongue that has any thickness at a column, from the floor up.
fn layers_at(sheet: Sheet, column: Int) -> List<(Int, Int, Int)> {
  var layers = List<(Int, Int, Int)>()
  for piece in sheet.carried + sheet.poured {
    tongue = piece.tongue
    if tongue.thickness_at(column) == 0 { continue }
    bottom = tongue.base[column - tongue.start]
    layers.push((piece.number, bottom, bottom + tongue.thickness_at(column)))
  }

  layers
}

test "neighbouring sheets join, tongue for tongue" (diary: Diary) {
  sheets = diary.sheets()
  for at in 1..sheets.size {
    expect sheets[at - 1].surface[paper.width] == sheets[at].surface[0]
    expect layers_at(sheets[at - 1], paper.width) == layers_at(sheets[at], 0)
  }
}

test "a sheet's tongues fill it from the plain foam to the surface" (
  diary: Diary,
  column: paper.Column,
) {
  for sheet in diary.sheets() {
    var level = if sheet.index == 0 { scallops.spill()[column] } else { scallops.dribble()[column] }
    for (_, bottom, top) in layers_at(sheet, column) {
      expect bottom == level
      level = top
    }

    expect level == sheet.surface[column]
  }
}

test "every event is poured once, on its own month's sheet" (diary: Diary) {
  sheets = diary.sheets()
  expect sheets.flat_map(sheet => sheet.poured.map(piece => piece.event)) == diary.log()
  for sheet in sheets {
    for piece in sheet.poured { expect diary.sheet_of(piece.event.date) == sheet.index }
  }
}

test "later events leave the finished sheets alone" (diary: Diary, later: List<Step>) {
  before = diary.sheets()
  log = diary.log() + diary.events_after_sheet(before.size - 1, later)
  expect sheets_of(log, spoon: diary.spoon.size)[..before.size] == before
}

test "after the last event the dribble carries on" {
  sheets = sheets_of(log_of([]), 4)
  expect sheets[3].poured.is_empty() and sheets[3].carried.is_empty()
  expect sheets[3].surface.all(level => level >= foam.thinnest)
}

test "what can't be drawn is refused before any sheet is made" {
  expect Eruption.new([]) fails :no_events

  giant = Event { date: day("2026-02-01"), size: 9_000_000_000_000 }
  expect Eruption.new(log_of([]) + [giant]) fails :too_large(_)
  expect Eruption.new(log_of([])).each_sheet(96_000, _ => panic("too soon")) fails :past_calendar
}

test "the first sheet's foam fits, even if it all comes in one day" {
  date = day(each("2026-01-01", "2026-01-31", "9999-12-31"))
  sheet = sheets_of(List.filled(each(1, 8, 40), Event { date, size: each(0.5, 120) }))[0]
  expect sheet.surface.all(level => level <= highest_first_peak)

  // It isn't shrunk to nothing, though the calendar's last sheet has only a day's worth.
  least = if sheet.period.days() == 1 { 600_000 } else { 2_000_000 }
  expect sheet.poured.sum(piece => piece.tongue.thickness.sum()) > least
}

test "kinds are numbered as they first appear, and spelling and case tell them apart" {
  log = ["b", "a", "b", "B", "a "].map(kind => Event { date: day("2026-01-01"), kind })
    + ["c", "a"].map(kind => Event { date: day("2026-03-01"), kind })
  expect sheets_of(log).flat_map(sheet => sheet.poured.map(piece => piece.kind_number))
    == [0, 1, 0, 2, 3, 4, 1]
}
