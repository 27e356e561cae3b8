import ./events { Event }
import ./helpers { Diary, Step, day, log_of, sheets_of }
import ./poster
import ./ruler

fn debris_on(sheet: Sheet) -> Debris { Debris.new(sheet, -poster.extra_height(sheet.surface), []) }

test "a busy week carries off the head teacher, a chair and a rosette" {
  week = day("2026-02-10").through(day("2026-02-16")).map(date => Event { date, size: 100 })
  debris = debris_on(sheets_of(log_of([]) + week)[1])
  expect debris.floaters.map(floater => floater.thing)[..3] == [:head_teacher, :chair, :rosette]
}

test "a quiet month has only the cat" {
  debris = debris_on(sheets_of(log_of([]), 3)[2])
  expect debris.floaters.is_empty() and debris.cat_x is not none
}

test "the cat stays away from a month with no quiet spell" {
  every_day = day("2026-01-01").through(day("2026-02-28")).map(date => Event { date })
  expect debris_on(sheets_of(every_day)[1]).cat_x is none
}

test "nothing is cut by a join, or floats on nothing" (steps: List<Step>) {
  for sheet in sheets_of(log_of(steps)) {
    debris = debris_on(sheet)
    expect debris.patches().all(patch => patch.left > 0 and patch.right < paper.width)
    expect debris.floaters.all(floater => floater.y >= foam.page_y(sheet.surface[floater.x]))
  }
}

test "on the paper, each floating thing meets the foam" {
  week = day("2026-02-10").through(day("2026-02-16")).map(date => Event { date, size: 100 })
  sheet = sheets_of(log_of([]) + week)[1]
  debris = debris_on(sheet)
  origins = ruler.shapes_of(debris.behind_foam().text()).map(shape => shape.point(0.0, 0.0))
  expect debris.floaters.size >= 3
  for floater in debris.floaters {
    lowest = sheet.surface[floater.x - 10..floater.x + 11].min() else 0
    expect origins.any(origin => {
      origin.x == floater.x * 100 and lowest <= origin.height < sheet.surface[floater.x] + 100
    })
  }
}

// flags.tests relies on this, to show that there's room for 400 flags.
test "the debris and the cat take a limited room" (diary: Diary) {
  for sheet in diary.sheets(12) {
    sizes =
      debris_on(sheet).patches().map(patch => (patch.right - patch.left, patch.bottom - patch.top))
    expect sizes.size <= 7 and sizes.all(((width, height)) => width <= 220 and height <= 166)
    expect sizes.count(((width, height)) => width > 118 or height > 98) <= 2
  }
}
