// Helpers that the tests of several modules share.
import time
import ./events { Amount, Event, MinuteOfDay }
import ./flow { Eruption, Sheet }
import ./scale { Spoon }

pub fn day(text: Str) -> time.Date { time.Date.parse(text) else panic("not a date") }

// One event of a generated log. The gaps are a mix of bursts and quiet weeks.
pub data Step { gap: Gap, minute: MinuteOfDay, kind: Kind, size: u8 }

pub table Gap | days: Int {
  same_day    | 0
  next_day    | 1
  few_days    | 4
  week        | 7
  six_weeks   | 42
}

pub type Kind = ash | lava | steam

pub fn events_after(start: time.Date, steps: [Step]) -> List<Event> {
  var log = List<Event>(), date = start
  for number, step in steps {
    date = date.plus_days(step.gap.days) else panic("too far ahead")
    size = Amount.units(Int(step.size) * 1_000_000)
    log.push(Event { date, minute: step.minute, kind: step.kind.name, size, label: "#{number}" })
  }

  log.sorted_by(event => (event.date, event.minute))
}

// A generated log always has this first event, so that it has a start and a scale.
pub fn log_of(steps: [Step]) -> List<Event> {
  start = day("2026-01-09")
  opening: List<Event> = [Event { date: start, size: 100 }]
  opening + events_after(start, steps)
}

pub fn sheets_of(log: [Event], count: Size? = none, spoon: Spoon? = none) -> List<Sheet> {
  eruption = Eruption.new(log, spoon)
  var sheets = List<Sheet>()
  eruption.each_sheet(count else eruption.sheet_count(), sheet => sheets.push(sheet))
  sheets
}
