import ./helpers { day }

test "a sheet is a month" {
  timeline = Timeline { start: day("2026-01-15") }
  expect timeline.sheet_of(day("2026-01-31")) == 0
  expect timeline.sheet_of(day("2026-02-01")) == 1
  expect timeline.period(25)
    == Period { first: day("2028-02-01"), last: day("2028-02-29"), left: 0 }
  expect timeline.period(0)?.title() == "January 2026"
}

test "a log that starts late in a month has the next one on its first sheet" {
  timeline = Timeline { start: day("2025-12-16") }
  expect timeline.sheet_of(day("2026-01-31")) == 0
  expect timeline.sheet_of(day("2026-02-01")) == 1
  expect timeline.period(0)?.title() == "December 2025 to January 2026"
}

test "the calendar ends with the year 9999" {
  timeline = Timeline { start: day("9999-12-31") }
  expect timeline.period(0)?.days() == 1
  expect timeline.period(1) is none
}

test "a month runs from the left edge almost to the right" {
  period = Period { first: day("2026-04-01"), last: day("2026-04-30"), left: 0 }
  expect period.column(day("2026-04-01")) == 0
  expect period.column(day("2026-04-16")) == 688
  expect period.column(day("2026-04-30"), 1439) == 1375
}

test "every date is in its sheet's period, and the next period follows on" (
  start: time.Date,
  days_later: u16,
) {
  timeline = Timeline { start }
  date = start.plus_days(days_later) else return
  sheet = timeline.sheet_of(date)
  period = timeline.period(sheet) else panic("a date has a sheet")
  expect period.first <= date <= period.last
  expect timeline.period(sheet + 1)?.first == period.last.plus_days(1)
}
