// Decides which sheet a date is on, and how far across it.
import time
import ./events { MinuteOfDay }
import ./paper { Column }

// Time starts in the crater, and stops short of each sheet's edge, so that even a month's last
// event has enough foam on its own sheet to hold a flag.
const first_column = paper.crater - 20
pub const last_column = paper.width - 24

// The sheets of a log whose first event is on `start`. They're indexed from 0.
pub data Timeline { start: time.Date }

// The days that a sheet covers, including the last, and the column at which they begin.
pub data Period { first: time.Date, last: time.Date, left: Column }
  where first.day_number() <= last.day_number() and left < last_column

// The first sheet sets the scale, which a few days would do badly. So a log that starts late in a
// month has the next month on that sheet too.
fn Timeline.first_month(self) -> time.YearMonth {
  month = @start.year_month()
  if @start.day <= 15 { month } else { month.plus_months(1) else month }
}

pub fn Timeline.sheet_of(self, date: time.Date) -> Size {
  // A sheet is a calendar month, but a log that starts after the 15th has two on its first.
  spec months = (date.year - @start.year) * 12 + date.month - @start.month
  claim result == max(if @start.day > 15 { months - 1 } else { months }, 0)

  max(@first_month().months_until(date.year_month()), 0)
}

// A later date is never on an earlier sheet.
pub proof fn sheets_run_forward(timeline: Timeline, earlier: time.Date, later: time.Date) {
  require earlier.day_number() <= later.day_number()
  claim timeline.sheet_of(earlier) <= timeline.sheet_of(later)
}

// Returns none for a sheet after the year 9999.
pub fn Timeline.period(self, sheet: Size) -> Period? {
  month = try @first_month().plus_months(sheet)
  if sheet == 0 {
    return Period { first: @start, last: month.last_day(), left: first_column }
  }

  Period { first: month.first_day(), last: month.last_day(), left: 0 }
}

pub fn Period.has(self, date: time.Date) -> Bool {
  @first.day_number() <= date.day_number() <= @last.day_number()
}

// Each date from the log's start is in the period of its own sheet, and of no other.
pub proof fn one_sheet_has_each_date(timeline: Timeline, date: time.Date, sheet: Size) {
  require timeline.start.day_number() <= date.day_number()
  claim timeline.period(timeline.sheet_of(date)) is not none
  claim if timeline.period(sheet) is some(period) {
    period.has(date) == (timeline.sheet_of(date) == sheet)
  }
}

pub fn Period.days(self) -> Int { time.days_between(@first, @last) + 1 }

pub fn Period.column(self, date: time.Date, minute: MinuteOfDay = 0) -> Column {
  require @has(date)
  claim @left <= result < last_column

  // Time is spread evenly across the sheet, to the minute, and rounded down to a column.
  spec minutes = (date.day_number() - @first.day_number()) * 1440 + minute
  spec all_minutes = (@last.day_number() + 1 - @first.day_number()) * 1440
  claim 0 <= minutes * (last_column - @left) - (result - @left) * all_minutes < all_minutes

  elapsed = time.days_between(@first, date) * 1440 + minute
  @left + elapsed * (last_column - @left) / (@days() * 1440)
}

// An event that's later is never drawn further left on its sheet.
pub proof fn time_runs_right(
  period: Period,
  earlier: (time.Date, MinuteOfDay),
  later: (time.Date, MinuteOfDay),
) {
  require period.first.day_number() <= earlier.0.day_number()
  require later.0.day_number() <= period.last.day_number()
  require earlier.0.day_number() * 1440 + earlier.1 <= later.0.day_number() * 1440 + later.1
  claim period.column(earlier.0, earlier.1) <= period.column(later.0, later.1)
}

pub fn Period.title(self) -> Text {
  opening = time.month_names[@first.month - 1]
  closing = "{time.month_names[@last.month - 1]} {@last.year}"
  if @first.year != @last.year { return "{opening} {@first.year} to {closing}" }
  if @first.month == @last.month { closing } else { "{opening} to {closing}" }
}
