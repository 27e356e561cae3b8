// Helpers that the tests of several modules share.
import random
import time
import ./craft { Paper }
import ./events { Amount, Event, MinuteOfDay }
import ./flow { Eruption, Sheet }
import ./palette { Palette }
import ./scale { Spoon }

pub fn day(text: Str) -> time.Date { time.Date.parse(text) else panic("not a date") }

// One event of a generated log. The gaps are a mix of bursts and quiet weeks.
pub data Step { gap: Gap, minute: MinuteOfDay, kind: Kind, size: u8 }

pub table Gap | days: Int {
  same_day    | 0
  next_day    | 1
  few_days    | 4
  week        | 7
  six_weeks   | 42
}

pub type Kind = ash | lava | steam

// Papers for some of those kinds, or for all or none.
pub fn random_palette(seed: Int) -> Palette {
  var rng = random.new(seed), papers = Paper.all.map(paper => paper.name)
  rng.shuffle(edit papers)
  named = Kind.all.filter(_ => rng.chance(0.6))
  palette.parse(named.map(kind => "{kind.name}={papers[Int(kind)]}"))
}

pub fn events_after(start: time.Date, steps: [Step]) -> List<Event> {
  var log = List<Event>(), date = start
  for number, step in steps {
    date = date.plus_days(step.gap.days) else break  // The calendar has ended.
    size = Amount.units(Int(step.size) * 1_000_000)
    log.push(Event { date, minute: step.minute, kind: step.kind.name, size, label: "#{number}" })
  }

  log.sorted_by(event => (event.date, event.minute))
}

// These logs all have the same first event, so that a test knows their start and their scale.
pub fn log_of(steps: [Step]) -> List<Event> {
  start = day("2026-01-09")
  opening: List<Event> = [Event { date: start, size: 100 }]
  opening + events_after(start, steps)
}

pub fn sheets_of(
  log: [Event],
  count: Size? = none,
  spoon: Spoon? = none,
  colors: Palette = Palette.new(),
) -> List<Sheet> {
  eruption = Eruption.new(log, spoon, colors)
  var sheets = List<Sheet>()
  eruption.each_sheet(count else eruption.sheet_count(), sheet => sheets.push(sheet))
  sheets
}

// A busy week, which carries off the head teacher and more, with long titles and short ones.
pub const reading_week: Str = """
  2026-01-02,novel,320,Emma
  2026-01-12,novel,1200,The Count of Monte Cristo
  2026-01-12,comic,296,Maus
  2026-01-13,novel,600,Wuthering Heights
  2026-01-13,novel,880,Middlemarch
  2026-01-14,poetry,90,Ariel
  2026-01-15,novel,400,Persuasion
  2026-01-16,novel,500,It
  """

pub const new_year_books =
  "2025-12-20,novel,320,Emma\n2026-01-10,poetry,90,Ariel\n2026-02-10,comic,96,Maus\n"

// Twice as many kinds as there are papers and hues, with one event each.
pub fn many_kinds() -> Text {
  List.filled_by(740, at => "2026-01-{(1 + at / 30).zero_pad(2)},k{at}\n").join("")
}

// Sixty goals on one day, which make a tower with the head teacher on top.
pub fn cup_goals() -> Text {
  league = ["01", "04", "08", "15", "22"].map(date => "2026-01-{date},league,1,Home match\n")
  league.join("") + List.filled_by(60, at => "2026-01-10,cup,1,Cup goal {at + 1}\n").join("")
}

// One a day in January, and then five a day, which heap up nearly to the heading.
pub fn coffees() -> Text {
  var log = ""
  for date in day("2026-01-01").through(day("2026-02-28")) {
    for cup in 0..(if date.month == 1 { 1 } else { 5 }) {
      log.add("{date} {(8 + 2 * cup).zero_pad(2)}:00,coffee,1,Flat white\n")
    }
  }

  log
}

// Labels that make the narrowest flags, the widest, and some between.
pub table Label | text: Str {
  narrow        | "i"
  usual         | "Flat white"
  long          | "The Life and Opinions of Tristram Shandy"
  widest        | "火山火山火山火山火山火山"
}

// A February of up to 400 events, in a few bunches. If January has set the scale, it may need far
// taller paper.
pub data Crowd { first: Bunch, others: List<Bunch>, follows_january: Bool, spoon: SpoonChoice }

pub data Bunch { day: FebruaryDay, is_spread: Bool, throng: Throng, size: u8, label: Label }
pub type FebruaryDay = Int where 1 <= it <= 28

pub table Throng | count: Int {
  one            | 1
  dozen          | 12
  sixty          | 60
  hundreds       | 250
  most           | 400
}

// A bunch that's spread runs on to the end of the month.
fn Bunch.events(self) -> List<Event> {
  days = if @is_spread { 29 - @day } else { 1 }
  List.filled_by(@throng.count, at => Event {
    date: day("2026-02-01").with_day(@day + at * days / @throng.count),
    size: Amount.units(Int(@size) * 1_000_000),
    label: @label.text,
  })
}

pub fn Crowd.sheet(self) -> Sheet {
  bunched = (@others.first_items(3) + [@first]).flat_map(bunch => bunch.events())
  february = bunched.first_items(400).sorted_by(event => event.date)
  log = if @follows_january { log_of([]) + february } else { february }
  sheets = sheets_of(log, spoon: @spoon.size)
  sheets[sheets.size - 1]
}

// A log that starts on any day, and the spoon that its owner chose, if any.
pub data Diary { start: time.Date, first: Step, steps: List<Step>, spoon: SpoonChoice }

pub table SpoonChoice | size: Spoon? {
  automatic           | none
  small               | 2.5
  large               | 400
}

pub fn Diary.log(self, most_steps: Size = 1000) -> List<Event> {
  events_after(@start, [Step { ..@first, gap: :same_day }] + @steps.first_items(most_steps))
}

pub fn Diary.sheets(self, most_steps: Size = 1000) -> List<Sheet> {
  sheets_of(@log(most_steps), spoon: @spoon.size)
}

// The index of a date's sheet, worked out from README.md.
pub fn Diary.sheet_of(self, date: time.Date) -> Int {
  months = (date.year - @start.year) * 12 + date.month - @start.month
  if @start.day > 15 { max(months - 1, 0) } else { months }
}

// Events from the first day after a sheet. There are none after the calendar's last sheet.
pub fn Diary.events_after_sheet(self, sheet: Int, steps: [Step]) -> List<Event> {
  months = sheet + if @start.day > 15 { 2 } else { 1 }
  next = @start.with_day(1).plus_months(months) else return []
  events_after(next, steps)
}
