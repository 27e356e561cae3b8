// Pours a log's events onto one sheet after another. A sheet is made from its own events and
// what the sheet before passed on, which is why later events can't change it.
import random
import ./events { Event }
import ./foam { Bed, Heap, Tongue }
import ./paper
import ./scale { Spoon }
import ./scallops
import ./timeline { Period, Timeline }

// An event with its tongue. Events are numbered in order of time, and kinds as they first appear.
pub data Piece { event: Event, number: Size, kind_number: Size, tongue: Tongue }

pub data Sheet {
  index: Size,
  period: Period,
  spoon: Spoon,
  carried: List<Piece>,  // The tongues that run in from the sheet before.
  poured: List<Piece>,   // The sheet's own events.
  surface: List<Int>,    // The top of the foam at each column, including both edges.
}

pub type Refusal = no_events | too_large(Event) | past_calendar

pub type Eruption { timeline: Timeline, pub readonly spoon: Spoon, events: List<Event> }

// The events have to be in order of time. With no spoon given, the first sheet's events choose one.
pub fn Eruption.new(events: [Event], chosen_spoon: Spoon? = none) -> Eruption {
  first = events.first() else fail Refusal.no_events
  timeline = Timeline { start: first.date }
  spoon = chosen_spoon else fitting_spoon(events_on(events, timeline, 0), timeline)
  poured_with(events, timeline, spoon)
}

fn poured_with(events: [Event], timeline: Timeline, spoon: Spoon) -> Eruption {
  for event in events {
    if scale.area_of(event.size, spoon) is none { fail Refusal.too_large(event) }
  }

  Eruption { timeline, spoon, events }
}

fn events_on(events: [Event], timeline: Timeline, index: Size) -> [Event] {
  from = events.partition_point(event => timeline.sheet_of(event.date) < index)
  to = events.partition_point(event => timeline.sheet_of(event.date) <= index)
  events[from..to]
}

// The first sheet's foam stays under this, which leaves room for the head teacher on top.
const highest_first_peak = 560 * foam.per_unit

// A month's worth of foam would be too tall if it came in a few days, as it does in a log that was
// only just begun. So this tries larger spoons until it fits.
fn fitting_spoon(first_events: [Event], timeline: Timeline) -> Spoon {
  opening = timeline.period(0) else panic("there's always a first sheet")
  var spoon = scale.suitable_spoon(first_events, opening.days())
  while poured_with(first_events, timeline, spoon).rises_above(highest_first_peak) {
    spoon = scale.larger(spoon) else break
  }

  spoon
}

// This looks at the first sheet, and at what runs over from it.
fn Eruption.rises_above(self, height: Int) -> Bool {
  var is_above = false
  @each_sheet(if @timeline.period(1) is none { 1 } else { 2 }, sheet => {
    if sheet.surface.any(level => level > height) { is_above = true }
  })

  is_above
}

// How many sheets it takes to reach the last event.
pub fn Eruption.sheet_count(self) -> Size {
  last = @events.last() else panic("an eruption has events")
  @timeline.sheet_of(last.date) + 1
}

pub fn Eruption.each_sheet<E>(self, count: Size, handle: fn(Sheet) fails E) {
  if count > 0 and @timeline.period(count - 1) is none { fail Refusal.past_calendar }

  var flow = Flow.new()
  for index in 0..count {
    period = @timeline.period(index) else panic("the last sheet has a period")
    handle(flow.fill_sheet(index, period, @spoon, events_on(@events, @timeline, index)))
  }
}

// All that one sheet passes on to the next.
type Flow {
  heap: Heap,
  dribble: Bed,
  carried: List<Piece> = [],
  kinds: Map<Text, Size> = Map(),
  event_count: Size = 0,
}

fn Flow.new() -> Flow {
  dribble = scallops.dribble()
  Flow { heap: Heap.new(scallops.spill(), dribble), dribble }
}

// Pours one sheet's events, and moves on to the next sheet.
fn Flow.fill_sheet(edit self, index: Size, period: Period, spoon: Spoon, events: [Event]) -> Sheet {
  var poured = List<Piece>()
  for event in events {
    // Each tongue has a stream of its own, so its scallops don't depend on any other event.
    var rng = random.stream(0, @event_count)
    area = scale.area_of(event.size, spoon) else panic("an eruption has no event that's too large")
    start = period.column(event.date, event.minute)
    tongue = @heap.pour(start, area, scallops.outline(@heap.levels[start..], area, edit rng))
    kind_number = @kinds.get_or_insert(event.kind, @kinds.size)
    poured.push(Piece { event, number: @event_count, kind_number, tongue })
    @event_count += 1
  }

  surface = copy @heap.levels[..paper.width + 1]
  carried = replace(edit @carried, running_over(poured))
  @heap.turn_page(@dribble)
  Sheet { index, period, spoon, carried, poured, surface }
}

// A tongue that stops this near the edge may still cast its shadow over it.
const shadow_reach = 8

// The pieces that the next sheet has to show, measured from its own left edge.
fn running_over(pieces: [Piece]) -> List<Piece> {
  pieces
    .filter(piece => piece.tongue.end() > paper.width - shadow_reach)
    .map(piece => Piece { ..piece, tongue: piece.tongue.on_next_sheet() })
}
