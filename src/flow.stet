// Pours a log's events onto one sheet after another. A sheet is made from its own events and
// what the sheet before passed on, which is why later events can't change it.
part promises

import random
import time
import ./events { Event, is_in_order }
import ./foam { Bed, Heap, Tongue }
import ./palette { Palette }
import ./paper
import ./scale { Spoon }
import ./scallops
import ./timeline { Period, Timeline }

// An event with its tongue. Events are numbered in order of time, and kinds as they first appear.
pub data Piece { event: Event, number: Size, kind_number: Size, color: Size, tongue: Tongue }

pub data Sheet {
  index: Size,
  period: Period,
  spoon: Spoon,
  carried: List<Piece>,  // The tongues that run in from the sheet before.
  poured: List<Piece>,   // The sheet's own events.
  surface: List<Int>,    // The top of the foam at each column, including both edges.
}

// The sheet's own tongues are those of these events, in order.
pub spec fn Sheet.shows(self, events: [Event]) -> Bool {
  @poured.size == events.size
    and every at, piece in @poured { piece.event == events[at] and piece.is_true(@period, @spoon) }
}

// The tongue has its event's area, and starts at its date and time.
pub spec fn Piece.is_true(self, period: Period, spoon: Spoon) -> Bool {
  scale.is_true_area(@tongue.thickness.sum(), @event.size, spoon)
    and period.has(@event.date)
    and @tongue.start == period.column(@event.date, @event.minute)
}

spec fn are_colored_by(pieces: [Piece], palette: Palette) -> Bool {
  every piece in pieces { palette.gives(piece.event.kind, piece.color) }
}

// No tongue overlaps another, or rises above the surface.
pub spec fn is_stacked(pieces: [Piece], surface: [Int]) -> Bool {
  are_apart(pieces) and every piece in pieces { piece.tongue.is_under(surface) }
}

pub spec fn are_apart(pieces: [Piece]) -> Bool {
  every upper in 0..pieces.size {
    every lower in 0..upper { pieces[lower].tongue.is_beneath(pieces[upper].tongue) }
  }
}

// Each tongue that runs over the edge is carried, and nothing is carried that wasn't poured.
pub spec fn carries(poured: [Piece], carried: [Piece]) -> Bool {
  is_none_lost = every piece in poured {
    piece.tongue.nose() < paper.width or any rest in carried { rest.continues(piece) }
  }

  is_none_made_up = every rest in carried {
    any piece in poured { rest.continues(piece) }
  }

  is_none_lost and is_none_made_up
}

// It's the same piece, a sheet's width further left.
pub spec fn Piece.continues(self, piece: Piece) -> Bool {
  @event == piece.event
    and @number == piece.number
    and @kind_number == piece.kind_number
    and @color == piece.color
    and @tongue.start == piece.tongue.start - paper.width
    and @tongue.base == piece.tongue.base
    and @tongue.thickness == piece.tongue.thickness
}

pub type Refusal = no_events | too_large(Event) | past_calendar

pub type Eruption {
  timeline: Timeline,
  pub readonly spoon: Spoon,
  palette: Palette,
  events: List<Event>,
}
  claim @events.size > 0 and is_in_order(@events)

// With no spoon given, the first sheet's events choose one.
pub fn Eruption.new(
  events: [Event],
  chosen_spoon: Spoon? = none,
  palette: Palette = Palette.new(),
) -> Eruption {
  proved require is_in_order(events)
  claim if succeeds {
    result.events == events
      and result.timeline.start == events[0].date
      and identical(result.palette, palette)
  }

  claim if chosen_spoon is some(spoon) {
    if succeeds {
      result.spoon == spoon
    } else {
      events.is_empty() or any event in events { event.size.units > 6_250_000 * spoon.units }
    }
  }

  // No later event has a say in the scale.
  claim if succeeds and chosen_spoon is none {
    result.spoon == fitting_spoon(dated_on(events, result.timeline, 0), result.timeline)
  }

  first = events.first() else fail Refusal.no_events
  timeline = Timeline { start: first.date }
  spoon = chosen_spoon else fitting_spoon(events_on(events, timeline, 0), timeline)
  poured_with(events, timeline, spoon, palette)
}

fn poured_with(events: [Event], timeline: Timeline, spoon: Spoon, palette: Palette) -> Eruption {
  proved require events.size > 0 and is_in_order(events)

  for event in events {
    if scale.area_of(event.size, spoon) is none { fail Refusal.too_large(event) }
  }

  Eruption { timeline, spoon, palette, events }
}

fn events_on(events: [Event], timeline: Timeline, index: Size) -> [Event] {
  proved require is_in_order(events)
  claim result == dated_on(events, timeline, index) and is_in_order(result)

  from = events.partition_point(event => timeline.sheet_of(event.date) < index)
  to = events.partition_point(event => timeline.sheet_of(event.date) <= index)
  proof dated_on_is_a_slice(events, timeline, index, from, to)
  events[from..to]
}

// The first sheet's foam stays under this, which leaves room for the head teacher on top.
const highest_first_peak = 560 * foam.per_unit

// A month's worth of foam would be too tall if it came in a few days, as it does in a log that was
// only just begun. So this tries larger spoons until it fits.
fn fitting_spoon(first_events: [Event], timeline: Timeline) -> Spoon {
  proved require first_events.size > 0 and is_in_order(first_events)

  opening = timeline.period(0) else panic("there's always a first sheet")
  var spoon = scale.suitable_spoon(first_events, opening.days())
  while poured_with(first_events, timeline, spoon, Palette.new()).rises_above(highest_first_peak) {
    spoon = scale.larger(spoon) else break
  }

  spoon
}

// This looks at the first sheet, and at what runs over from it.
fn Eruption.rises_above(self, height: Int) -> Bool {
  var is_above = false
  @each_sheet(if @timeline.period(1) is none { 1 } else { 2 }, sheet => {
    if sheet.surface.any(level => level > height) { is_above = true }
  })

  is_above
}

// How many sheets it takes to reach the last event.
pub fn Eruption.sheet_count(self) -> Size {
  claim every event in @events { @timeline.sheet_of(event.date) < result }
  claim any event in @events { @timeline.sheet_of(event.date) == result - 1 }

  last = @events.last() else panic("an eruption has events")
  @timeline.sheet_of(last.date) + 1
}

// Whether this many sheets would go on after the year 9999.
pub fn Eruption.runs_past_calendar(self, count: Size) -> Bool {
  count > 0 and @timeline.period(count - 1) is none
}

pub fn Eruption.each_sheet<E>(self, count: Size, handle: fn(Sheet) fails E) {
  // It hands over the sheets that promises.stet is about, in order, and leaves none out.
  claim before hand_over(sheet, _) { @sheet(hand_over.calls.size) == some(sheet) }
  claim if succeeds { hand_over.calls.size == count }
  claim succeeds or hand_over failed _ or @timeline.period(max(count - 1, 0)) is none

  if @runs_past_calendar(count) { fail Refusal.past_calendar }

  var flow = Flow.new(@palette)
  for index in 0..count {
    invariant hand_over.calls.size == index
    invariant identical(
      if index == 0 { first_flow(@palette) } else { @filled(index - 1)?.1 },
      some(flow),
    )

    period = @timeline.period(index) else panic("the last sheet has a period")
    sheet = flow.fill_sheet(index, period, @spoon, events_on(@events, @timeline, index))
    hand_over(sheet, handle)
  }
}

// A claim can't name a callback's calls, so they all go through here.
fn hand_over<E>(sheet: Sheet, handle: fn(Sheet) fails E) { handle(sheet) }

// All that one sheet passes on to the next.
type Flow {
  heap: Heap,
  dribble: Bed,
  palette: Palette,
  carried: List<Piece> = [],
  kinds: Map<Text, Size> = Map(),
  event_count: Size = 0,
}
  claim is_stacked(@carried, @heap.levels)

  // A tongue is never on three sheets.
  claim every piece in @carried { piece.tongue.nose() < paper.width }

fn Flow.new(palette: Palette) -> Flow {
  dribble = scallops.dribble()
  Flow { heap: Heap.new(scallops.spill(), dribble), dribble, palette }
}

// Pours one sheet's events, and moves on to the next sheet.
fn Flow.fill_sheet(edit self, index: Size, period: Period, spoon: Spoon, events: [Event]) -> Sheet {
  claim result.index == index and result.period == period and result.spoon == spoon
  claim result.shows(events)
  claim are_colored_by(result.poured, @palette) and @palette.follows(old @palette)
  claim is_stacked(result.carried + result.poured, result.surface)
  claim result.surface.size == paper.width + 1
  claim every level in result.surface { level >= foam.thinnest }

  // The sheet begins as the one before ended, and ends as the next will begin.
  claim result.carried == old @carried and result.surface[0] == (old @heap.levels)[0]
  claim carries(result.poured, @carried) and result.surface[paper.width] == @heap.levels[0]

  var poured = List<Piece>()
  for at, event in events {
    invariant poured.size == at and every done, piece in poured {
      piece.event == events[done] and piece.is_true(period, spoon)
    }

    invariant every piece in poured { piece.tongue.nose() < 2 * paper.width }
    invariant are_colored_by(poured, @palette) and @palette.follows(old @palette)
    invariant is_stacked(@carried + poured, @heap.levels)
    invariant @heap.levels[0] == (old @heap.levels)[0]

    // Each tongue has a stream of its own, so its scallops don't depend on any other event.
    var rng = random.stream(0, @event_count)
    area = scale.area_of(event.size, spoon) else panic("an eruption has no event that's too large")
    start = period.column(event.date, event.minute)
    tongue = @heap.pour(start, area, scallops.outline(@heap.levels[start..], area, edit rng))
    kind_number = @kinds.get_or_insert(event.kind, @kinds.size)
    color = @palette.assign(event.kind)
    poured.push(Piece { event, number: @event_count, kind_number, color, tongue })
    @event_count += 1
  }

  surface = copy @heap.levels[..paper.width + 1]
  carried = replace(edit @carried, running_over(poured))
  @heap.turn_page(@dribble)
  Sheet { index, period, spoon, carried, poured, surface }
}

// A tongue that stops this near the edge may still cast its shadow over it.
const shadow_reach = 8

// The pieces that the next sheet has to show, measured from its own left edge.
fn running_over(pieces: [Piece]) -> List<Piece> {
  claim carries(pieces, result)
  claim if are_apart(pieces) { are_apart(result) }

  pieces
    .filter(piece => piece.tongue.end() > paper.width - shadow_reach)
    .map(piece => Piece { ..piece, tongue: piece.tongue.on_next_sheet() })
}
