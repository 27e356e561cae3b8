// What's proved of the sheets that `each_sheet` hands over. None of this runs.
part of flow

// A sheet has a tongue for each event of its own dates and for no other, with the event's area at
// the one spoon of all the sheets. No tongue hides another, and the flow is unbroken.
pub proof fn each_sheet_is_true(eruption: Eruption, index: Size) {
  claim if eruption.sheet(index) is some(sheet) {
    sheet.index == index
      and sheet.spoon == eruption.spoon
      and eruption.timeline.period(index) == some(sheet.period)
      and sheet.shows(dated_on(eruption.events, eruption.timeline, index))
  }

  claim if eruption.sheet(index) is some(sheet) {
    is_stacked(sheet.carried + sheet.poured, sheet.surface)
  }

  claim if eruption.sheet(index) is some(sheet) {
    sheet.surface.size == paper.width + 1 and every level in sheet.surface { level >= 300 }
  }
}

// No event goes missing, or is poured on two sheets.
pub proof fn each_event_is_on_one_sheet(eruption: Eruption, event: Event, index: Size) {
  require eruption.events.has(event)
  claim eruption.timeline.sheet_of(event.date) < eruption.sheet_count()
  claim if eruption.sheet(index) is some(sheet) {
    sheet.poured.any(piece => piece.event == event)
      == (eruption.timeline.sheet_of(event.date) == index)
  }

  each_sheet_is_true(eruption, index)
}

// The foam enters a sheet at the height at which it left the one before, and so does each tongue.
pub proof fn neighbours_join(eruption: Eruption, index: Size) {
  require index > 0
  claim if eruption.sheet(index) is some(right) {
    eruption.sheet(index - 1) is some(left)
      and left.surface[paper.width] == right.surface[0]
      and carries(left.poured, right.carried)
  }

  // No other tongue crosses a join: none runs on to a third sheet, or back to the one before.
  claim if eruption.sheet(index) is some(sheet) {
    (every piece in sheet.carried { piece.tongue.nose() < paper.width })
      and every piece in sheet.poured { piece.tongue.start >= 0 }
  }
}

// Two logs that agree up to the last day of a sheet give the very same sheet, whatever they have
// after it. That holds for any choice of colours, and whether or not the spoon is chosen.
pub proof fn later_events_change_nothing(
  log: [Event],
  longer: [Event],
  spoon: Spoon?,
  palette: Palette,
  index: Size,
) {
  require is_in_order(log), is_in_order(longer)
  claim if Eruption.new(log, spoon, palette) returns before
      and Eruption.new(longer, spoon, palette) returns after
      and before.sheet(index) is some(sheet)
      and until(log, sheet.period.last) == until(longer, sheet.period.last) {
    after.sheet(index) == some(sheet)
  }

  if Eruption.new(log, spoon, palette) returns before
      and Eruption.new(longer, spoon, palette) returns after
      and before.sheet(index) is some(sheet)
      and until(log, sheet.period.last) == until(longer, sheet.period.last) {
    each_sheet_is_true(before, index)

    // The logs start on the same day, so their sheets have the same dates.
    prove before.timeline == after.timeline by { same_start(log, longer, sheet.period.last) }

    // This sheet and those before it have the same events.
    prove every earlier in 0..=index {
      dated_on(log, before.timeline, earlier) == dated_on(longer, before.timeline, earlier)
    } by {
      until_has_the_sheet(log, before.timeline, earlier, index, sheet.period)
      until_has_the_sheet(longer, before.timeline, earlier, index, sheet.period)
    }

    // Only the first sheet's events choose the spoon.
    prove before.spoon == after.spoon
    same_sheets(before, after, index)
  }
}

// A kind that's named has its paper, on whichever sheet it's poured.
pub proof fn choices_are_followed(eruption: Eruption, index: Size) {
  claim if eruption.sheet(index) is some(sheet) {
    every piece in sheet.poured {
      if eruption.palette.chosen.get(piece.event.kind) is some(wanted) {
        piece.color == Int(wanted)
      }
    }
  }

  colors_last(eruption, index, index)
}

// Once any colour is chosen, two tongues on any sheets share a colour just when they share a kind.
pub proof fn each_kind_has_its_own_color(eruption: Eruption, earlier: Size, index: Size) {
  require earlier <= index, not eruption.palette.chosen.is_empty()
  claim if eruption.sheet(earlier) is some(left) and eruption.sheet(index) is some(right) {
    every one in left.poured {
      every other in right.poured {
        (one.color == other.color) == (one.event.kind == other.event.kind)
      }
    }
  }

  colors_last(eruption, earlier, index)
}

// The events up to the end of a day.
spec fn until(events: [Event], day: time.Date) -> [Event] {
  events.filter(event => event.date.day_number() <= day.day_number())
}

// The events whose dates belong to one sheet.
spec fn dated_on(events: [Event], timeline: Timeline, index: Int) -> [Event] {
  events.filter(event => timeline.sheet_of(event.date) == index)
}

// The sheet that's handed over at this index, or none if there's no such sheet.
spec fn Eruption.sheet(self, index: Size) -> Sheet? { (try @filled(index)).0 }

// A sheet, and what it passes on.
spec fn Eruption.filled(self, index: Size) -> (Sheet, Flow)? {
  flow = if index == 0 { try first_flow(@palette) } else { (try @filled(index - 1)).1 }
  fill_copy(flow, index, try @timeline.period(index), @spoon, dated_on(@events, @timeline, index))
}

// These two let a proof call the real code. To a proof, they're none if it doesn't return.
fn first_flow(palette: Palette) -> Flow? { Flow.new(palette) }

fn fill_copy(
  flow: Flow,
  index: Size,
  period: Period,
  spoon: Spoon,
  events: [Event],
) -> (Sheet, Flow)? {
  var next = copy flow
  sheet = next.fill_sheet(index, period, spoon, events)
  (sheet, next)
}

proof fn dated_on_is_a_slice(events: [Event], timeline: Timeline, index: Int, from: Int, to: Int) {
  require 0 <= from <= to <= events.size
  require every at, event in events {
    (timeline.sheet_of(event.date) == index) == (from <= at < to)
  }

  claim dated_on(events, timeline, index) == events[from..to]
}

proof fn same_start(log: [Event], longer: [Event], day: time.Date) {
  require is_in_order(log), is_in_order(longer), until(log, day) == until(longer, day)
  require log.size > 0, log[0].date.day_number() <= day.day_number()
  claim longer.size > 0 and longer[0].date == log[0].date
}

// Cutting a log off at the end of a sheet leaves it, and those before it, all of their events.
proof fn until_has_the_sheet(
  events: [Event],
  timeline: Timeline,
  earlier: Size,
  index: Size,
  period: Period,
) {
  require earlier <= index, timeline.period(index) == some(period)
  claim dated_on(until(events, period.last), timeline, earlier)
    == dated_on(events, timeline, earlier)

  if events.last() is some(event) {
    until_has_the_sheet(events[..events.size - 1], timeline, earlier, index, period)
    period_ends_its_sheet(timeline, index, period, event.date)
  }
}

proof fn period_ends_its_sheet(timeline: Timeline, index: Size, period: Period, date: time.Date) {
  require timeline.period(index) == some(period)
  claim (timeline.sheet_of(date) <= index) == (date.day_number() <= period.last.day_number())
}

proof fn same_sheets(one: Eruption, other: Eruption, index: Size) {
  require one.timeline == other.timeline,
    one.spoon == other.spoon,
    identical(one.palette, other.palette)
  require every earlier in 0..=index {
    dated_on(one.events, one.timeline, earlier) == dated_on(other.events, one.timeline, earlier)
  }

  claim identical(one.filled(index), other.filled(index))

  if index > 0 { same_sheets(one, other, index - 1) }
}

proof fn colors_last(eruption: Eruption, earlier: Size, index: Size) {
  require earlier <= index
  claim if eruption.filled(index) is some((_, flow)) {
    identical(flow.palette.chosen, eruption.palette.chosen)
      and eruption.sheet(earlier) is some(sheet)
      and are_colored_by(sheet.poured, flow.palette)
  }

  if index > 0 { colors_last(eruption, min(earlier, index - 1), index - 1) }
}
