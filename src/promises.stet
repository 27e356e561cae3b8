// What's proved of the sheets that `each_sheet` hands over. None of this runs.
part of flow

// A sheet has a tongue for each event of its own dates and for no other, with the event's area at
// the one spoon of all the sheets. No tongue hides another, and the flow is unbroken.
pub proof fn each_sheet_is_true(eruption: Eruption, index: Size) {
  claim if eruption.sheet(index) is some(sheet) {
    sheet.index == index
      and sheet.spoon == eruption.spoon
      and eruption.timeline.period(index) == some(sheet.period)
      and sheet.shows(dated_on(eruption.events, eruption.timeline, index))
  }

  claim if eruption.sheet(index) is some(sheet) {
    is_stacked(sheet.carried + sheet.poured, sheet.surface)
  }

  claim if eruption.sheet(index) is some(sheet) {
    sheet.surface.size == paper.width + 1 and every level in sheet.surface { level >= 300 }
  }
}

// No event goes missing, or is poured on two sheets.
pub proof fn each_event_is_on_one_sheet(eruption: Eruption, event: Event, index: Size) {
  require eruption.events.has(event)
  claim eruption.timeline.sheet_of(event.date) < eruption.sheet_count()
  claim if eruption.sheet(index) is some(sheet) {
    sheet.poured.any(piece => piece.event == event)
      == (eruption.timeline.sheet_of(event.date) == index)
  }

  each_sheet_is_true(eruption, index)
}

// The foam enters a sheet at the height at which it left the one before, and so does each tongue.
pub proof fn neighbours_join(eruption: Eruption, index: Size) {
  require index > 0
  claim if eruption.sheet(index) is some(right) {
    eruption.sheet(index - 1) is some(left)
      and left.surface[paper.width] == right.surface[0]
      and carries(left.poured, right.carried)
  }

  // Those are all the tongues that cross: none runs on for a third sheet, or back to the one
  // before.
  claim if eruption.sheet(index) is some(sheet) {
    (every piece in sheet.carried { piece.tongue.nose() < paper.width })
      and every piece in sheet.poured { piece.tongue.start >= 0 }
  }
}

// The events whose dates belong to one sheet.
spec fn dated_on(events: [Event], timeline: Timeline, index: Int) -> [Event] {
  events.filter(event => timeline.sheet_of(event.date) == index)
}

// The sheet that's handed over at this index, or none if there's no such sheet.
spec fn Eruption.sheet(self, index: Size) -> Sheet? { (try @filled(index)).0 }

// A sheet, and what it passes on.
spec fn Eruption.filled(self, index: Size) -> (Sheet, Flow)? {
  flow = if index == 0 { try first_flow() } else { (try @filled(index - 1)).1 }
  fill_copy(flow, index, try @timeline.period(index), @spoon, dated_on(@events, @timeline, index))
}

// These two let a proof call the real code. To a proof, they're none if it doesn't return.
fn first_flow() -> Flow? { Flow.new() }

fn fill_copy(
  flow: Flow,
  index: Size,
  period: Period,
  spoon: Spoon,
  events: [Event],
) -> (Sheet, Flow)? {
  var next = copy flow
  sheet = next.fill_sheet(index, period, spoon, events)
  (sheet, next)
}

proof fn sheets_are_in_order(events: [Event], timeline: Timeline) {
  require is_in_order(events)
  claim every later in 0..events.size {
    every earlier in 0..=later {
      timeline.sheet_of(events[earlier].date) <= timeline.sheet_of(events[later].date)
    }
  } by {
    sheets_run_forward(timeline, events[earlier].date, events[later].date)
  }
}

proof fn dated_on_is_a_slice(events: [Event], timeline: Timeline, index: Int, from: Int, to: Int) {
  require 0 <= from <= to <= events.size
  require every at, event in events {
    (timeline.sheet_of(event.date) == index) == (from <= at < to)
  }

  claim dated_on(events, timeline, index) == events[from..to]
}
