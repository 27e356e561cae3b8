// Saves the sheets in a folder, and says what became of each.
part of main

fn save_given(options: Options, colors: Palette) {
  eruption = Eruption.new(read_events(options, colors), options.spoon, colors)
  folder: Path = options.out?.path() else "posters"
  save_sheets(eruption, options.sheets else eruption.sheet_count(), folder, options)
}

// By default these go in a folder of their own, apart from real sheets.
fn save_invented(options: Options, colors: Palette) {
  count = options.invented_months()
  folder: Path = options.out?.path() else "posters/invented"
  if has_real_sheets(folder, count) { fail RealSheets { folder: "{folder}" } }

  text = log_text(options)
  eruption = Eruption.new(events_in(text, options, colors), options.spoon, colors)
  save_sheets(eruption, count, folder, options, invented_log: text)
  Console.print("{invented_log_path(folder)}: the log")
}

type RealSheets { folder: Text }

// Whether any of the first `count` sheets is there with no invented log. The log is looked for
// last, since another run may be saving it and then its sheets.
fn has_real_sheets(folder: Path, count: Size) -> Bool {
  for index in 0..count {
    if io.exists(sheet_path(folder, index)) { return not io.exists(invented_log_path(folder)) }
  }

  false
}

fn save_sheets(
  eruption: Eruption,
  count: Size,
  folder: Path,
  options: Options,
  invented_log: Str? = none,
) {
  // `each_sheet` would refuse this too, but by then there would be an empty folder.
  if eruption.runs_past_calendar(count) { fail Refusal.past_calendar }
  io.make_folders(folder)

  // The log is saved first, or the sheets of an interrupted run would pass for real ones.
  if invented_log is some(text) { io.save(invented_log_path(folder), text) }

  eruption.each_sheet(count, sheet => {
    path = sheet_path(folder, sheet.index)
    outcome = save_if_changed(path, draw_sheet(sheet, options))
    tally = sheet.poured.size.with_noun("event", "events")
    taller = if poster.extra_height(sheet.surface) > 0 { ", on taller paper" } else { "" }
    Console.print("{path}: {sheet.period.title()}, {tally}{taller} ({outcome.name})")
  })

  next = sheet_path(folder, count)
  if io.exists(next) { warn(messages.leftover_sheets(next)) }
}

fn sheet_path(folder: Path, index: Size) -> Path { "{folder}/sheet-{(index + 1).zero_pad(3)}.svg" }

fn invented_log_path(folder: Path) -> Path { "{folder}/invented.csv" }

// This tells the user which sheets need printing.
type Outcome = new | redrawn | unchanged

fn save_if_changed(path: Path, svg: Str) -> Outcome {
  is_new = not io.exists(path)
  if not is_new and io.read(path) == svg.bytes { return :unchanged }
  io.save(path, svg)
  if is_new { :new } else { :redrawn }
}
