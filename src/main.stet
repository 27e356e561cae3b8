// The command. It's the only module that touches files.
import cli
import io
import system
import ./columns { MissingColumn }
import ./events { Event }
import ./flow { Eruption, Refusal, Sheet }
import ./invent
import ./listing
import ./messages
import ./options { Count, Options }
import ./palette { BadChoice, Palette }
import ./poster { Poster }
import ./reader { Format }
import ./rows { BadRow }

fn warn(message: Str) { io.print_error("volcano: {message}") }

fn read_log(log: cli.FileOrDash, format: Format, colors: Palette) -> List<Event> {
  bytes = io.reader_or_stdin(log.path()).read_all()
  parsed = reader.parse(bytes.utf8() else fail NotText {}, format)
  for warning in messages.warnings_about(parsed) + messages.absent_kinds(parsed.events, colors) {
    warn(warning)
  }

  parsed.events
}

type NotText {}

fn draw_sheet(sheet: Sheet, options: Options) -> Text {
  Poster { svg, has_covered_flag } = poster.draw(sheet, options.title, options.unit)
  if has_covered_flag { warn(messages.covered_flags(sheet)) }
  svg
}

fn print_sheet(eruption: Eruption, number: Count, options: Options) {
  eruption.each_sheet(number, sheet => {
    if sheet.index == number - 1 { io.write_stdout(draw_sheet(sheet, options)) }
  })
}

fn save_sheets(eruption: Eruption, count: Size, folder: Path, options: Options) {
  eruption.each_sheet(count, sheet => {
    if sheet.index == 0 { io.make_folders(folder) }
    name = file_name(sheet.index)
    outcome = save_if_changed("{folder}/{name}", draw_sheet(sheet, options))
    tally = sheet.poured.size.with_noun("event", "events")
    taller = if poster.extra_height(sheet.surface) > 0 { ", on taller paper" } else { "" }
    Console.print("{folder}/{name}: {sheet.period.title()}, {tally}{taller} ({outcome.name})")
  })

  next: Path = "{folder}/{file_name(count)}"
  if io.exists(next) { warn(messages.leftover_sheets(next)) }
}

fn file_name(sheet_index: Size) -> Text { "sheet-{(sheet_index + 1).zero_pad(3)}.svg" }

// This tells the user which sheets need printing.
type Outcome = new | redrawn | unchanged

fn save_if_changed(path: Path, svg: Str) -> Outcome {
  is_new = not io.exists(path)
  if not is_new and io.read(path) == svg.bytes { return :unchanged }
  io.save(path, svg)
  if is_new { :new } else { :redrawn }
}

fn list_log(log: cli.FileOrDash, colors: Palette, options: Options) {
  read = read_log(log, options.format(), colors)
  if read.is_empty() { fail Refusal.no_events }
  for line in listing.lines(read) { Console.print(line) }
}

fn draw_log(log: cli.FileOrDash, colors: Palette, options: Options) {
  eruption = Eruption.new(read_log(log, options.format(), colors), options.spoon, colors)
  if options.print is some(number) { return print_sheet(eruption, number, options) }
  folder: Path = options.out?.path() else "posters"
  save_sheets(eruption, options.sheets else eruption.sheet_count(), folder, options)
}

// By default these go in a folder of their own, apart from real sheets.
fn draw_invented(colors: Palette, options: Options) {
  count = options.print else options.sheets else 6
  folder: Path = options.out?.path() else "posters/invented"
  if options.print is none and has_real_sheets(folder, count) {
    fail RealSheets { folder: "{folder}" }
  }

  text = invent.log(options.invent else :books, options.seed else 1, count)
    else fail Refusal.past_calendar
  invented = reader.parse(text).events
  for warning in messages.absent_kinds(invented, colors) { warn(warning) }
  eruption = Eruption.new(invented, options.spoon, colors)
  if options.print is some(number) { return print_sheet(eruption, number, options) }

  // The log is saved first, or the sheets of an interrupted run would pass for real ones.
  io.make_folders(folder)
  io.save("{folder}/invented.csv", text)
  save_sheets(eruption, count, folder, options)
  Console.print("{folder}/invented.csv: the log")
}

// Whether any of the first `count` sheets is there with no invented log. The log is looked for
// last, since another run may be saving it and then its sheets.
fn has_real_sheets(folder: Path, count: Size) -> Bool {
  for index in 0..count {
    if io.exists("{folder}/{file_name(index)}") { return not io.exists("{folder}/invented.csv") }
  }

  false
}

type RealSheets { folder: Text }

fn run(options: Options) {
  colors = palette.parse(options.colour)
  log = options.log else return draw_invented(colors, options)
  if options.list { list_log(log, colors, options) } else { draw_log(log, colors, options) }
}

fn report(exit_code: u8, message: Str) -> u8 {
  io.report(exit_code, "volcano: {system.unquoted_line(message)}")
}

fn main() -> u8 {
  exit_code = run_command_line()

  // What's printed is buffered, and the runtime would exit with 101 if it found that some was lost.
  if exit_code == 0 and Stdout.flush() is :failed(reason) {
    return report(2, "{io.Error { path: "standard output", reason }}")
  }

  exit_code
}

fn run_command_line() -> u8 {
  // `cli.report` prints the help, since `cli.read` would end the program without returning to main.
  options = cli.read<Options>("volcano", prints_help: false) catch e { return cli.report(e) }
  run(options) catch failure {
    return match failure {
      NotText(_) => report(1, messages.not_text)
      BadRow(row) => report(1, messages.bad_row(row, options.unit))
      MissingColumn(missing) => report(2, messages.missing_column(missing))
      BadChoice(bad) => report(2, messages.bad_choice(bad))
      RealSheets(found) => report(2, messages.real_sheets(found.folder))
      Refusal(refusal) => report(1, messages.refusal(refusal))
      io.Error(error) => report(2, "{error}")
    }
  }

  0
}
