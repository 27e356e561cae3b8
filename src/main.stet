// The command. It's the only module that touches files.
part saving

import cli
import io
import system
import ./columns { MissingColumn }
import ./events { Event }
import ./flow { Eruption, Refusal, Sheet }
import ./invent
import ./listing
import ./messages
import ./options { Count, Options }
import ./palette { BadChoice, Palette }
import ./poster { Poster }
import ./reader
import ./rows { BadRow }

fn main() -> u8 {
  // `cli.report` prints the help, since `cli.read` would end the program without returning to main.
  options = cli.read<Options>("volcano", prints_help: false) catch e {
    return unless_output_was_lost(cli.report(e))
  }

  list_print_or_save(options) catch failure {
    return match failure {
      NotText(_) => report(1, messages.not_text)
      BadRow(row) => report(1, messages.bad_row(row, options.unit))
      MissingColumn(missing) => report(2, messages.missing_column(missing))
      BadChoice(bad) => report(2, messages.bad_choice(bad))
      RealSheets(found) => report(2, messages.real_sheets(found.folder))
      Refusal(refusal) => report(1, messages.refusal(refusal))
      io.Error(error) => report(2, "{error}")
    }
  }

  unless_output_was_lost(0)
}

fn list_print_or_save(options: Options) {
  colors = palette.parse(options.colour)
  if options.list { return list_events(options, colors) }
  if options.print is some(number) { return print_sheet(number, options, colors) }
  if options.log is none { save_invented(options, colors) } else { save_given(options, colors) }
}

fn list_events(options: Options, colors: Palette) {
  log = read_events(options, colors)
  if log.is_empty() { fail Refusal.no_events }
  for line in listing.lines(log) { Console.print(line) }
}

fn print_sheet(number: Count, options: Options, colors: Palette) {
  eruption = Eruption.new(read_events(options, colors), options.spoon, colors)
  eruption.each_sheet(number, sheet => {
    if sheet.index == number - 1 { io.write_stdout(draw_sheet(sheet, options)) }
  })
}

// The text may be large, and this frees it before any foam is poured.
fn read_events(options: Options, colors: Palette) -> List<Event> {
  events_in(log_text(options), options, colors)
}

// The log that's given, or else an invented one.
fn log_text(options: Options) -> Text {
  if options.log is some(log) {
    bytes = io.reader_or_stdin(log.path()).read_all()
    return bytes.utf8() else fail NotText {}
  }

  invent.log(options.invent else :books, options.seed else 1, options.invented_months())
    else fail Refusal.past_calendar
}

type NotText {}

// This also gives the warnings about the log.
fn events_in(text: Str, options: Options, colors: Palette) -> List<Event> {
  log = reader.parse(text, options.format())
  for warning in messages.warnings_about(log) + messages.absent_kinds(log.events, colors) {
    warn(warning)
  }

  log.events
}

fn draw_sheet(sheet: Sheet, options: Options) -> Text {
  Poster { svg, has_covered_flag } = poster.draw(sheet, options.title, options.unit)
  if has_covered_flag { warn(messages.covered_flags(sheet)) }
  svg
}

fn warn(message: Str) { io.print_error("volcano: {message}") }

fn report(exit_code: u8, message: Str) -> u8 {
  io.report(exit_code, "volcano: {system.unquoted_line(message)}")
}

// What's printed is buffered, and the runtime would exit with 101 if it found that some was lost.
fn unless_output_was_lost(exit_code: u8) -> u8 {
  if exit_code == 0 and Stdout.flush() is :failed(reason) {
    return report(2, "{io.Error { path: "standard output", reason }}")
  }

  exit_code
}
