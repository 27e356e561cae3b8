// The command line. The comments on `Options` and its fields are the text of --help.
import cli
import ./columns { Choices }
import ./dates { DateOrder }
import ./invent
import ./reader { Format }
import ./scale { Spoon }
import ./sizes { DecimalMark }

// Turns a dated log into cut-paper posters of a science fair eruption, a sheet for each month.
// With no log, it invents one.
pub data Options {
  log: cli.FileOrDash?,  // CSV rows of date, kind, size and label, or - for standard input
  out: cli.File?,        // the folder to save in (default: posters, or posters/invented)
  title: Text = "",      // what the log is of, for the heading
  spoon: Spoon?,         // the size of one spoonful (default: to suit the first sheet)
  // give a kind red, yellow, teal, purple, pink, blue, green, plum, brown or navy paper
  colour: List<Text>,
  sheets: Count?,          // how many sheets to save (default: up to the last event, or 6 invented)
  print: Count?,           // print this one sheet, and save nothing
  date: Text?,             // the name of an export's column of dates (default: date)
  time: Text?,             // its column of times, if they're apart from the dates
  kind: Text?,             // its column of kinds (default: kind)
  size: Text?,             // its column of sizes (default: size)
  label: Text?,            // its column of labels (default: label)
  only: List<Text>,        // keep the rows that have this cell, or any that isn't blank
  date_order: DateOrder?,  // whether 03/01/2026 has its day or its month first
  decimal: DecimalMark?,   // whether sizes are written as 1,200.5 or as 1.200,5
  unit: Text = "",         // what the sizes are in, such as ml, which a size may end in
  list: Bool,              // print the events as they were read, and save nothing
  invent: invent.Topic?,   // what an invented log is about (default: books)
  seed: Int?,              // invent a different log (default: 1)
}
  where print is none or (out is none and sheets is none),
    "--print can't go with --out or --sheets",
    not list or (print is none and out is none and sheets is none),
    "--list can't go with --print, --out or --sheets",
    log is none or (invent is none and seed is none), "--invent and --seed can't go with a log",
    log is not none
      or (not list
        and only.is_empty()
        and date_order is none
        and decimal is none
        and [date, time, kind, size, label].all(name => name is none)),
    "--list and the options for reading an export need a log"

pub Options is cli.Cli {
  log as "LOG",
  out as "-o --out FOLDER",
  title as "-t --title TEXT",
  spoon as "--spoon SIZE",
  colour as "--colour KIND=COLOUR",
  sheets as "--sheets N",
  print as "--print N",
  date as "--date COLUMN",
  time as "--time COLUMN",
  kind as "--kind COLUMN",
  size as "--size COLUMN",
  label as "--label COLUMN",
  only as "--only COLUMN[=CELL]",
  date_order as "--date-order",
  decimal as "--decimal",
  unit as "--unit UNIT",
  invent as "--invent",
  seed as "--seed N"
}

pub type Count = Int where 1 <= it <= 120_000  // There are no more months than this.

pub fn Options.format(self) -> Format {
  chosen = Choices {
    date: @date,
    time: @time,
    kind: @kind,
    size: @size,
    label: @label,
    only: @only,
  }

  Format { choices: chosen, date_order: @date_order, decimal: @decimal, unit: @unit }
}

// An invented log ends with the last sheet that's asked for.
pub fn Options.invented_months(self) -> Count { @print else @sheets else 6 }
