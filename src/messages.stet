// The wording of the warnings and errors. A bad row's is beside its problem, in rows.stet.
import ./columns { Field, MissingColumn }
import ./craft { Paper }
import ./events { Event }
import ./flow { Refusal, Sheet }
import ./palette { BadChoice, Palette }
import ./reader { EventLog }
import ./rows { BadRow }

pub fn warnings_about(log: EventLog) -> List<Text> {
  var warnings = log.ignored_columns.map(ignored_column)
  if log.left_out > 0 {
    warnings.push("left out {log.left_out.with_noun("row")}, as --only asks")
  }

  if log.suspect_lines.first() is some(line) {
    rows = log.suspect_lines.size.with_noun("such row")
    advice = "Write sizes without commas, as in 25000"
    warnings.push("line {line}: a thousands comma may have split the size ({rows}). {advice}")
  }

  warnings
}

fn ignored_column(name: Str) -> Text {
  reason = if Field.from_name(name) is none {
    "which isn't date, kind, size or label"
  } else {
    "since an earlier one has that name"
  }

  "ignoring the column \"{name}\", {reason}"
}

pub fn absent_kinds(log: [Event], colors: Palette) -> List<Text> {
  var warnings = List<Text>()
  for kind, paper in colors.chosen {
    if not log.any(event => event.kind == kind) {
      warnings.push("no event has the kind \"{kind}\", so no foam is {paper.name}")
    }
  }

  warnings
}

pub fn covered_flags(sheet: Sheet) -> Text {
  "sheet {sheet.index + 1} has so many events that some flags cover each other"
}

pub fn leftover_sheets(first: Path) -> Text {
  "{first} and any sheets after it are left from an earlier run"
}

pub const not_text = "the log isn't UTF-8 text"

pub fn real_sheets(folder: Str) -> Text {
  advice = "Give a log, or - for standard input, or another folder with --out"
  "{folder} has sheets but no invented.csv, so no log is invented there. {advice}"
}

pub fn refusal(reason: Refusal) -> Text {
  match reason {
    :no_events => "the log has no events"
    :too_large(event) => "the event on {event.date} is too large to draw, so give a larger --spoon"
    :past_calendar => "there are no sheets after the year 9999"
  }
}

pub fn bad_row(row: BadRow, unit: Str) -> Text {
  message = "line {row.line}: {row.problem.message}"
  is_about_size = row.problem is :bad_size | :bad_comma_size
  if is_about_size and not unit.is_blank() { "{message}, in no unit but {unit}" } else { message }
}

pub fn missing_column(missing: MissingColumn) -> Text {
  names = missing.header.map(name => "\"{name.trim()}\"").join(", ")
  "there's no column \"{missing.name}\" in the header, which has {names}"
}

pub fn bad_choice(bad: BadChoice) -> Text {
  match bad {
    :missing_half(choice) => "--colour takes KIND=COLOUR, and not \"{choice}\""
    :unknown_color(name) => {
      names = Paper.all.map(paper => paper.name).join(", ")
      "there's no colour \"{name}\". Choose from {names}"
    }
    :repeated_kind(kind) => "--colour names the kind \"{kind}\" twice"
    :repeated_color(paper) => "--colour gives {paper.name} to two kinds"
  }
}
