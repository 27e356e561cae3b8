# Notes

## Open questions about the spec
None.

## Rules that must always hold
1. My sheets join exactly: the foam leaves one at the very heights at which it enters the next.
2. A sheet that's on my wall stays right: logging later events never changes a byte of it.
   Nor does it change how any row is read, even in an export that's newest first, or if my
   spreadsheet pads the earlier rows.
3. Each tongue's area is true to its event's size, at one scale for all of the sheets, and no tongue
   hides another or is cut off by the top of the paper.
4. The flow never breaks, however long I log nothing, and it leaves by the right-hand edge.
5. No event goes missing: each has a tongue that starts at its date, and a flag. Every row is drawn,
   counted as left out, or refused by its line before anything is saved or listed.
6. A sheet's foam is sharp whether I open it by itself or see it in a page, at its own size or
   enlarged, on ordinary or taller paper.
7. A sheet that I printed with an earlier version joins exactly to the next one printed with this.
8. On a sheet of up to 400 events, however they're bunched, no flag covers another. On a fuller
   one I'm told if any does.
9. An export gives, byte for byte, the sheets that its `--list` gives with the same title, spoon,
   unit and colours.
10. No two kinds share a colour, but past the 370th with no `--colour`, or the two millionth with it.
11. Choosing colours changes nothing but colours: every tongue and flag keeps its shape and place,
    and the key keeps its order.
12. Smeared foam would fail the checks that always run.
13. An invented log never replaces a sheet in a folder that has no invented.csv.

## Other rules
- A sheet is a calendar month. It counts as finished once its month is over.
- A month that's far busier than the first gets taller paper, and never a new scale. So may one
  that's no busier, if its events are bunched on one day.
- A gap of any length is drawn, so a mistyped year can redraw every sheet and add thousands.
- `--sheets` leaves off any events after its last sheet, with no warning.
- An event that's added late, with an old date, isn't a *later* event. It changes its own sheet and
  may change those after it. On the first sheet it may change the scale.
- The first sheet begins on the first event's day. If that's after the 15th, the sheet takes in the
  next month too. Until the first sheet is finished, its scale may change from run to run.
- A sheet of two months is named as "March to April 2026", or over New Year as "December 2025 to
  January 2026", on its card and in its line of output.
- A tongue starts above its date and runs to the right, by at most a sheet's width, so the foam is
  deepest a few days after the events that made it.
- Rows may be in any order. Events in the same minute keep their order, since seconds and time zones
  are ignored. So swapping two such rows may redraw their sheet and those after it.
- A month's name is three or more of its first letters in English, in any case. A date's numbers are
  parted by `/`, `.` or `-`, the same both times. A year has four digits, but one that comes last
  under `--date-order` may have two, which mean 2000 to 2099. Without that option such a date is
  refused, even 25/01/2026, by a message that names it.
- A time follows its date after a space, a T, or a comma and a space. AM or PM may be in any case,
  after any kind of space or none, and needs an hour from 1 to 12. 12:05 AM is 00:05.
- A `--time` cell, unless blank, replaces the date's time, which still has to be sound.
- Cells are separated by commas, semicolons or tabs, whichever comes first in the log. One that's
  in quotes doesn't count, and nor does a tab at either end of a line, or a comma in a date that a
  semicolon or a tab ends. Where commas separate the cells, a date with a comma needs quotes.
- With no header, a first row of `2026-01-03, 9:30;novel` is a date and the kind "9:30;novel". A
  later row is refused if it would be split differently at a comma after its date, were it the first.
  Quotes round the date's cell, or a header, get it read as a time.
- A header's other columns are ignored, with a warning, and so is one that repeats a name. A row
  that starts with a date is never a header, even `3 Jan 2026,date`. But if any option names a column,
  as `--only` does too, the first row is the header, and no column gets a warning.
- An option's name matches a column whatever its case or the spaces round it, and the first of two
  alike is used. A field that isn't named uses its usual column, but a time is read only if named.
  If the date's column or a named one is missing, it exits with 2 and gives the header's names.
- `--only` splits at its first `=`, and matches cells as names are matched, so `--only Notes=` keeps
  the blank ones. A row has to pass at least one test on each column that's tested. One that's left
  out needs no sound date or size, but is still refused for broken quotes or too many cells. A row
  of blank cells is a blank line, and isn't counted.
- A line ends with LF, CR LF or CR, in any mix.
- A quoted cell may have several lines. But if one of them has a date that stands by itself, as it
  would in a row, in any form that's being read, the quote is taken to be left open, and its row is
  refused. An open quote that takes in no readable date can't be told from a long label.
- With no header, all that follows the size is the label, so a separator in it needs no quotes.
  Blank cells at the end of a row, quoted or not, are no part of it, but those with something after
  them are. So a label that ends with the separator needs quotes, as in `"Emma,"`.
- With no header, a label that doesn't start with a quote is the rest of its line as typed, quotes
  and all, so it never runs on to the next line. One that starts with a quote, after any spaces, is
  read as CSV cells, which are joined by the separator. In any label, a run of spaces becomes one,
  and none is kept at either end.
- A row is suspect if the log is separated by commas, its size is one to three digits, and its label
  is the next cell and starts with exactly three digits, followed by nothing, a comma or a point.
  Quotes, a header and spaces round a cell make no difference. It's read like any other row, and the
  log gets one warning, with the first suspect's line and how many there are.
- A missing kind is "event", a missing size is 1, and a missing label is the kind. Sizes are kept
  to six decimal places. A size of 0 gets a flag and no foam, and a negative one is refused.
- With `--decimal`, thousands marks are optional, but must part groups of three and can't follow a
  leading 0. So with `comma`, 2.5 and 0.500 are refused. `--spoon` always has a point.
- A size may end in the `--unit`, in any case, with or without a space. Other units are refused,
  never converted. The spoonful's card shows the unit within its edges, in smaller letters if it's
  long, and cut short past 48 of them.
- `--list` prints the events in the order that they're poured, with dates as 2026-01-03 09:30. Sizes
  have a point, and no unit, thousands marks or needless zeros. A missing kind or size is filled in,
  and a missing label stays empty. A cell is quoted only if it has a comma or a quote. A log with no
  events is refused as ever, but an event that's too large to draw is listed.
- `--list` can't go with `--print`, `--out` or `--sheets`. It needs a log, as do all of the options
  for reading one but `--unit`.
- An event of more than 6,250,000 spoonfuls is refused, before anything is saved.
- Kinds that `--colour` doesn't name take the papers that it doesn't name, in the order that they
  first appear, and then the extra colours from the first. Spelling and case tell kinds apart.
- `--colour` splits at its last `=`, and ignores spaces round either half and the colour's case. A
  run of spaces inside the kind counts as one, as it does in the log.
- A `--colour` with a missing half or an unknown colour exits with 2 before the log is read, even
  with `--list`. So does a kind or a colour that's given twice, even in two choices that agree.
- Each chosen kind that no event has gets a warning about the log. Rows that `--only` left out don't
  count, and an invented log ends with the last sheet that's asked for. Its paper is kept back.
- The key cuts a kind's name short past 24 letters, and counts the kinds that it has no room for.
- Sheets that share a web page each need an `<img>`. Pasted in as `<svg>`, they spoil each other.
- On a sheet of up to 400 events, flags also keep off the head teacher, the cat and the debris, but
  for the tips that README.md gives as a limit. No sheet is redrawn for those.
- Events on one day get toothpicks that can be told apart, where there's room.
- A toothpick stands in its own tongue, and its flag stays between the heading and the floor, with
  its lettering inside its cloth. Letters are never smaller than 1.8 mm.
- Flags shrink until they all have room straight above the foam. If even the smallest don't, they go
  back to the largest size that fits, and those with no room lean, or fly in front of the foam where
  there's no sky near. A toothpick may cross the debris.
- On a sheet of over 400 events nothing leans, and a flag with no room is stuck over the others.
- A long label is cut short on its flag, and shown in full when the pointer rests on it.
- The head teacher and the debris need deep foam, and the cat needs about four days of dribble.
- An invented log always starts on 1 September 2026, so asking for more sheets continues it.
- With no log, a folder that has any of the sheets to be saved, but no invented.csv, is refused with
  2, and nothing is saved or printed. `--print` looks at no folder. invented.csv is saved before its
  sheets, so a run that's interrupted can be repeated or extended.
- Files that are already in the folder are replaced if they differ, and never removed.
- After saving, if the folder has the sheet numbered one past the last saved, one warning names it.
  That goes for `--sheets` and invented logs too.
- Warnings go to standard error, and change neither standard output nor the exit code. Those about
  the log come with `--print` and `--list` too. The one about flags comes for a printed sheet.
- If standard output is on a full disk, the sheets are still saved, and it exits with 2. A pipe
  that's closed ends a run that saves sheets quietly, with 141.
