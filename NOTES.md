# Notes

## Open questions about the spec
None.

## Rules that must always hold
1. My sheets join exactly: the foam leaves one at the very heights at which it enters the next, even
   if I printed the first with an earlier version.
2. A sheet that's on my wall stays right: logging later events never changes a byte of it.
   Nor does it change how any row is read, even in an export that's newest first, or if my
   spreadsheet pads the earlier rows.
3. Each tongue's area is true to its event's size, at one scale for all of the sheets, and no tongue
   hides another or is cut off by the top of the paper.
4. The flow never breaks, however long I log nothing, and it leaves by the right-hand edge.
5. No event goes missing: each has a tongue that starts at its date, and a flag. Every row is drawn,
   counted as left out, or refused by its line before anything is saved or listed.
6. A sheet's foam is sharp whether I open it by itself or see it in a page, at its own size or
   enlarged, on ordinary or taller paper. Smeared foam would fail the checks that always run.
7. On a sheet of up to 400 events, however they're bunched, no flag covers another. On a fuller
   one I'm told if any does.
8. An export gives, byte for byte, the sheets that its `--list` gives with the same title, spoon,
   unit and colours.
9. No two kinds share a colour, but past the 370th with no `--colour`, or the two millionth with it.
10. Choosing colours changes nothing but colours: every tongue and flag keeps its shape and place,
    and the key keeps its order.
11. An invented log never replaces a sheet in a folder that has no invented.csv.

## Other rules
### Rows and cells
- Rows may be in any order. A row of blank cells is a blank line, and isn't counted. A line ends
  with LF, CR LF or CR, in any mix.
- Cells are separated by commas, semicolons or tabs, whichever comes first in the log. One that's
  in quotes doesn't count, and nor does a tab at either end of a line, or a comma in a date that a
  semicolon or a tab ends. Where commas separate the cells, a date with a comma needs quotes.
- With no header, a first row of `2026-01-03, 9:30;novel` is a date and the kind "9:30;novel". A
  later row is refused if it would be split differently at a comma after its date, were it the first.
  Quotes round the date's cell, or a header, get it read as a time.
- A quote that's left open is known only by a date that it takes in, in a form that's being read.
  Otherwise it can't be told from a cell on several lines.
- With no header, a label that starts with a quote, after any spaces, is its CSV cells joined by the
  separator. With or without that quote, a label loses the blank cells at its end, quoted or not,
  and keeps those that have something after them.
- In a kind or a label, a run of spaces becomes one, and none is kept at either end.
- A missing kind is "event", a missing size is 1, and a missing label is the kind.

### Headers and `--only`
- A row that starts with a date is never a header, even `3 Jan 2026,date`. But if any option names a
  column, as `--only` does too, the first row is the header, and no column gets a warning.
- A column's name matches whatever its case or the spaces round it, and the first of two alike is
  used. Unless an option names a column, that's only so of ASCII's letters and spaces.
- A field that no option names uses its usual column, but a time is read only if it's named. The
  message for a missing column gives the header's names.
- `--only` splits at its first `=`, and matches cells as names are matched, so `--only Notes=` keeps
  the blank ones. A row has to pass at least one test on each column that's tested. One that's left
  out needs no sound date or size, but is still refused for broken quotes or too many cells.

### Dates and times
- A month's name is three or more of its first letters in English, in any case. A date's numbers are
  parted by `/`, `.` or `-`, the same both times. A year has four digits, but one that comes last
  under `--date-order` may have two, which mean 2000 to 2099. Without that option such a date is
  refused, even 25/01/2026, by a message that names it.
- A time follows its date after a space, a T, or a comma and a space. AM or PM may be in any case,
  after any kind of space or none, and needs an hour from 1 to 12. 12:05 AM is 00:05.
- Seconds and time zones are ignored, and events in the same minute keep the order of their rows.
- A `--time` cell, unless blank, replaces the date's time, which still has to be sound.

### Sizes
- Sizes are kept to six decimal places. A size of 0 gets a flag and no foam. A negative one is
  refused, and so is one of more than 6,250,000 spoonfuls, before anything is saved.
- With `--decimal`, thousands marks are optional, but must part groups of three and can't follow a
  leading 0. So with `comma`, 2.5 and 0.500 are refused. `--spoon` always has a point.
- A size may end in the `--unit`, in any case, with or without a space. Other units are refused,
  never converted. The spoonful's card shows the unit within its edges, in smaller letters if it's
  long, and cut short past 48 of them.
- A size may have been split if the log is separated by commas, the size is one to three digits, and
  the label is the next cell and starts with exactly three digits, followed by nothing, a comma or a
  point. Quotes, a header and spaces round a cell make no difference. The log gets one warning, with
  the first such row's line and how many there are.

### Sheets and flags
- The first sheet begins on the first event's day. Until it's finished, its scale may change from
  run to run.
- An event that's added late, with an old date, isn't a *later* event. It changes its own sheet and
  may change those after it. On the first sheet it may change the scale.
- A sheet of two months is named as "March to April 2026", or over New Year as "December 2025 to
  January 2026", on its card and in its line of output.
- A tongue starts above its date and runs to the right, by at most a sheet's width, so the foam is
  deepest a few days after the events that made it.
- The head teacher and the debris need deep foam, and the cat needs about four days of dribble. On
  a sheet of up to 400 events, flags keep off them, but for the tips that README.md gives as a limit.
- A toothpick stands in its own tongue, and may cross the debris. Events on one day get toothpicks
  that can be told apart, where there's room.
- A flag stays between the heading and the floor, with its lettering inside its cloth and never
  smaller than 1.8 mm. A long label is cut short, and shown in full when the pointer rests on it.
- Flags shrink until they all have room straight above the foam. If even the smallest don't, they go
  back to the largest size that fits, and lean. One flies in front of the foam only where there's no
  sky near.

### Colours
- Once the papers run out, kinds take the extra colours, from the first.
- `--colour` splits at its last `=`, and ignores spaces round either half and the colour's case. A
  run of spaces inside the kind counts as one.
- A `--colour` with a missing half or an unknown colour is refused before the log is read, even with
  `--list`. So is a kind or a colour that's given twice, even in two choices that agree.
- In the warning that no event has a chosen kind, rows that `--only` left out don't count.

### Listing, saving and warnings
- `--list` prints the events in the order that they're poured. Sizes have a point, and no unit,
  thousands marks or needless zeros. A missing kind or size is filled in, and a missing label stays
  empty. A cell is quoted only if it has a comma or a quote. It refuses a log with no events, but
  lists an event that's too large to draw.
- `--list` can't go with `--print`, `--out` or `--sheets`. It needs a log, as do all of the options
  for reading one but `--unit`.
- An invented log starts on 1 September 2026 and ends with the last sheet that's asked for, so asking
  for more sheets continues it. It's saved before its sheets, so a run that's interrupted can be
  repeated or extended. `--print` looks at no folder, so it's never refused for real sheets.
- The warning about leftover sheets comes only if the folder has the sheet numbered one past the
  last saved, and names that one.
- Warnings change neither standard output nor the exit code. Those about the log come with `--print`
  and `--list` too, and the one about flags comes for a printed sheet.
- If standard output is on a full disk, the sheets are still saved. A pipe that's closed ends a run
  that saves sheets quietly, with 141.
