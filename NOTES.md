# Notes

## Open questions about the spec
- **Should a sheet be redrawn to take a flag off the tip of the debris?** Flags should keep off the
  debris, but a sheet whose flags all found room upright has to keep every byte. On such sheets a
  flag often hides the top 2 mm of a chair, as on the second invented one, and sometimes the head
  teacher's shoe. The bytes are kept. Sheets with no room upright keep clear of the whole drawing.

## Rules that must always hold
1. My sheets join exactly: the foam leaves one at the very heights at which it enters the next.
2. A sheet that's on my wall stays right: logging later events never changes a byte of it.
3. Each tongue's area is true to its event's size, at one scale for all of the sheets, and no tongue
   hides another or is cut off by the top of the paper.
4. The flow never breaks, however long I log nothing, and it leaves by the right-hand edge.
5. No event goes missing: each has a tongue that starts at its date, and a flag. A line that can't
   be read is refused by its number, and is never skipped.
6. A sheet's foam is sharp whether I open it by itself or see it in a page, at its own size or
   enlarged, on ordinary or taller paper.
7. A sheet that I printed with an earlier version joins exactly to the next one printed with this.
8. On a sheet of up to 400 events, however they're bunched, no flag covers another. On a fuller
   one I'm told if any does.

## Other rules
- A sheet is a calendar month. It counts as finished once its month is over.
- A month that's far busier than the first gets taller paper, and never a new scale.
- An event that's added late, with an old date, isn't a *later* event. It changes its own sheet and
  may change those after it. On the first sheet it may change the scale.
- The first sheet begins on the first event's day. If that's after the 15th, the sheet takes in the
  next month too. Until the first sheet is finished, its scale may change from run to run.
- A tongue starts above its date and runs to the right, by at most a sheet's width, so the foam is
  deepest a few days after the events that made it.
- Rows may be in any order. Events in the same minute keep their order, since seconds and time zones
  are ignored. A time is on the 24-hour clock, and one with AM or PM is refused.
- Cells are separated by commas, semicolons or tabs, whichever comes first in the log. One that's
  in quotes doesn't count, and nor does a tab at either end of a line.
- A header's other columns are ignored, with a warning, and so is one that repeats a name. A row that
  starts with a date is never a header.
- A line ends with LF, CR LF or CR, in any mix.
- A quoted cell may have several lines. But if one of them has a date that stands by itself, as it
  would in a row, the quote is taken to be left open, and its row is refused. An open quote that
  takes in no readable date can't be told from a long label.
- With no header, all that follows the size is the label, so a separator in it needs no quotes.
- A row is suspect if the log is separated by commas, its size is one to three digits, and its label
  is the next cell and starts with exactly three digits, followed by nothing, a comma or a point.
  Quotes, a header and spaces round a cell make no difference. It's read like any other row, and the
  log gets one warning, with the first suspect's line and how many there are.
- A missing kind is "event", a missing size is 1, and a missing label is the kind. Sizes are kept
  to six decimal places. A size of 0 gets a flag and no foam, and a negative one is refused.
- An event of more than 6,250,000 spoonfuls is refused, before anything is saved.
- Kinds get their colours in the order that they first appear. Spelling and case tell them apart.
- On a sheet of up to 400 events, flags also keep off the head teacher, the cat and the debris, but
  for the tips in the open question.
- A toothpick stands in its own tongue, and its flag stays between the heading and the floor, with
  its lettering inside its cloth. Letters are never smaller than 1.8 mm.
- Flags shrink until they all have room straight above the foam. If even the smallest don't, they go
  back to the largest size that fits, and those with no room lean, or fly in front of the foam where
  there's no sky near. A toothpick may cross the debris.
- On a sheet of over 400 events nothing leans, and a flag with no room is stuck over the others.
- A long label is cut short on its flag, and shown in full when the pointer rests on it.
- The head teacher and the debris need deep foam, and the cat needs about four days of dribble.
- An invented log always starts on 1 September 2026, so asking for more sheets continues it.
- Files that are already in the folder are replaced if they differ, and never removed.
- After saving, if the folder has the sheet numbered one past the last saved, one warning names it.
  That goes for `--sheets` and invented logs too.
- Warnings go to standard error, and change neither standard output nor the exit code. Those about
  the log come with `--print` too, and so does the one about the printed sheet's flags.
- If standard output is on a full disk, the sheets are still saved, and it exits with 2. A pipe
  that's closed ends a run that saves sheets quietly, with 141.
