# Notes

## Open questions about the spec
- **How much time is a sheet?** The spec says "run it again next month", so a sheet is a calendar
  month. It counts as finished once its month is over.
- **What if a later month is far busier than the first?** True areas and unchanged sheets rule out
  a new scale, so that sheet gets taller paper. Hang the sheets with their bottom edges level.
- **What about an event that's added late, with an old date?** It isn't a *later* event, so it
  changes its own sheet and may change those after it. On the first sheet it may change the scale.

## Rules that must always hold
1. My sheets join exactly: the foam leaves one at the very heights at which it enters the next.
2. A sheet that's on my wall stays right: logging later events never changes a byte of it.
3. Each tongue's area is true to its event's size, at one scale for all of the sheets, and no tongue
   hides another or is cut off by the top of the paper.
4. The flow never breaks, however long I log nothing, and it leaves by the right-hand edge.
5. No event goes missing: each has a tongue that starts at its date, and a flag. A line that can't
   be read is refused by its number, and is never skipped.
