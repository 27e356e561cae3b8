# Reviews

## 6 January 2027, at 0dc633d
One small bug, in reading labels. None was found in the foam, the joins or `--colour`.

### What was tried
- 600 random logs, with crowds, ties, month ends, sizes of 0, tall paper, and odd text in labels,
  titles and units. Two were refused for an event that's too large. The rest were read back from the
  SVG by a separate script. The XML, areas, joins and paper heights were sound, each event had a
  flag, and no flag covered another on a sheet of up to 400. Later events changed no byte, `--list`
  gave the same sheets, and `--colour` changed only colours.
- About 90 logs by hand: quotes, byte-order marks, separators, a log joined to itself or cut short,
  and odd dates, times, sizes and units. Also each `--colour` error, and the years 0 and 9999.
- Pipes, links and a full standard output. A sheet that's a link out of its folder is refused.
- 300,000 events over five years (15 s), 100,000 in a month (6 s) and 50,000 in one minute (6 s).
- Four sheets by eye in Chromium. Sharpness wasn't measured.

### Bugs
1. **With no header, a label that has a quote after a comma is altered without warning, or refused.**

       2026-01-03,song,1,David Bowie, "Heroes"

   The label should be `David Bowie, "Heroes"`, since NOTES.md says that all that follows the size
   is the label, and that a separator in it needs no quotes. The flag and `--list` both give
   `David Bowie,Heroes`, without the space or the quotes.

       2026-01-03,song,1,David Bowie, "Heroes" (live)

   This should be drawn too, but the log is refused with "line 1: a quoted cell isn't closed
   properly". `David Bowie "Heroes" (live)` and `David Bowie, Heroes` are both kept as written.

### For the owner to decide
README.md or NOTES.md allows each of these, but each could hurt a user. The worst come first.
1. **A mistyped year replaces finished sheets.** Adding `1026-03-01` to a log of two months in 2026
   redrew both sheets and saved 12,000 in all (296 MB), with no warning. Likewise `03/01/99` with
   `--date-order dmy` is in 2099, so beside `03/01/00` it gives 1,189 sheets. Should a gap of many
   years be refused?
2. **An export that reorders one day's rows redraws finished sheets.** With no times, swapping
   `2026-01-03,novel,320` and `2026-01-03,comic,90` redrew January and February, and said so.
   Sorting a spreadsheet another way is enough. Should ties have a fixed order? That would itself
   change some printed sheets.
3. **Some sizes are split at a comma with no warning.** `2026-01-03,walk,10,432 steps` has size 10,
   even with `--decimal point --unit steps`. `2026-01-03,run,2,5,park` has size 2, even with
   `--decimal comma`. Under the header `Day,Steps,Notes`, with `--date Day --size Steps --decimal
   point`, `2026-01-03,10,432` has size 10. Should these be suspect too?
4. **A sound export can be refused for a column that isn't read.** A quoted review on two lines that
   begins `Began on Monday, December 1, 2025, in bed.` gets "a quoted cell isn't closed properly".
   The commas make that date count as standing by itself, and the message doesn't mention it.
5. **A slight first month sets a poor scale for good.** After a January with one event of size 0,
   one of 10,000 needs paper 4.9 m tall. After one event of size 1, a month of 20,000 takes 3.6 GB
   of memory and 1.2 GB of disk. It says "on taller paper", but doesn't suggest `--spoon`.
6. **Rows added to invented.csv are lost** at the next run with no log, without a warning.
7. **Both open questions in NOTES.md behave as it says, and both depart from the ticket.**
   `--colour typo=red` warns, but also turns the first kind from red to yellow, where the ticket
   says to ignore that choice. With no `--colour`, the 11th and 371st kinds share a colour.
