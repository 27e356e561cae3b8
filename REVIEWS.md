# Reviews
Nothing in these two reviews is still open. Both bugs are fixed, and so are the second review's
questions 2 and 3. The owner has settled the other questions as the program stands.

## 6 January 2027, at 0dc633d
One small bug, in reading labels. None was found in the foam, the joins or `--colour`.

### What was tried
- 600 random logs, with crowds, ties, month ends, sizes of 0, tall paper, and odd text in labels,
  titles and units. Two were refused for an event that's too large. The rest were read back from the
  SVG by a separate script. The XML, areas, joins and paper heights were sound, each event had a
  flag, and no flag covered another on a sheet of up to 400. Later events changed no byte, `--list`
  gave the same sheets, and `--colour` changed only colours.
- About 90 logs by hand: quotes, byte-order marks, separators, a log joined to itself or cut short,
  and odd dates, times, sizes and units. Also each `--colour` error, and the years 0 and 9999.
- Pipes, links and a full standard output. A sheet that's a link out of its folder is refused.
- 300,000 events over five years (15 s), 100,000 in a month (6 s) and 50,000 in one minute (6 s).
- Four sheets by eye in Chromium. Sharpness wasn't measured.

### Bugs
1. **With no header, a label that has a quote after a comma is altered without warning, or refused.**

       2026-01-03,song,1,David Bowie, "Heroes"

   The label should be `David Bowie, "Heroes"`, since NOTES.md says that all that follows the size
   is the label, and that a separator in it needs no quotes. The flag and `--list` both give
   `David Bowie,Heroes`, without the space or the quotes.

       2026-01-03,song,1,David Bowie, "Heroes" (live)

   This should be drawn too, but the log is refused with "line 1: a quoted cell isn't closed
   properly". `David Bowie "Heroes" (live)` and `David Bowie, Heroes` are both kept as written.

### For the owner to decide
README.md or NOTES.md allows each of these, but each could hurt a user. The worst come first.
1. **A mistyped year replaces finished sheets.** Adding `1026-03-01` to a log of two months in 2026
   redrew both sheets and saved 12,000 in all (296 MB), with no warning. Likewise `03/01/99` with
   `--date-order dmy` is in 2099, so beside `03/01/00` it gives 1,189 sheets. Should a gap of many
   years be refused?
2. **An export that reorders one day's rows redraws finished sheets.** With no times, swapping
   `2026-01-03,novel,320` and `2026-01-03,comic,90` redrew January and February, and said so.
   Sorting a spreadsheet another way is enough. Should ties have a fixed order? That would itself
   change some printed sheets.
3. **Some sizes are split at a comma with no warning.** `2026-01-03,walk,10,432 steps` has size 10,
   even with `--decimal point --unit steps`. `2026-01-03,run,2,5,park` has size 2, even with
   `--decimal comma`. Under the header `Day,Steps,Notes`, with `--date Day --size Steps --decimal
   point`, `2026-01-03,10,432` has size 10. Should these be suspect too?
4. **A sound export can be refused for a column that isn't read.** A quoted review on two lines that
   begins `Began on Monday, December 1, 2025, in bed.` gets "a quoted cell isn't closed properly".
   The commas make that date count as standing by itself, and the message doesn't mention it.
5. **A slight first month sets a poor scale for good.** After a January with one event of size 0,
   one of 10,000 needs paper 4.9 m tall. After one event of size 1, a month of 20,000 takes 3.6 GB
   of memory and 1.2 GB of disk. It says "on taller paper", but doesn't suggest `--spoon`.
6. **Rows added to invented.csv are lost** at the next run with no log, without a warning.
7. **Both open questions in NOTES.md behave as it says, and both depart from the ticket.**
   `--colour typo=red` warns, but also turns the first kind from red to yellow, where the ticket
   says to ignore that choice. With no `--colour`, the 11th and 371st kinds share a colour.

## 7 January 2027, at 3c47066
A second look, where the first review didn't go. One small bug, of speed. The first review's bug and
questions still stand, since no code has changed.

### What was tried
- Sharpness: slow/sharp.py passes. Also by eye in Chromium: four sheets side by side, paper 9 m tall,
  right-to-left text and emoji on flags, and sheets pasted into one page. This machine has no fonts
  for Japanese or Hindi, and no other viewer. A sheet printed to PDF on A3 is one page, with its
  raised layers at 300 dpi. The PDF itself wasn't looked at.
- 40,000 small logs with stray quotes, separators and control characters, of which 29,058 were
  accepted. None crashed, each `--list` read back the same, and a later row, put first or last,
  never changed how another was read.
- About 75 logs by hand, with look-alike digits and units, time zones and spans, and `--only` cells.
- About 45 command lines, with each way to write `--out`, odd and linked folders, and extreme spoons.
- Four runs at once in one folder, a run killed and begun again, and a sheet cut short. Each ended
  with the right bytes. Each topic's invented.csv redraws its own sheets unchanged.
- 48 steady logs, with events daily, weekly or on one day a month, for the paper's height.
- Times for 100,000 kinds (6 s), 60 sheets of 400 leaning flags (2 s), and labels of 21,000 letters,
  20,000 columns and 300,000 rows with bare quotes (each under 1 s).

### Bugs
1. **Many `--only` cells in one column take minutes on a large export.** This keeps 150 artists out
   of 151, in 300,000 rows, the size that README.md gives. Naming the rest is the only way to leave
   one out.

       python3 -c 'print("Date,Artist")
       for i in range(300000): print(f"2026-01-03,Artist {i % 151}")' > plays.csv
       only=(); for i in $(seq 0 149); do only+=(--only "Artist=Artist $i"); done
       out/volcano plays.csv --list --kind Artist "${only[@]}"

   It should take seconds, since `--only Artist` lists as many rows in 0.2 s. It kept the right
   number of rows, but took about three minutes. Keeping 100 of 101 took 84 s, 60 of 100
   took 18 s, and 10 of 100 took 0.3 s.

### For the owner to decide
Nothing in the spec or the notes plainly rules these out, but each could hurt a user. The worst come
first.
1. **A month that's no busier than the first can outgrow A3.** With the same 30 rows on the 1st of
   each month, January is 297 mm tall and each later sheet is 330 mm. With 100 rows they're about
   460 mm, and with 400 they're 693 mm. The 100 make a heap 77 mm wide in January, but in February a
   spike 20 mm wide that carries nothing off. The 10th and the 15th also get taller paper, while
   daily and weekly logs stay on A3. It does say "on taller paper", but README.md and NOTES.md give
   that only for a far busier month. A cure would change printed sheets, so should they just say so?
2. **Forgetting the log replaces real sheets if `--out` is given.** `out/volcano books.csv --list |
   out/volcano --out shelf` lacks a `-`. It ignored the pipe, redrew the sheets in shelf/ with
   invented books, and exited with 0. The log can draw them again. Should it invent a log in a folder
   that has sheets but no invented.csv?
3. **With no header, a spreadsheet's padding becomes part of each label.** A note in a fifth column
   of one February row makes a spreadsheet end January's rows with a comma. January was then redrawn,
   with `Emma` as `Emma,`, and `2026-01-05,comic,90,,` got a flag that reads `,` and not `comic`.
   NOTES.md's rule for labels allows this, but it goes against its rule 2. Should blank cells at the
   end of a row be dropped?
4. **`--sheets` leaves later events off without a warning.** In a new folder, `--sheets 1` on a log
   of two months saves January and doesn't mention February. README.md suggests both `--sheets` and
   keeping the same options each month, so a log can outgrow the number unnoticed.
5. **Sheets that are pasted into one web page spoil each other.** With several `<svg>` elements in
   one page, later sheets show the shadow of the first one's spill, and taller ones lose their tops,
   with the heading and some foam and flags. They're right in `<img>` tags. Should README.md say so?
6. **The key can fail to tell kinds apart.** `Strength training session - upper` and `… - lower` both
   read `Strength training sessi…` there. It has room for only nine names that long, and then says
   "and 6 more" for 15 kinds. Neither limit is in README.md or NOTES.md.
