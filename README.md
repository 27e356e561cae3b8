# The Volcano Is Still Going

Turns a dated log into cut-paper posters of a science fair eruption, one A3 sheet of SVG for each
month. Every event is a tongue of foam with a toothpick flag. The foam runs off the right-hand edge
and on through the corridor, the car park and the town.

## Running it
Build it with `stet release -o out/volcano`. With no log it invents one, and saves six sheets and
the log itself in posters/invented/:

    out/volcano
    out/volcano --invent feeds --seed 7 --sheets 12

A log is CSV, with a date, a kind, a size and a label on each row. Only the date is needed, and it
may have a time. A header row can name those four columns in any order.

    cat > books.csv <<END
    2026-01-03,novel,320,Emma
    2026-01-28 21:30,comic,296,Maus
    2026-02-10,poetry,90,Ariel
    END
    out/volcano books.csv --title "Books I finished"
    out/volcano books.csv --print 2 > february.svg

The first command saves posters/sheet-001.svg and sheet-002.svg. Run it again next month, with the
same options, and it says which sheets are new, redrawn or unchanged. Print them without margins,
and hang them edge to edge with their bottoms level.

| Option | |
|-|-|
| `--out FOLDER` | Where to save the sheets. |
| `--sheets N` | How many to save. Use it to carry on through months with nothing logged. |
| `--spoon SIZE` | The size that makes a 12 mm square of foam. By default it suits the first sheet. A later month that's several times as busy gets taller paper, which a larger spoon avoids. |

It exits with 1 for a log that it can't draw, and with 2 for a wrong option or trouble with a file.

## What's proved
These are proved of the steps that work out the foam's numbers, whenever a step returns.
- An event's area is in proportion to its size, to the nearest 0.0009 mm², and its tongue has
  exactly that area.
- A tongue rests on the foam before it, with no gap or overlap, and moves nothing left of its start.
- The foam's surface is never less than 0.9 mm above the floor, and it enters a sheet at the very
  height at which it left the one before.
- On a sheet, a later date is never further left.
- The paper's height is worked out with room for the highest foam, and each event on a sheet gets
  a place for its flag.

## What's only tested
- That the steps are put together rightly, and that the SVG files show their numbers. Tests measure
  each tongue's area and the dribble in the file, and compare both copies of a tongue on a join.
- That later events don't change a byte of a finished sheet.
- That each event is on its own month's sheet, and that flags stand in their own tongues.
- Reading the log, choosing the spoon, the scenery and the debris.

Flags start to overlap at several hundred events a month. A log of 300,000 events over five years
takes about ten seconds, and makes sheets of 15 MB each.
