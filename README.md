# The Volcano Is Still Going

This command turns a dated log, such as books finished or goals scored, into cut-paper posters of a
science fair eruption. Each month is one A3 sheet of SVG, and each event is a tongue of foam with a
toothpick flag. The foam runs off the right-hand edge and on through the corridor, the car park and
the town, so you can add a sheet to your wall every month.

## Drawing a log
Build the command with `stet release -o out/volcano`. Then write a log, with a date, a kind, a size
and a label on each row, and draw it:

    cat > books.csv <<END
    2026-01-03,novel,320,Emma
    2026-01-28 21:30,comic,296,Maus
    2026-02-10,poetry,90,Ariel
    END
    out/volcano books.csv --title "Books I finished"

It saves a sheet for each month, and names them:

    posters/sheet-001.svg: January 2026, 2 events (new)
    posters/sheet-002.svg: February 2026, 1 event (new)

A sheet is finished once its month is over. Print it without margins, and hang the sheets edge to
edge with their bottoms level. Next month, add to the log and run the command again with the same
options. It says which sheets are new, redrawn or unchanged.

You can also send one sheet to standard output, and save nothing:

    out/volcano books.csv --print 2 > february.svg

If you give no log, it invents one. The first of these commands saves six sheets and their log in
posters/invented/, and the second replaces them with a year of baby feeds:

    out/volcano
    out/volcano --invent feeds --seed 7 --sheets 12

| Option | What it does |
|-|-|
| `--out FOLDER` | It saves the sheets in that folder. |
| `--sheets N` | It saves that many sheets. Use it to carry on through months with nothing logged. |
| `--spoon SIZE` | It sets the size that makes a 12 mm square of foam. By default that suits the first sheet, and a far busier month gets taller paper. A larger spoon avoids that, but it redraws every sheet, and those won't join any that you've printed. |
| `--colour KIND=COLOUR` | It gives a kind one of the ten papers. Repeat it for other kinds. |

## Writing a log
A log is CSV. Only the date is needed on each row, and it may have a time. A header row can name the
four columns, which are date, kind, size and label, in any order.

Write sizes as 1200 or 2.5, since a comma ends the cell: `steps,10,432` is a size of 10 with the
label 432. With no header, the label is the rest of the line, with its commas and quotes, but
without any blank cells at its end.

## Choosing colours
The papers are red, yellow, teal, purple, pink, blue, green, plum, brown and navy.

    out/volcano books.csv --colour novel=blue --colour poetry=red

Kinds that you don't name take the remaining papers in that order, as they first appear, so the
comics are yellow. Keep your choices the same from month to month, since a new one can recolour other
kinds too. A paper is kept for its kind even if the log doesn't have that kind yet, so that your
first poem doesn't change the sheets on your wall.

## Drawing an export
Options say how to read another program's CSV, and nothing is guessed. Check them with `--list`,
which saves nothing, and then leave that off to draw the sheets:

    cat > shelf.csv <<END
    Title,Binding,Number of Pages,Date Read,Shelf
    Middlemarch,Paperback,880,,to-read
    Ariel,Paperback,90,10/02/2026,read
    "Girl, Woman, Other",Hardcover,464,28/01/2026 9:30 PM,read
    Emma,Paperback,474,03/01/2026,read
    END
    draw_shelf() {
      out/volcano shelf.csv --date "Date Read" --date-order dmy --kind Binding --label Title \
        --size "Number of Pages" --unit pages --only Shelf=read "$@"
    }
    draw_shelf --list
    draw_shelf --title "Books I finished" --out shelf

Both warn that they left out 1 row. The second saves January and February in shelf/, and the first
prints a plain log that would give the very same sheets:

    date,kind,size,label
    2026-01-03 00:00,Paperback,474,Emma
    2026-01-28 21:30,Hardcover,464,"Girl, Woman, Other"
    2026-02-10 00:00,Paperback,90,Ariel

| Option | What it does |
|-|-|
| `--date`, `--time`, `--kind`, `--size`, `--label` | Each names a column of the header. |
| `--only Type=Feed` | It keeps the rows with that cell. `--only "Date Read"` keeps those where the cell isn't blank. Repeat it to allow more cells in one column, or to test another column too. |
| `--date-order dmy` or `mdy` | It reads 03/01/2026 and 3/1/26. You don't need it for 2026/1/3, 3 Jan 2026 or "January 3, 2026". Any date may have a time, such as 9:30 or 9:30:15 pm. |
| `--decimal point` or `comma` | It reads 1,200.5, or else 1.200,5 and 2,5. |
| `--unit ml` | It lets a size end in that unit, and shows the unit on the spoonful's card. Keep it the same from month to month, as you do the title. |

## Errors and warnings
The command exits with 1 for a log that it can't draw, and with 2 for a wrong option, a missing
column, or trouble with a file or standard output. It also exits with 2, and saves nothing, if you
give no log and it would replace sheets in a folder that has no invented.csv.

It carries on, with a warning on standard error, in these cases:
- `--only` left some rows out.
- A column isn't read, or a size may have been split at a thousands comma.
- No event has a kind that `--colour` names.
- Flags cover each other on a sheet.
- The folder has sheets past the last one saved, as after a mistyped date. None of them is removed.

## What's proved
These are proved of the numbers that each sheet is drawn from, for every log and every spoon. They
begin once the log has been read and sorted, and stop before a sheet is drawn as SVG. Most of the
claims are in src/promises.stet, and `stet prove` checks them.
- Later events never change a finished sheet, so long as you keep the same `--spoon` and `--colour`
  options, or use none. The earlier events have to stay the same too, and so does the order of any
  rows that have the same date and time.
- Sheets join. The foam enters a sheet at the very height at which it left the one before, and each
  tongue that runs over the edge is on the next sheet too, with the same shape.
- Each event that was read has one tongue, which starts at its date and time on its own month's
  sheet. A sheet has as many flags as events. Their places, words and colours are only tested.
- A tongue's area is in proportion to its event's size, to the nearest 0.0009 mm², at one scale for
  all of the sheets.
- No tongue overlaps another. That a sheet has no gaps between its tongues is only tested.
- The foam's surface is never less than 0.9 mm above the floor, and the paper's height is worked
  out with room for its highest point.
- If you use `--colour`, each kind that you name has its paper on every sheet, and every other kind
  keeps a paper of its own. The proof knows papers only by number. That the option picks the right
  number, and that different numbers look different, are only tested.

In reading a log, it's proved that an hour with AM or PM is turned into the right one of the 24.
That no row goes missing is only partly proved. Each row that's found is counted as the header, an
event or a row left out. Finding the rows, choosing among them, reading their cells and keeping all
of the events while they're sorted are only tested.

It isn't proved that a sound log is accepted, or that the program finishes without a crash.

## What's only tested
`stet test --thorough --scripts` runs these tests, and skips those that need Chromium if it isn't
installed.

**Reading a log is tested** on generated logs and exports, with each separator and each form of
date, time and size, and with short rows, padded rows and broken quotes. Each row has to become the
right event, be left out as `--only` asks, or be refused by its line. An export has to give the same
sheets as its `--list`. Scripts read exports of 300,000 rows, and check that a thousand `--only`
cells take about as long as one.

**The pictures are tested** by reading the SVG back, to see that it shows the proved numbers. The
tests measure the tongues, the joins, the flags, the key, the cards and the paper. On sheets of up
to 400 events, they check that no flag covers another or the debris. They also check that kinds have
their own colours, and that choosing colours changes nothing else. The default spoon, the scallops,
the scenery and the debris have tests too.

**Chromium shows how a sheet really looks.** Scripts measure a join and four crowded sheets in its
pixels, and check that pointing at a flag finds its full label. They also check that a sheet is as
sharp opened by itself as inside a page. slow/sharp.py does that for 24 views, which takes over a
minute, so it's run by hand.

**The command is tested** on a simulated machine, by src/main.tests and the files in src/command/.
They check its warnings and exit codes, that later rows don't change a byte of a finished file, and
that an invented log replaces no sheet in a folder without invented.csv. They also repeat an invented
run after a kill, a power cut or a failing disk. The compiler itself checks that drawing reads no
clock, file or setting.

**Sheets from earlier versions are on record,** in src/command/on_record.tests. Four of their joins
and the hashes of eight sheets have to stay as they are.

## Limits
### Your log
- A mistyped year can redraw every sheet and add thousands, since a gap of any length is drawn.
- Swapping two rows of the same date and time can redraw finished sheets. Sorting a spreadsheet
  another way may be enough to do that.
- `10,432 steps` is split at its comma with no warning, even with `--decimal`, into a size of 10 and
  the label "432 steps". Write it as 10432, or put it in quotes and give `--decimal point --unit steps`.
- With no header, a label that starts with a quote is read as CSV, so `"Heroes" (live)` is refused.
  Write it as `"""Heroes"" (live)"`. A label that ends with the separator needs quotes too, as in
  `"Emma,"`. Any other label ends with its line, so a note on several lines after it needs a header.
- A cell on several lines, such as a review, is refused if a date stands by itself in it, even in a
  column that isn't read. It can't be told from a quote that was left open.

### The sheets
- A log that starts after the 15th has two months on its first sheet, so don't print that until the
  second is over.
- A month whose events fall on one day can need taller paper, even if it's no busier than the first.
  A slight first month sets a poor scale for all of the rest, so give a `--spoon` before you print.
- There's room for 400 flags on a sheet, however the events are bunched. Where a flag has no room
  above its tongue, its toothpick leans, or it flies in front of the foam. On a fuller sheet they all
  stand upright, and may cover each other or the debris. Even on a quiet sheet, a flag can hide the
  tip of a chair or the head teacher's shoe.
- The key cuts a kind's name short past 24 letters, and may not have room for all of the kinds. It
  then says how many more there are.
- Only the first ten kinds are promised colours that are easy to tell apart. Without `--colour`,
  colours repeat after 370 kinds, and with it they last for two million. Kinds are compared exactly
  as typed, so Novel and novel are two, and so are é and an e with a separate accent.
- Put each sheet in a web page as an `<img>`. Sheets that are pasted in as `<svg>` spoil each other.

### Saving
- `--sheets` leaves off any events after its last sheet, with no warning.
- Files are replaced without asking. Copy invented.csv before you edit it, and give each log its own
  `--out`. A folder that has invented.csv isn't protected if you forget the log, so remove that file
  before you keep real sheets there.
- A log of 300,000 events over five years takes about 15 seconds, and makes sheets of 18 MB each. A
  month that dwarfs the first costs far more: 20,000 events after a month with one take over 3 GB of
  memory.
