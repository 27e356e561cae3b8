# The Volcano Is Still Going

Turns a dated log into cut-paper posters of a science fair eruption, one A3 sheet of SVG for each
month. Every event is a tongue of foam with a toothpick flag. The foam runs off the right-hand edge
and on through the corridor, the car park and the town.

## Running it
Build it with `stet release -o out/volcano`. With no log it invents one, and saves six sheets and
the log itself in posters/invented/:

    out/volcano
    out/volcano --invent feeds --seed 7 --sheets 12

A log is CSV, with a date, a kind, a size and a label on each row. Only the date is needed, and it
may have a time. A header row can name those four columns in any order. Write sizes as 1200 or 2.5,
since a comma ends the cell: `steps,10,432` is a size of 10 with the label 432. With no header, the
label is the rest of the line, commas, quotes and all, less any blank cells at its end.

    cat > books.csv <<END
    2026-01-03,novel,320,Emma
    2026-01-28 21:30,comic,296,Maus
    2026-02-10,poetry,90,Ariel
    END
    out/volcano books.csv --title "Books I finished"
    out/volcano books.csv --print 2 > february.svg

The first command saves posters/sheet-001.svg and sheet-002.svg. Run it again next month, with the
same options, and it says which sheets are new, redrawn or unchanged. Print them without margins,
and hang them edge to edge with their bottoms level.

| Option | |
|-|-|
| `--out FOLDER` | Where to save the sheets. |
| `--sheets N` | How many to save. Use it to carry on through months with nothing logged. |
| `--spoon SIZE` | The size that makes a 12 mm square of foam. By default it suits the first sheet. A later month that's several times as busy gets taller paper. A larger spoon avoids that, but it redraws every sheet, and those won't join any that you've printed. |
| `--colour KIND=COLOUR` | Gives a kind one of the ten papers. Repeat it for other kinds. |

It exits with 1 for a log that it can't draw, and with 2 for a wrong option, a missing column, or
trouble with a file or standard output. It also exits with 2, and saves nothing, if you give no log
and it would replace sheets in a folder that has no invented.csv. It carries on, with a warning on
standard error, if:
- `--only` left some rows out
- a column isn't read, or a size may have been split at a thousands comma
- no event has a kind that `--colour` names
- flags cover each other on a sheet
- the folder has sheets past the last one saved, as after a mistyped date. It removes none of them.

## Choosing colours
The papers are red, yellow, teal, purple, pink, blue, green, plum, brown and navy.

    out/volcano books.csv --colour novel=blue --colour poetry=red

Kinds that you don't name take the remaining papers in that order, as they first appear, so the
comics are yellow. Keep your choices the same from month to month, since a new one can recolour other
kinds too. A paper is kept for its kind even if the log doesn't have that kind yet, so that your
first poem doesn't change the sheets on your wall.

## Drawing an export
Options say how to read another program's CSV, and nothing is guessed. Check them with `--list`,
which saves nothing, and then leave that off to draw the sheets:

    cat > shelf.csv <<END
    Title,Binding,Number of Pages,Date Read,Shelf
    Middlemarch,Paperback,880,,to-read
    Ariel,Paperback,90,10/02/2026,read
    "Girl, Woman, Other",Hardcover,464,28/01/2026 9:30 PM,read
    Emma,Paperback,474,03/01/2026,read
    END
    draw_shelf() {
      out/volcano shelf.csv --date "Date Read" --date-order dmy --kind Binding --label Title \
        --size "Number of Pages" --unit pages --only Shelf=read "$@"
    }
    draw_shelf --list
    draw_shelf --title "Books I finished" --out shelf

Both warn that they left out 1 row. The second saves January and February in shelf/, and the first
prints a plain log that would give the very same sheets:

    date,kind,size,label
    2026-01-03 00:00,Paperback,474,Emma
    2026-01-28 21:30,Hardcover,464,"Girl, Woman, Other"
    2026-02-10 00:00,Paperback,90,Ariel

| Option | |
|-|-|
| `--date`, `--time`, `--kind`, `--size`, `--label` | Each names a column of the header. |
| `--only Type=Feed` | Keeps the rows with that cell. `--only "Date Read"` keeps those where it isn't blank. Repeat it to allow more cells in one column, or to test another column too. |
| `--date-order dmy` or `mdy` | Reads 03/01/2026 and 3/1/26. You don't need it for 2026/1/3, 3 Jan 2026 or "January 3, 2026". Any date may have a time, such as 9:30 or 9:30:15 pm. |
| `--decimal point` or `comma` | Reads 1,200.5, or 1.200,5 and 2,5. |
| `--unit ml` | Lets a size end in that unit, and shows it on the spoonful's card. Keep it the same from month to month, as you do the title. |

## What's proved
These are proved of the numbers that each sheet is drawn from, for every log and every spoon. They
begin once the log has been read and sorted, and stop before a sheet is drawn as SVG. Most of the
claims are in src/promises.stet.
- Later events never change a finished sheet, so long as you keep the same `--spoon` and `--colour`
  options, or use none. The earlier events have to stay the same too, and so does the order of any
  rows that have the same date and time.
- Sheets join. The foam enters a sheet at the very height at which it left the one before, and each
  tongue that runs over the edge is on the next sheet too, with the same shape.
- Each event that was read has one tongue, which starts at its date and time on its own month's
  sheet. A sheet has as many flags as events. Their places, words and colours are only tested.
- A tongue's area is in proportion to its event's size, to the nearest 0.0009 mm², at one scale for
  all of the sheets.
- No tongue overlaps another. That a sheet has no gaps between its tongues is only tested.
- The foam's surface is never less than 0.9 mm above the floor, and the paper's height is worked
  out with room for its highest point.
- If you use `--colour`, each kind that you name has its paper on every sheet, and every other kind
  keeps a paper of its own. The proof knows papers only by number. That the option picks the right
  number, and that different numbers look different, are only tested.

In reading a log, it's proved that an hour with AM or PM is turned into the right one of the 24.
That no row goes missing is only partly proved. Each row that's found is counted as the header, an
event or a row left out. Finding the rows, choosing among them, reading their cells and keeping all
of the events while they're sorted are only tested.

It isn't proved that a sound log is accepted, or that the program finishes without a crash.

## What's only tested
- That the SVG shows those numbers. Tests read the files back, and measure the tongues' areas,
  starts and colours, the joins, the dribble, the flags, the key and the paper's size. One pair of
  sheets is also measured in Chromium's pixels, where that's installed.
- That on a sheet of up to 400 events no flag covers another or the debris, and that each flag's
  lettering is within its cloth. Generated crowds are read back from the SVG, and four are checked
  in Chromium's pixels. Four sheets whose flags all have room upright are on record, byte for byte.
- That choosing colours changes nothing else in a file, that other kinds take the remaining papers
  in order, and that the first 300,000 colours all differ on a screen. Also that kinds have their
  own colours when none is chosen.
- That each warning is given when it should be, and at no other time, and the exit code when
  standard output is on a full disk.
- That a sheet is as sharp opened by itself as inside a page. Where Chromium is installed, the two
  are compared pixel by pixel, at their own size and enlarged, on ordinary and taller paper.
  test/sharp.py always does that for two sheets. slow/sharp.py tries 24 views, which takes over a
  minute, so it's run by hand. Chromium also checks that pointing at a flag finds its full label.
- That a sheet from an earlier version joins the next from this one. Four joins are on record.
- That the command saves each sheet under its own name, and that later rows don't change a byte of
  a finished file. The compiler does check that drawing reads no clock, file or setting.
- That an invented log replaces no sheet in a folder without invented.csv, and that an invented run
  can be repeated or extended after a kill, a power cut or a failing disk.
- That each row of the log becomes the right event, or is refused by its line. Generated logs try
  each separator, short rows, padded rows, quotes in labels, quotes that are left open and repeated
  columns.
- That an export is read as its options say, gives the same sheets as its `--list`, and leaves
  finished sheets alone next month. Generated exports try each form of date, time and size, in both
  orders, and one of 300,000 rows is written and checked by Python.
- That a thousand `--only` cells keep the right rows of 300,000, about as quickly as one does.
- That a sheet's card names its own months and years, within its edges.
- That the unit is within the spoonful's card, and that 2 to 15 events on a month's first day get
  toothpicks that can be told apart.
- That the spoon suits the first sheet, the shape of the scallops, the scenery and the debris.

## Limits
There's room for 400 flags on a sheet, however the events are bunched. Where a flag has no room
above its tongue, its toothpick leans, or it flies in front of the foam. On a fuller sheet they all
stand upright, and may cover each other or the debris. Even on a quiet sheet, a flag can hide the
tip of a chair or the head teacher's shoe.

With no header, a label that starts with a quote is read as CSV, so `"Heroes" (live)` is refused.
Write it as `"""Heroes"" (live)"`. A label that ends with the separator needs quotes too, as in
`"Emma,"`. Any other label ends with its line, so a note on several lines after it needs a header.

A cell on several lines, such as a review, is refused if a date stands by itself in it, even in a
column that isn't read. It can't be told from a quote that was left open.

A log that starts after the 15th has two months on its first sheet, so don't print that until the
second is over.

Files are replaced without asking. Copy invented.csv before you edit it, and give each log its own
`--out`. A folder that has invented.csv isn't protected if you forget the log, so remove that file
before you keep real sheets there.

Only the first ten kinds are promised colours that are easy to tell apart. Kinds are compared
exactly as typed, so Novel and novel are two, and so are é and an e with a separate accent.
Without `--colour`, colours repeat after 370 kinds. With it, they last for two million.

A log of 300,000 events over five years takes about ten seconds, and makes sheets of 18 MB each. A
month that dwarfs the first costs far more: 20,000 events after a month with one take over 3 GB of
memory.
