#!/usr/bin/env python3
"""Lists an export of 300,000 rows that Python wrote, newest first, and draws its oldest rows."""
import csv
import datetime
import os
import pathlib
import random
import subprocess

ROWS, DRAWN = 300_000, 3000
FORMS = ["%m/%d/%y %I:%M:%S %p", "%B %d, %Y, %I:%M%p", "%d %b %Y %H:%M", "%Y/%m/%d %H:%M:%S"]
NOTES = ["", "left, then right", 'the "big" bottle', "slept\nafterwards", "é & 火"]
READING = "--date Start --kind Type --size Amount --label Notes --only Type=Feed".split()
READING += "--date-order mdy --decimal point".split()
rng = random.Random(1)
start = datetime.datetime(2024, 1, 1)
rows = [
    (
        rng.choice(["Feed", "Feed", "Sleep"]),
        start + datetime.timedelta(minutes=rng.randrange(30) + 30 * at),
        rng.randrange(5000),
        rng.choice(NOTES),
    )
    for at in range(ROWS)
]


def write_export(rows):
    with open("export.csv", "w", encoding="utf-8-sig", newline="") as file:
        writer = csv.writer(file, quoting=csv.QUOTE_ALL)
        writer.writerow(["Type", "Start", "Amount", "Notes"])
        for kind, when, size, note in reversed(rows):
            writer.writerow([kind, when.strftime(rng.choice(FORMS)), f"{size:,.2f} ml", note])


def run(*arguments):
    command = [os.environ["PROGRAM"], *arguments, "--unit", "ml"]
    return subprocess.run(command, check=True, capture_output=True, encoding="utf-8")


def sheets_in(folder):
    return {path.name: path.read_bytes() for path in pathlib.Path(folder).iterdir()}


write_export(rows)
listing = run("export.csv", *READING, "--list")
wanted = [
    [f"{when:%Y-%m-%d %H:%M}", kind, str(size), note.replace("\n", " ")]
    for kind, when, size, note in rows
    if kind == "Feed"
]
assert list(csv.reader(listing.stdout.splitlines())) == [["date", "kind", "size", "label"], *wanted]
assert f"left out {ROWS - len(wanted)} rows" in listing.stderr.replace(",", "")

write_export(rows[:DRAWN])
pathlib.Path("list.csv").write_text(run("export.csv", *READING, "--list").stdout, encoding="utf-8")
run("export.csv", *READING, "--out", "exported")
run("list.csv", "--out", "listed")
assert len(sheets_in("exported")) == 3 and sheets_in("exported") == sheets_in("listed")
