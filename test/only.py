#!/usr/bin/env python3
"""Times many --only cells on an export of 300,000 rows, and checks which rows they keep."""
import os
import pathlib
import subprocess

ROWS = 300_000


def seconds_to_list(artists, only, kept):
    """Processor time, which the scripts that run beside this one have little effect on."""
    plays = [number % artists for number in range(ROWS)]
    rows = "".join(f"2026-01-03,Artist {artist}\n" for artist in plays)
    pathlib.Path("plays.csv").write_text(f"Date,Artist\n{rows}")
    command = [os.environ["PROGRAM"], "plays.csv", "--list", "--kind", "Artist"]
    command += [word for test in only for word in ("--only", test)]

    before = os.times().children_user
    listing = subprocess.run(command, check=True, capture_output=True, text=True, timeout=60)
    seconds = os.times().children_user - before

    wanted = [f"2026-01-03 00:00,Artist {artist},1," for artist in plays if artist < kept]
    assert listing.stdout.splitlines() == ["date,kind,size,label", *wanted]
    warning = f"volcano: left out {ROWS - len(wanted):,} rows, as --only asks\n"
    assert listing.stderr == (warning if kept < artists else ""), listing.stderr
    return seconds


def naming(artists):
    return [f"Artist=Artist {artist}" for artist in range(artists)]


assert seconds_to_list(151, naming(150), kept=150) < 5

# However many tests there are, in whatever order, a row costs about what it does with one.
usual = seconds_to_list(1001, ["Artist"], kept=1001)
days = [f"Date=2026-01-{day:02}" for day in range(1000, 0, -1)]
for only, kept in [
    (naming(1000), 1000),
    (naming(1) * 1000, 1),
    (naming(1000) + ["Artist"], 1001),
    ([test for pair in zip(days, naming(1000)) for test in pair], 1000),
]:
    seconds = seconds_to_list(1001, only, kept)
    assert seconds < 4 * usual + 0.5, (seconds, usual, only[:2], only[-1])
