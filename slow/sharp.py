#!/usr/bin/env python3
"""Checks that Chromium shows a sheet the same when it's opened by itself as inside a page.

Run it in an empty folder, with the built program's path in $PROGRAM.
"""
import concurrent.futures
import math
import os
import pathlib
import random
import subprocess
import sys
import xml.etree.ElementTree as xml

sys.path.insert(0, str(pathlib.Path(__file__).resolve().parent.parent / "test"))
import chromium

PIXELS_PER_MM = 96 / 25.4


def save(folder, *options, log=None):
    command = [os.environ["PROGRAM"], "--out", folder, *options] + (["-"] if log else [])
    subprocess.run(command, input=log, text=True, check=True)
    return sorted(pathlib.Path(folder).glob("*.svg"))


def random_log(seed):
    """Two months of anything from a lone event to a crowd, so that pieces lie near and far apart."""
    rng = random.Random(seed)
    return "".join(
        f"2026-0{month}-{rng.randint(1, 28):02},kind {rng.randrange(5)},{rng.randrange(300)}\n"
        for month in (1, 2)
        for _ in range(rng.choice([1, 3, 20, 70]))
    )


def looks_the_same(sheet, zoom):
    size = xml.parse(sheet).getroot().attrib
    width, height = (math.ceil(int(size[side][:-2]) * PIXELS_PER_MM) for side in ("width", "height"))
    if zoom != 1:
        # Enlarged letters are fitted to the pixels differently in an <img>, though just as sharply.
        unlettered = sheet.read_text().replace("<text ", "<text fill-opacity='0' ")
        sheet = sheet.with_suffix(".unlettered.svg")
        sheet.write_text(unlettered)

    page = sheet.with_suffix(f".{zoom}.html")
    page.write_text(f"<body style='margin:0'><img src='{sheet.name}'>")
    alone, inside = (chromium.screenshot(file, width, height + 200, zoom) for file in (sheet, page))
    if zoom == 1 and size["height"] == "297mm":
        return alone == inside

    # At other sizes the two round a few edges differently. A slight blur changes far more.
    return chromium.share_that_differs(alone, inside, by=16) < 1 / 10_000


BOOKS = "2026-01-03,novel,320,Emma\n2026-01-28 21:30,comic,296,Maus\n2026-02-10,poetry,90,Ariel\n"
BOOKS += "2026-03-01,novel,210,Persuasion\n"
TALL = "2026-01-01,novel,100,Thin\n2026-02-02,novel,4000,Thick\n2026-02-03,comic,4000,Thicker\n"

# Seven sheets take in every place in the scenery.
runs = [
    save("invented", "--sheets", "7"),
    save("feeds", "--invent", "feeds", "--sheets", "2"),
    save("books", "--title", "Books I finished", log=BOOKS),
    save("tall", "--spoon", "10", log=TALL),
    save("random-1", "--spoon", "5", log=random_log(1)),
    save("random-5", "--spoon", "20", log=random_log(5)),
]
views = [(sheet, 1) for sheets in runs for sheet in sheets]

# At some zooms, such as 2.5, an <img> is rounded to another size, so no picture could match.
views += [(sheets[1], zoom) for sheets, zoom in zip(runs, [3, 2, 1.75, 2, 1.25, 1.5])]

with concurrent.futures.ThreadPoolExecutor(3) as pool:
    verdicts = list(pool.map(lambda view: looks_the_same(*view), views))

wrong = [f"{sheet} at {zoom}x" for (sheet, zoom), same in zip(views, verdicts) if not same]
assert not wrong, f"{len(wrong)} of {len(views)} views differ: {wrong}"
