#!/usr/bin/env python3
"""Checks that Chromium shows a sheet the same when it's opened by itself as inside a page.

Run it in an empty folder, with the built program's path in $PROGRAM.
"""
import pathlib
import random
import sys

sys.path.insert(0, str(pathlib.Path(__file__).resolve().parent.parent / "test"))
from sharpness import TALL, check, save


def random_log(seed):
    """Two months of anything from a lone event to a crowd, so that pieces lie near and far apart."""
    rng = random.Random(seed)
    return "".join(
        f"2026-0{month}-{rng.randint(1, 28):02},kind {rng.randrange(5)},{rng.randrange(300)}\n"
        for month in (1, 2)
        for _ in range(rng.choice([1, 3, 20, 70]))
    )


BOOKS = "2026-01-03,novel,320,Emma\n2026-01-28 21:30,comic,296,Maus\n2026-02-10,poetry,90,Ariel\n"
BOOKS += "2026-03-01,novel,210,Persuasion\n"

# Seven sheets take in every place in the scenery.
runs = [
    save("invented", "--sheets", "7"),
    save("feeds", "--invent", "feeds", "--sheets", "2"),
    save("books", "--title", "Books I finished", log=BOOKS),
    save("tall", "--spoon", "10", log=TALL),
    save("random-1", "--spoon", "5", log=random_log(1)),
    save("random-5", "--spoon", "20", log=random_log(5)),
]
views = [(sheet, 1) for sheets in runs for sheet in sheets]

# At some zooms, such as 2.5, an <img> is rounded to another size, so no picture could match.
views += [(sheets[1], zoom) for sheets, zoom in zip(runs, [3, 2, 1.75, 2, 1.25, 1.5])]

check(views)
