"""Compares a sheet that's opened by itself in Chromium with the same sheet inside a page."""
import concurrent.futures
import math
import os
import pathlib
import subprocess
import xml.etree.ElementTree as xml

import chromium

PIXELS_PER_MM = 96 / 25.4
TALL = "2026-01-01,novel,100,Thin\n2026-02-02,novel,4000,Thick\n2026-02-03,comic,4000,Thicker\n"


def save(folder, *options, log=None):
    command = [os.environ["PROGRAM"], "--out", folder, *options] + (["-"] if log else [])
    subprocess.run(command, input=log, text=True, check=True)
    return sorted(pathlib.Path(folder).glob("*.svg"))


def looks_the_same(sheet, zoom):
    size = xml.parse(sheet).getroot().attrib
    width, height = (math.ceil(int(size[side][:-2]) * PIXELS_PER_MM) for side in ("width", "height"))
    if zoom != 1:
        # Enlarged letters are fitted to the pixels differently in an <img>, though just as sharply.
        unlettered = sheet.read_text().replace("<text ", "<text fill-opacity='0' ")
        sheet = sheet.with_suffix(".unlettered.svg")
        sheet.write_text(unlettered)

    page = sheet.with_suffix(f".{zoom}.html")
    page.write_text(f"<body style='margin:0'><img src='{sheet.name}'>")
    alone, inside = (chromium.screenshot(file, width, height + 200, zoom) for file in (sheet, page))
    if zoom == 1 and size["height"] == "297mm":
        return alone == inside

    # At other sizes the two round a few edges differently. A slight blur changes far more.
    return chromium.share_that_differs(alone, inside, by=16) < 1 / 10_000


def check(views):
    """Each view is a sheet and a zoom."""
    with concurrent.futures.ThreadPoolExecutor(3) as pool:
        verdicts = list(pool.map(lambda view: looks_the_same(*view), views))

    wrong = [f"{sheet} at {zoom}x" for (sheet, zoom), same in zip(views, verdicts) if not same]
    assert not wrong, f"{len(wrong)} of {len(views)} views differ: {wrong}"
