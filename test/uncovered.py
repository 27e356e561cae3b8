#!/usr/bin/env python3
"""Checks in Chromium's pixels that a crowded sheet's flags hide none of the debris or the cat."""
import base64
import os
import pathlib
import re
import subprocess

import chromium

ART = pathlib.Path(__file__).resolve().parent.parent / "src" / "art"
THINGS = "head_teacher chair rosette trophy cone umbrella duck cat".split()
COUNT_SHARED = """
    const [things, flags] = [...document.images].map(image => {
        const canvas = new OffscreenCanvas(image.width, image.height).getContext("2d")
        canvas.drawImage(image, 0, 0)
        return canvas.getImageData(0, 0, image.width, image.height).data
    })
    return things.filter((alpha, at) => at % 4 == 3 && alpha > 0 && flags[at] > 0).length
"""


def picture(svg, pieces):
    """Just these pieces of a sheet, at a pixel for each unit."""
    box = re.search(r'viewBox="(\S+ \S+ (\S+) (\S+))"', svg)
    size = f'viewBox="{box[1]}" width="{box[2]}" height="{box[3]}"'
    text = f'<svg xmlns="http://www.w3.org/2000/svg" {size}>{"".join(pieces)}</svg>'
    return f"<img src='data:image/svg+xml;base64,{base64.b64encode(text.encode()).decode()}'>"


def hidden_pixels(svg):
    drawings = "|".join(re.escape((ART / f"{name}.svg").read_text().strip()) for name in THINGS)
    things = re.findall(rf"<g transform='[^']*'>(?:{drawings})\s*</g>", svg)
    flags = re.findall(r"<g><title>.*?</g>", svg, re.DOTALL)
    assert len(things) >= 2 and len(flags) == 400
    return chromium.evaluate(picture(svg, things) + picture(svg, flags), COUNT_SHARED)


# These heaps run from a needle to a hill, so the debris is tilted every way. April has all of it.
HEAPS = [(1, 1, "i"), (1, 2, "Cup goal"), (4, 4, "火山" * 6), (12, 9, "Flat white")]
for days, size, label in HEAPS:
    log = "2026-01-01,a,1\n" + "".join(
        f"2026-04-{10 + n * days // 400},a,{size},{label}\n" for n in range(400)
    )
    command = [os.environ["PROGRAM"], "-", "--spoon", "20", "--print", "4"]
    assert hidden_pixels(subprocess.check_output(command, input=log, text=True)) == 0, (days, size)
