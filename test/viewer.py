#!/usr/bin/env python3
"""Hangs two sheets side by side in Chromium, and measures the pixels that a person would see."""
import os
import pathlib
import subprocess

import chromium

WIDTH, HEIGHT, FLOOR = 1400, 990, 860
RED = (0xE8, 0x49, 0x3C), (0xFF, 0xC4, 0xB5)
AMBER = (0xF7, 0xA9, 0x1C), (0xFF, 0xE8, 0xAE)
CREAM = (0xFF, 0xFA, 0xEA), (0xFF, 0xFA, 0xEA)
SQUARE = (0xB5, 0xA6, 0xC2), (0xB5, 0xA6, 0xC2)

# The tongues are far enough apart that none is in another's shadow. The third crosses the join.
pathlib.Path("log.csv").write_text(
    "2026-01-01,red,0\n2026-01-14,amber,80\n2026-01-29,red,200\n2026-02-14,amber,300\n"
)
subprocess.run([os.environ["PROGRAM"], "log.csv", "--spoon", "10"], check=True)
pathlib.Path("wall.html").write_text(
    "<body style='margin:0;display:flex'>"
    + "".join(f"<img src='posters/sheet-00{n}.svg' width={WIDTH} height={HEIGHT}>" for n in (1, 2))
)
pixels = chromium.pixels_of(chromium.screenshot("wall.html", 2 * WIDTH, HEIGHT + 200))
assert len(pixels[0]) == 2 * WIDTH


def is_paper(x, y, paper):
    """Whether a pixel is a blend of a paper's two shades, give or take the grain."""
    main, pale = paper
    pixel = pixels[y][x]
    paleness = min(max((pixel[2] - main[2]) / max(pale[2] - main[2], 1), 0), 1)
    return all(abs(p - m - (q - m) * paleness) <= 20 for p, m, q in zip(pixel, main, pale))


def patch_at(x, y, paper):
    patch, waiting = set(), [(x, y)]
    while waiting:
        x, y = waiting.pop()
        if (x, y) not in patch and 0 <= x < 2 * WIDTH and is_paper(x, y, paper):
            patch.add((x, y))
            waiting += [(x + 1, y), (x - 1, y), (x, y + 1), (x, y - 1)]
    return patch


spoonful = len(patch_at(1260, 948, SQUARE))
assert abs(spoonful - 40 * 40) <= 16, spoonful

# A toothpick and the blended pixels round the edge take a little off each tongue.
for x, paper, spoonfuls in [(800, AMBER, 8), (1390, RED, 20), (2200, AMBER, 30)]:
    seen = len(patch_at(x, FLOOR - 25, paper)) / spoonful
    assert 0.96 * spoonfuls <= seen <= spoonfuls, (x, seen)

# The pixels on the two sides of the join are a unit apart, and the scallops slope.
left, right = ([y for y in range(600, FLOOR) if is_paper(x, y, RED)] for x in (WIDTH - 1, WIDTH))
assert len(left) > 40 and abs(left[0] - right[0]) <= 2 and abs(left[-1] - right[-1]) <= 2

# Only the paws of each sheet's cat stand in front of the dribble.
hidden = [x for x in range(400, 2 * WIDTH) if not is_paper(x, FLOOR - 1, CREAM)]
assert len(hidden) <= 40 and not {WIDTH - 1, WIDTH, 2 * WIDTH - 1} & set(hidden), hidden
