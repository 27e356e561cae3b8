#!/usr/bin/env python3
"""Checks in Chromium that pointing at any flag reaches the title that has its full label."""
import os
import subprocess

import chromium

LABEL = "The Life and Opinions of Tristram Shandy"
FIND_TITLES = """
    return [...document.querySelectorAll("svg title")].map(title => {
        title.parentNode.scrollIntoView({ block: "center", inline: "center" })
        const flag = title.parentNode.getBoundingClientRect()
        const hit = document.elementFromPoint(flag.x + flag.width / 2, flag.y + flag.height / 2)
        return hit.parentNode.querySelector(":scope > title")?.textContent ?? ""
    })
"""

# These are on an ordinary first sheet, and on a second that has debris and taller paper.
rows = [(f"2026-0{1 + n // 6}-{1 + n % 6 * 4:02}", 8000 if n == 7 else 100) for n in range(12)]
log = "".join(f"{date},novel,{size},{LABEL} {n}\n" for n, (date, size) in enumerate(rows))
command = [os.environ["PROGRAM"], "-", "--spoon", "10", "--print"]
for sheet, numbers in [("1", range(6)), ("2", range(6, 12))]:
    svg = subprocess.check_output([*command, sheet], input=log, text=True)
    labels = [title.partition(" (")[0] for title in chromium.evaluate(svg, FIND_TITLES)]
    assert labels == [f"{LABEL} {n}" for n in numbers], labels
