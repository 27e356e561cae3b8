#!/usr/bin/env python3
"""Draws 24,000 events with the built program, and reads the sheets back with an XML parser."""
import datetime
import glob
import os
import random
import subprocess
import xml.etree.ElementTree as xml

EVENTS = 24_000
SPOON = 1700
PER_UNIT = 100
WIDTH = 1400 * PER_UNIT
rng = random.Random(1)
start = datetime.datetime(2024, 1, 1)
minutes = sorted(rng.randrange(731 * 24 * 60) for _ in range(EVENTS))
sizes = [rng.randrange(400) for _ in minutes]
with open("log.csv", "w", encoding="utf-8") as log:
    for number, minute in enumerate(minutes):
        when = start + datetime.timedelta(minutes=minute)
        log.write(f"{when:%Y-%m-%d %H:%M},kind {number % 14},{sizes[number]},<é&\x01 {number}>\n")

subprocess.run([os.environ["PROGRAM"], "log.csv", "--spoon", str(SPOON)], check=True)


def corners(path):
    numbers = [int(word) for word in path.strip("Mz").replace("l", " ").split()]
    x = y = 0
    for across, up in zip(numbers[::2], numbers[1::2]):
        x, y = x + across, y + up
        yield x, y


sheets = sorted(glob.glob("posters/*.svg"))
assert len(sheets) == 24, sheets
tongues, flags, leaving = set(), [], {}
for name in sheets:
    here = {}
    for element in xml.parse(name).iter():
        role, _, number = element.get("id", "").partition("-")
        if role == "tongue":
            here[int(number)] = list(corners(element.get("d")))
        elif role == "pick":
            flags.append(int(number))

    for number, points in here.items():
        pairs = zip(points, points[1:] + points[:1])
        area = sum(x1 * y0 - x0 * y1 for (x0, y0), (x1, y1) in pairs) / 2 / PER_UNIT
        assert abs(area - sizes[number] / SPOON * 160_000) <= 0.5001, (name, number)

    for number, points in leaving.items():
        assert here[number] == [(x - WIDTH, y) for x, y in points], (name, number)

    leaving = {number: points for number, points in here.items() if max(points)[0] > WIDTH}
    assert leaving, name
    tongues.update(here)

assert flags == sorted(tongues) == list(range(EVENTS))
