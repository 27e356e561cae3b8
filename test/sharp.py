#!/usr/bin/env python3
"""Checks that two sheets are as sharp by themselves as inside a page. slow/sharp.py tries more."""
from sharpness import TALL, check, save

ordinary = save("invented", "--sheets", "1")[0]
taller = save("tall", "--spoon", "10", log=TALL)[1]
check([(ordinary, 1), (taller, 2)])
