#!/usr/bin/env python3
"""Checks that Chromium shows a sheet the same when it's opened by itself as inside a page."""
import os
import pathlib
import subprocess

import chromium

subprocess.run([os.environ["PROGRAM"]], check=True)
sheet = "posters/invented/sheet-002.svg"
pathlib.Path("page.html").write_text(f"<body style='margin:0'><img src='{sheet}'>")
assert chromium.screenshot(sheet, 1600, 1300) == chromium.screenshot("page.html", 1600, 1300), sheet
