"""Looks at files in Chromium. A script that imports this is skipped where there's no Chromium."""
import os
import pathlib
import shutil
import struct
import subprocess
import sys
import tempfile
import zlib

browser = shutil.which("chromium")
if not browser:
    pathlib.Path(os.environ["SKIP_FILE"]).write_text("Chromium isn't installed")
    sys.exit()


def screenshot(page, width, height, zoom=1):
    """The bytes of a PNG file."""
    with tempfile.TemporaryDirectory(dir=".") as folder:
        options = ["--headless", "--disable-gpu", "--hide-scrollbars", f"--user-data-dir={folder}"]
        options += [f"--screenshot={folder}/shot.png", f"--window-size={width},{height}"]
        options += [f"--force-device-scale-factor={zoom}"]
        if os.geteuid() == 0:
            options.append("--no-sandbox")  # Chromium won't start as root without it.
        subprocess.run([browser, *options, page], check=True, capture_output=True, timeout=120)
        return pathlib.Path(folder, "shot.png").read_bytes()


def pixels_of(png):
    """Rows of (red, green, blue)."""
    width, height, depth, kind = struct.unpack(">IIBB", png[16:26])
    assert depth == 8 and kind in (2, 6)
    packed, at = b"", 8
    while at < len(png):
        size, tag = struct.unpack(">I4s", png[at : at + 8])
        if tag == b"IDAT":
            packed += png[at + 8 : at + 8 + size]
        at += size + 12

    raw, step = zlib.decompress(packed), 3 if kind == 2 else 4
    stride = width * step + 1
    rows, above = [], bytes(stride - 1 + step)
    for y in range(height):
        method = raw[y * stride]
        row = bytearray(step) + raw[y * stride + 1 : (y + 1) * stride]
        for i in range(step, len(row)):
            a, b, c = row[i - step], above[i], above[i - step]
            if method < 4:
                guess = (0, a, b, (a + b) // 2)[method]
            else:
                guess = a if b == c else min((a, b, c), key=lambda near: abs(a + b - c - near))
            row[i] = (row[i] + guess) & 255
        rows.append(list(zip(row[step::step], row[step + 1 :: step], row[step + 2 :: step])))
        above = row
    return rows
