"""Looks at files in Chromium. A script that imports this is skipped where there's no Chromium."""
import base64
import json
import os
import pathlib
import shutil
import struct
import subprocess
import sys
import tempfile
import zlib

browser = shutil.which("chromium")
if not browser:
    pathlib.Path(os.environ["SKIP_FILE"]).write_text("Chromium isn't installed")
    sys.exit()


def visit(page, folder, *options):
    command = [browser, "--headless", "--disable-gpu", f"--user-data-dir={folder}", *options]
    if os.geteuid() == 0:
        command.append("--no-sandbox")  # Chromium won't start as root without it.
    return subprocess.run([*command, page], check=True, capture_output=True, timeout=120).stdout


def screenshot(page, width, height, zoom=1):
    """The bytes of a PNG file."""
    with tempfile.TemporaryDirectory(dir=".") as folder:
        window = [f"--window-size={width},{height}", f"--force-device-scale-factor={zoom}"]
        visit(page, folder, "--hide-scrollbars", f"--screenshot={folder}/shot.png", *window)
        return pathlib.Path(folder, "shot.png").read_bytes()


def evaluate(body, script):
    """What a JavaScript function's body returns, once a page with this body has loaded."""
    answer = f"JSON.stringify((() => {{{script}}})())"
    with tempfile.TemporaryDirectory(dir=".") as folder:
        page = pathlib.Path(folder, "page.html")
        page.write_text(
            f"<body>{body}<script>onload = () => document.body.textContent = {answer}</script>"
        )
        shown = visit(page, folder, "--dump-dom").decode()
        return json.loads(shown.partition("<body>")[2].partition("</body>")[0])


def share_that_differs(first, second, by):
    """Of two PNG files' pixels, the share in which a channel differs by more than `by`."""
    pictures = "".join(
        f"<img src='data:image/png;base64,{base64.b64encode(png).decode()}'>"
        for png in (first, second)
    )
    script = """
        const [a, b] = [...document.images].map(image => {
            const canvas = new OffscreenCanvas(image.width, image.height).getContext("2d")
            canvas.drawImage(image, 0, 0)
            return canvas.getImageData(0, 0, image.width, image.height).data
        })
        const differs = at => Math.abs(a[at] - b[at]) > %d
        let count = 0
        for (let at = 0; at < a.length; at += 4) {
            if (differs(at) || differs(at + 1) || differs(at + 2)) count++
        }
        return count / (a.length / 4)
    """
    return evaluate(pictures, script % by)


def pixels_of(png):
    """Rows of (red, green, blue)."""
    width, height, depth, kind = struct.unpack(">IIBB", png[16:26])
    assert depth == 8 and kind in (2, 6)
    packed, at = b"", 8
    while at < len(png):
        size, tag = struct.unpack(">I4s", png[at : at + 8])
        if tag == b"IDAT":
            packed += png[at + 8 : at + 8 + size]
        at += size + 12

    raw, step = zlib.decompress(packed), 3 if kind == 2 else 4
    stride = width * step + 1
    rows, above = [], bytes(stride - 1 + step)
    for y in range(height):
        method = raw[y * stride]
        row = bytearray(step) + raw[y * stride + 1 : (y + 1) * stride]
        for i in range(step, len(row)):
            a, b, c = row[i - step], above[i], above[i - step]
            if method < 4:
                guess = (0, a, b, (a + b) // 2)[method]
            else:
                guess = a if b == c else min((a, b, c), key=lambda near: abs(a + b - c - near))
            row[i] = (row[i] + guess) & 255
        rows.append(list(zip(row[step::step], row[step + 1 :: step], row[step + 2 :: step])))
        above = row
    return rows
