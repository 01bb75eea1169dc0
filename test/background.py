#!/usr/bin/env python3
"""Checks that the page's cream reaches every corner of the window.

A page test can only read a canvas's pixels, so this takes pictures and reads those.
"""
import struct
import subprocess
import sys
import zlib
from pathlib import Path

CREAM = (0xF8, 0xEF, 0xD8)

# The weeks played, the window's width and height, and whether the device prefers dark.
SCENES = [(0, 1280, 1200, False)] + [
    (weeks, width, height, is_dark)
    for weeks in (12, 20)
    for width, height, is_dark in [(320, 2400, True), (800, 1800, False), (1600, 1400, True)]
]


def paeth(left, up, corner):
    return min((left, up, corner), key=lambda byte: abs(left + up - corner - byte))


def corners(png):
    """The colors at the four corners of a PNG that's RGB or RGBA, with 8 bits to a channel."""
    width, height, _, kind = struct.unpack(">IIBB", png[16:26])
    step = {2: 3, 6: 4}[kind]
    packed, at = b"", 8
    while at < len(png):
        size, name = struct.unpack(">I4s", png[at : at + 8])
        if name == b"IDAT":
            packed += png[at + 8 : at + 8 + size]
        at += size + 12

    data, stride = zlib.decompress(packed), width * step + 1
    rows = [bytes(step + width * step)]  # Zeros stand above the picture, and to its left.
    for y in range(height):
        method, above = data[y * stride], rows[-1]
        row = bytearray(step) + data[y * stride + 1 : (y + 1) * stride]
        for i in range(step, len(row)):
            left, up = row[i - step], above[i]
            if method == 4:
                guess = paeth(left, up, above[i - step])
            else:
                guess = (0, left, up, (left + up) // 2)[method]
            row[i] = (row[i] + guess) % 256
        rows.append(row)

    return [tuple(rows[y][x * step : x * step + 3]) for y in (1, height) for x in (1, width)]


def photograph(weeks, width, height, is_dark):
    steps = (
        f"tab = resume(7, plans_from([:sunspur])[..{weeks}]); tab.resize({width}, {height}); "
        f'tab.set_dark_mode({str(is_dark).lower()}); tab.screenshot("background")'
    )
    picture = Path("tmp/screenshots/background.png")
    picture.unlink(missing_ok=True)
    subprocess.run(
        ["stet", "eval", "site/src/app.tests"],
        input=steps, text=True, stdout=subprocess.DEVNULL, check=True,
    )
    return picture.read_bytes()


failures = []
for scene in SCENES:
    found = corners(photograph(*scene))
    if found != [CREAM] * 4:
        failures.append(f"In {scene}, the corners are {found}.")

sys.exit("\n".join(failures) or None)
