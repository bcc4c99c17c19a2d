#!/usr/bin/env python3
"""Checks in a screenshot that the gouge banner has letters that stand out from a red ground.

A page test can take a screenshot, but can only read a canvas's pixels. So this is a script.
"""
import collections
import re
import struct
import subprocess
import sys
import zlib

WINDOWS = [(1280, 800), (320, 568), (568, 320)]
WARNING = "Gouge! The rib would cut inside the outline."

STEPS = """
tab = open_tab("/"); tab.set_frame_rate(5); tab.resize({width}, {height}, pixel_ratio: 2.0)
tab.press("s"); tab.press("left"); wait(400ms); tab.screenshot("{name}")
box = tab.bounding_box(css("#advice", text: "{warning}")); icon = tab.bounding_box(css("#advice svg"))
"words at {{icon.x + icon.width}} {{box.y}} {{box.x + box.width}} {{box.y + box.height}}"
"""


def read_png(path, row_count):
    """Returns the top rows of an 8-bit RGB or RGBA picture, as lists of (red, green, blue)."""
    with open(path, "rb") as file:
        data = file.read()
    width, _, depth, kind, _, _, interlaced = struct.unpack(">IIBBBBB", data[16:29])
    assert depth == 8 and kind in (2, 6) and not interlaced
    packed, at = b"", 8
    while at < len(data):
        size, name = struct.unpack(">I4s", data[at : at + 8])
        if name == b"IDAT":
            packed += data[at + 8 : at + 8 + size]
        at += size + 12

    step = 3 if kind == 2 else 4
    filtered, stride = zlib.decompress(packed), width * step + 1
    rows, above = [], bytearray(step + stride - 1)
    for y in range(row_count):
        method = filtered[y * stride]
        row = bytearray(step) + filtered[y * stride + 1 : (y + 1) * stride]
        for i in range(step, len(row)):
            left, up, corner = row[i - step], above[i], above[i - step]
            nearest = min(left, up, corner, key=lambda it: abs(left + up - corner - it))
            row[i] = (row[i] + (0, left, up, (left + up) // 2, nearest)[method]) % 256
        rows.append([tuple(row[i : i + 3]) for i in range(step, len(row), step)])
        above = row
    return rows


def contrast(one, other):
    """WCAG's ratio, which has to be 4.5 for text."""

    def luminance(color):
        shares = [part / 255 for part in color]
        r, g, b = [s / 12.92 if s <= 0.04045 else ((s + 0.055) / 1.055) ** 2.4 for s in shares]
        return 0.2126 * r + 0.7152 * g + 0.0722 * b + 0.05

    darker, lighter = sorted([luminance(one), luminance(other)])
    return lighter / darker


def check(width, height):
    name = f"banner-{width}x{height}"
    steps = STEPS.format(width=width, height=height, name=name, warning=WARNING)
    command = ["stet", "eval", "site/src/app.stet", "; ".join(steps.strip().splitlines())]
    run = subprocess.run(command, capture_output=True, text=True)
    found = re.search(r'=> "words at ([\d. ]+)"', run.stdout)
    if not found:
        sys.exit(f"{name}: no banner was found.\n{run.stdout}{run.stderr}")

    left, top, right, bottom = [round(2 * float(it)) for it in found[1].split()]
    rows = read_png(f"tmp/screenshots/{name}.png", bottom)[top:]
    colors = collections.Counter(color for row in rows for color in row[left:right])
    total = sum(colors.values())
    ground, ground_count = colors.most_common(1)[0]
    if ground_count < total / 2 or ground[0] < max(150, 3 * ground[1], 3 * ground[2]):
        sys.exit(f"{name}: the banner has no red ground. Its commonest color is {ground}.")

    letters = sum(count for color, count in colors.items() if contrast(color, ground) >= 4.5)
    if letters < 0.03 * total:
        sys.exit(f"{name}: only {letters / total:.1%} of the banner stands out from its ground.")
    print(f"{name}: the ground is {ground}, and {letters / total:.1%} of the banner stands out.")


for window in WINDOWS:
    check(*window)
