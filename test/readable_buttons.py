#!/usr/bin/env python3
"""Checks the contrast of buttons' labels in Chromium's pictures, since a page test can't see colors."""
import re
import struct
import subprocess
import sys
import zlib
from collections import Counter
from pathlib import Path

LEAST_CONTRAST = 4.5  # This is WCAG's minimum for text.

FAIL_TO_SAVE = 'tab.set_storage_full(true); tab.press("h")'

# Each scene has a name, the steps that lead to it, and a selector for its buttons.
SCENES = [
    ("light", FAIL_TO_SAVE, "button:enabled"),
    ("dark", f"tab.set_dark_mode(true); {FAIL_TO_SAVE}", "button:enabled"),
    ("question", f'{FAIL_TO_SAVE}; tab.press("b"); tab.hover("Dismiss")', "dialog button"),
    (
        "bolted",
        'tab.press("b"); tab.click("Bolt it"); tab.click("Copy result")',
        ".rooftop button, .toast button",
    ),
]


def read_png(path):
    """Returns a function that gives the color at a pixel."""
    data, at, packed = path.read_bytes(), 8, b""
    while at < len(data):
        size, kind = struct.unpack_from(">I4s", data, at)
        if kind == b"IDAT":
            packed += data[at + 8 : at + 8 + size]
        at += size + 12

    width, height, depth, color_type = struct.unpack_from(">IIBB", data, 16)
    step = {(8, 2): 3, (8, 6): 4}[depth, color_type]
    raw, stride = zlib.decompress(packed), width * step + 1

    # A blank row above and a blank pixel to the left give every pixel its neighbors.
    rows = [bytes(step * (width + 1))]
    for start in range(0, height * stride, stride):
        above, row = rows[-1], bytearray(step) + raw[start + 1 : start + stride]
        for i in range(step, len(row)):
            row[i] = (row[i] + predict(raw[start], row[i - step], above[i], above[i - step])) % 256
        rows.append(row)

    return lambda x, y: tuple(rows[y + 1][(x + 1) * step :][:3])


def predict(png_filter, left, up, corner):
    if png_filter == 4:
        return min(left, up, corner, key=lambda near: abs(left + up - corner - near))
    return (0, left, up, (left + up) // 2)[png_filter]


def luminance(color):
    linear = [c / 255 / 12.92 if c <= 10 else ((c / 255 + 0.055) / 1.055) ** 2.4 for c in color]
    return 0.2126 * linear[0] + 0.7152 * linear[1] + 0.0722 * linear[2]


def contrast(one, other):
    dark, light = sorted([luminance(one), luminance(other)])
    return (light + 0.05) / (dark + 0.05)


def label_contrast(color_at, x, y, width, height):
    """The middle of a button has only its background, which is the commonest color, and its label."""
    colors = Counter(
        color_at(column, row)
        for column in range(round(x + width / 4), round(x + width * 3 / 4))
        for row in range(round(y + height / 4), round(y + height * 3 / 4))
    )
    background = colors.most_common(1)[0][0]
    return max(contrast(background, color) for color in colors)


def faults_in(name, steps, selector):
    picture = f"buttons-{name}"
    script = (
        f'tab = open_tab("/?weather=breezy&roof=1"); tab.set_reduced_motion(true); {steps}; '
        f'tab.screenshot("{picture}"); tab.bounding_boxes(css("{selector}"))'
    )
    command = ["stet", "eval", "-v", "site/src/app.stet"]
    printed = subprocess.run(command, input=script, stdout=subprocess.PIPE, text=True, check=True).stdout
    boxes = re.findall(r"x: (\S+), y: (\S+), width: (\S+), height: (\S+) }", printed)
    assert boxes, printed
    color_at = read_png(Path(f"tmp/screenshots/{picture}.png"))
    for box in boxes:
        found = label_contrast(color_at, *map(float, box))
        if found < LEAST_CONTRAST:
            yield f"{picture}.png: the button at {box[0]}, {box[1]} has a contrast of {found:.1f}"


faults = [fault for scene in SCENES for fault in faults_in(*scene)]
sys.exit("\n".join(faults) or None)
