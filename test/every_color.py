#!/usr/bin/env python3
"""Puts words over all 16,777,216 colors, and checks the exact number that fail."""
import json
import os
import subprocess
from bisect import bisect_left, bisect_right
from decimal import Decimal

from wcag import FLARE, LINEAR, WEIGHTS, luminance, write_png

SIDE = 4096
REDS, GREENS, BLUES = ([weight * light for light in LINEAR] for weight in WEIGHTS)
WORDS = [("ffffff", "4.5"), ("000000", "7"), ("ffffff", "21"), ("767676", "3"), ("e94e1b", "1.5")]


def failing_colors(ink, ratio):
    light = luminance(bytes.fromhex(ink)) + FLARE
    low, high = light / ratio - FLARE, light * ratio - FLARE
    return sum(bisect_left(BLUES, high - r - g) - bisect_right(BLUES, low - r - g) for r in REDS for g in GREENS)


def row(y):
    pixels = bytearray(3 * SIDE)
    pixels[0::3] = bytes([y // 16]) * SIDE
    pixels[1::3] = b"".join(bytes([y % 16 * 16 + i]) * 256 for i in range(16))
    pixels[2::3] = bytes(range(256)) * 16
    return pixels


write_png("colors.png", SIDE, 3, [row(y) for y in range(SIDE)])
write_png("all.png", SIDE, 1, [b"\xff" * SIDE] * SIDE)
with open("audit.json", "w") as file:
    words = [dict(text=ink, mask="all.png", color="#" + ink, ratio=float(ratio)) for ink, ratio in WORDS]
    json.dump(dict(ratio=1, letters="light", backgrounds=["colors.png"], words=words), file)

run = subprocess.run([os.environ["PROGRAM"], "."], capture_output=True, text=True)
assert run.returncode == 1, run
for ink, ratio in WORDS:
    line = f'"{ink}" is under {Decimal(ratio):.2f}:1 at {failing_colors(ink, Decimal(ratio)):,} of 16,777,216 pixels'
    assert line in run.stdout, (line, run.stdout)
