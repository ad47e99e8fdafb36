#!/usr/bin/env python3
"""Runs audits with screens at full size, and at the most extreme scales."""
import json
import os
import subprocess

from wcag import write_png


def audit(backgrounds, screens, **fields):
    with open("audit.json", "w") as file:
        json.dump(dict(ratio=4.5, letters="light", backgrounds=backgrounds, screens=screens, **fields), file)
    run = subprocess.run([os.environ["PROGRAM"], "."], capture_output=True, text=True, timeout=30)
    assert run.returncode == 1, run
    return run.stdout.splitlines()


def screen(name, width, height, mask, x=0, y=0):
    return dict(name=name, size=[width, height], words=[dict(text="Hi", mask=mask, x=x, y=y, color="white")])


write_png("block.png", 390, 1, [b"\xff" * 390] * 400)
write_png("dot.png", 1, 1, [b"\xff"])

# Of 200 photographs, only one near the end is light.
write_png("dim.png", 2560, 3, [bytes(range(120)) * 64] * 1440)
write_png("white.png", 2560, 3, [b"\xff" * 7680] * 1440)
sizes = [("phone", 390, 640), ("tablet", 1024, 768), ("desktop", 1920, 1080)]
lines = audit(["dim.png"] * 190 + ["white.png"] + ["dim.png"] * 9, [screen(*size, "block.png") for size in sizes])
assert sum("every word passes" in line for line in lines if line.startswith("dim.png on ")) == 3 * 199
for name, *_ in sizes:
    assert f'{name} alone needs #00000089 (53.8%), set by "Hi" on white.png.' in lines, lines[-8:]

backgrounds = ["dim.png"] * 199 + ["white.png"]
lines = audit(backgrounds, [screen(*size, "block.png") for size in sizes], step=1)
assert sum(line.endswith("In steps of 1%: rgb(0 0 0 / 54%).") for line in lines) == 4, lines[-8:]

# The far end of a long, thin picture fills the largest screen. Scaled, it's over 10^12 pixels long.
LENGTH = 20_000_000
write_png("long.png", LENGTH, 1, [bytes(LENGTH - 1) + b"\xff"])
lines = audit([dict(picture="long.png", position=[100, 0])], [screen("wall", 65535, 65535, "dot.png", 65534, 65534)])
assert lines[1].endswith("down to 1.00:1 at (65534, 65534)"), lines

# One pixel is the average of 41 million, whose total needs more than 32 bits. It's exactly 118.5 in
# the first picture, and one level less in one pixel of the second decides the verdict.
row = bytes([118, 119]) * 3200
write_png("half.png", 6400, 1, [row] * 6400)
write_png("less.png", 6400, 1, [row] * 6399 + [row[:-1] + bytes([118])])
lines = audit(["half.png", "less.png"], [screen("dot", 1, 1, "dot.png")])
assert lines[1].endswith("down to 4.47:1 at (0, 0)"), lines
assert lines[2] == "less.png on dot: every word passes (lowest 4.54:1)", lines
