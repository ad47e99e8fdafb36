#!/usr/bin/env python3
"""Compares the built program, with its real vector instructions, against a slow model of the spec."""
import json
import os
import random
import re
import subprocess
from decimal import Decimal

from wcag import blend, contrast, read_png, write_png

WIDTH, HEIGHT, MARKER = 24, 6, (255, 0, 200)


def noise(rng, channels):
    centers, spread = [rng.randrange(256) for _ in range(channels)], rng.choice([0, 10, 60])
    def pixel():
        return tuple(min(255, max(0, c + rng.randint(-spread, spread))) for c in centers)
    return [[pixel() for _ in range(WIDTH)] for _ in range(HEIGHT)]


def save(path, rows):
    write_png(path, len(rows[0]), len(rows[0][0]), [sum(row, ()) for row in rows])


def make_audit(rng, folder):
    """Returns each background with its layers blended in, and each word's places, color and ratio."""
    os.mkdir(folder)
    layers = [noise(rng, 4) for _ in range(rng.randrange(3))]
    for i, layer in enumerate(layers):
        save(f"{folder}/layer{i}.png", layer)

    scenes = [noise(rng, 3) for _ in range(rng.randint(1, 3))]
    for i, scene in enumerate(scenes):
        save(f"{folder}/{i}.png", scene)
        for layer in layers:
            scene[:] = [list(map(blend, row, over)) for row, over in zip(scene, layer)]

    words, entries, tone = [], [], rng.choice([0, 100, 205])
    for i in range(rng.randint(1, 3)):
        left, top = rng.randrange(5), rng.randrange(3)
        mask = [[(rng.choice([0, 1, 255]),) for _ in range(20)] for _ in range(4)]
        save(f"{folder}/word{i}.png", mask)
        places = [(left + x, top + y) for y in range(4) for x in range(20) if mask[y][x][0]]
        ink = tuple(tone + rng.randint(0, 50) for _ in range(3)) + (rng.choice([255, 255, 200]),)
        ratio = rng.choice([1.2, 3, 4.5, 7])
        words.append((places, ink, Decimal(str(ratio))))
        entries.append(dict(text=f"w{i}", mask=f"word{i}.png", x=left, y=top, color="#" + bytes(ink).hex(), ratio=ratio))

    with open(f"{folder}/audit.json", "w") as file:
        backgrounds = [f"{i}.png" for i in range(len(scenes))]
        json.dump(dict(ratio=21, backgrounds=backgrounds, layers=[f"layer{i}.png" for i in range(len(layers))], words=entries), file)
    return scenes, words


def ratios(scene, word, overlay=(0, 0, 0, 0)):
    places, ink, _ = word
    for x, y in places:
        ground = blend(scene[y][x], overlay)
        yield contrast(ground, blend(ground, ink))


def faintest(scenes, words, level):
    for opacity in range(256):
        overlay = (level, level, level, opacity)
        if all(r >= word[2] for scene in scenes for word in words for r in ratios(scene, word, overlay)):
            return overlay


def check(seed):
    scenes, words = make_audit(random.Random(seed), f"in{seed}")
    run = subprocess.run([os.environ["PROGRAM"], f"in{seed}", "--out", f"out{seed}"], capture_output=True, text=True)

    expected = []
    for i, scene in enumerate(scenes):
        marks = set()
        for j, word in enumerate(words):
            found = [int(ratio * 100) for ratio in ratios(scene, word)]
            failing = [place for place, ratio in zip(word[0], ratios(scene, word)) if ratio < word[2]]
            marks.update(failing)
            if failing:
                expected.append(
                    f'  "w{j}" is under {word[2]:.2f}:1 at {len(failing)} of {len(found)} pixels, '
                    f"down to {min(found) / 100:.2f}:1 at {word[0][found.index(min(found))]}")

        assert os.path.exists(f"out{seed}/{i + 1}-{i}-marked.png") == bool(marks), seed
        if marks:
            picture = read_png(f"out{seed}/{i + 1}-{i}-marked.png")
            assert all(picture[y][x] == MARKER for x, y in marks), seed

    assert [line for line in run.stdout.splitlines() if line.startswith("  ")] == expected, (seed, run)
    assert run.returncode == (1 if expected else 0), (seed, run)
    if not expected:
        return "passes"

    fixes = [fix for fix in (faintest(scenes, words, 0), faintest(scenes, words, 255)) if fix]
    names = [bytes(fix).hex() for fix in fixes]
    assert re.findall(r"overlay: +#(\w+)", run.stdout) == names, (seed, run)
    best = min(fixes, key=lambda fix: fix[3], default=None)
    assert re.findall(r"put #(\w+)", run.stdout) == ([bytes(best).hex()] if best else []), (seed, run)
    return best[0] if best else "no fix"


assert {check(seed) for seed in range(120)} == {"passes", "no fix", 0, 255}
