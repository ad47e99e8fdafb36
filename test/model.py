#!/usr/bin/env python3
"""Compares the built program, with its real vector instructions, against a slow model of the spec."""
import base64
import json
import math
import os
import random
import subprocess
from decimal import Decimal

from wcag import blend, contrast, read_png, write_png

MARKER = (255, 0, 200)


def noise(rng, channels, width, height):
    centers, spread = [rng.randrange(256) for _ in range(channels)], rng.choice([0, 10, 60])
    def pixel():
        return tuple(min(255, max(0, c + rng.randint(-spread, spread))) for c in centers)
    return [[pixel() for _ in range(width)] for _ in range(height)]


def save(path, rows):
    write_png(path, len(rows[0]), len(rows[0][0]), [sum(row, ()) for row in rows])


def save_mask(style, folder, name, mask, usual):
    """Writes how much of each pixel is inked, either way round, and returns the word's fields for it."""
    letters = style.choice(["light", "dark"])
    save(f"{folder}/{name}", [[(ink if letters == "light" else 255 - ink,) for ink, in row] for row in mask])
    fields = dict(mask=name) if letters == usual else dict(mask=name, letters=letters)
    if style.randrange(2):
        with open(f"{folder}/{name}", "rb") as file:
            fields["mask"] = "data:image/png;base64," + base64.b64encode(file.read()).decode()
        os.remove(f"{folder}/{name}")
    return fields


def make_audit(rng, style, folder, width, height):
    """Returns each background with its layers blended in, and each word's places, color and ratio."""
    os.mkdir(folder)
    layers = [noise(rng, 4, width, height) for _ in range(rng.randrange(3))]
    for i, layer in enumerate(layers):
        save(f"{folder}/layer{i}.png", layer)

    scenes = [noise(rng, 3, width, height) for _ in range(rng.randint(1, 3))]
    for i, scene in enumerate(scenes):
        save(f"{folder}/{i}.png", scene)
        for layer in layers:
            scene[:] = [list(map(blend, row, over)) for row, over in zip(scene, layer)]

    words, entries, tone = [], [], rng.choice([0, 100, 205])
    usual = style.choice(["light", "dark", None])
    for i in range(rng.randint(1, 3)):
        left, top = rng.randrange(width - 19), rng.randrange(height - 3)
        mask = [[(rng.choice([0, 1, 255]),) for _ in range(20)] for _ in range(4)]
        fields = save_mask(style, folder, f"word{i}.png", mask, usual)
        places = [(left + x, top + y) for y in range(4) for x in range(20) if mask[y][x][0]]
        ink = tuple(tone + rng.randint(0, 50) for _ in range(3)) + (rng.choice([255, 255, 200]),)
        ratio = rng.choice([1.2, 3, 4.5, 7])
        words.append((places, ink, Decimal(str(ratio))))
        entries.append(dict(text=f"w{i}", **fields, x=left, y=top, color="#" + bytes(ink).hex(), ratio=ratio))

    with open(f"{folder}/audit.json", "w") as file:
        backgrounds = [f"{i}.png" for i in range(len(scenes))]
        said = dict(letters=usual) if usual else {}
        json.dump(dict(ratio=21, **said, backgrounds=backgrounds, layers=[f"layer{i}.png" for i in range(len(layers))], words=entries), file)
    return scenes, words


def ratios(scene, word, overlay=(0, 0, 0, 0)):
    places, ink, _ = word
    for x, y in places:
        ground = blend(scene[y][x], overlay)
        yield contrast(ground, blend(ground, ink))


def faintest(scenes, words, level):
    for opacity in range(256):
        overlay = (level, level, level, opacity)
        if all(r >= word[2] for scene in scenes for word in words for r in ratios(scene, word, overlay)):
            return overlay


def lowest(scenes, words, overlay=(0, 0, 0, 0)):
    return f"{int(100 * min(min(ratios(scene, word, overlay)) for scene in scenes for word in words)) / 100:.2f}:1"


def failures(scene, words):
    """Returns the report's line for each word that fails, and the places that fail."""
    lines, marks = [], set()
    for j, word in enumerate(words):
        found = [int(ratio * 100) for ratio in ratios(scene, word)]
        failing = [place for place, ratio in zip(word[0], ratios(scene, word)) if ratio < word[2]]
        marks.update(failing)
        if failing:
            lines.append(
                f'  "w{j}" is under {word[2]:.2f}:1 at {len(failing)} of {len(found)} pixels, '
                f"down to {min(found) / 100:.2f}:1 at {word[0][found.index(min(found))]}")
    return lines, marks


def described(fix):
    if not fix:
        return "none works"
    return f"#{bytes(fix).hex()}, opacity {fix[3]}/255 ({math.ceil(Decimal(fix[3]) * 1000 / 255) / 10:.1f}%)"


def check(seed, width, height):
    scenes, words = make_audit(random.Random(seed), random.Random(f"style {seed}"), f"in{seed}", width, height)
    run = subprocess.run([os.environ["PROGRAM"], f"in{seed}", "--out", f"out{seed}"], capture_output=True, text=True)

    report, all_marks = [], []
    for i, scene in enumerate(scenes):
        lines, marks = failures(scene, words)
        all_marks.append(marks)
        summary = f"{len(lines)} of {len(words)} word{'s' * (len(words) > 1)} fail{'s' * (len(lines) == 1)}"
        report += [f"{i}.png: " + (summary if lines else f"every word passes (lowest {lowest([scene], words)})")] + lines

    best = None
    if any(all_marks):
        dark, light = faintest(scenes, words, 0), faintest(scenes, words, 255)
        best = min(filter(None, [dark, light]), key=lambda fix: fix[3], default=None)
        report += ["", f"Faintest dark overlay:  {described(dark)}", f"Faintest light overlay: {described(light)}"]
        report += [
            f"Proposed: put #{bytes(best).hex()} under the text. "
            f"Measured again, every word passes (lowest {lowest(scenes, words, best)})."
            if best else "No one overlay fixes every word. Change a text color, or move a word.", ""]
    else:
        report += ["", "Every word passes on every background."]

    saved, letters = [], {place for word in words for place in word[0]}
    for i, (scene, marks) in enumerate(zip(scenes, all_marks)):
        if marks:
            saved.append(f"{i + 1}-{i}-marked.png")
            picture = read_png(f"out{seed}/{saved[-1]}")
            assert all(picture[y][x] == MARKER for x, y in marks), seed
        if best:
            saved.append(f"{i + 1}-{i}-fixed.png")
            picture = read_png(f"out{seed}/{saved[-1]}")
            assert all(
                picture[y][x] == blend(scene[y][x], best) or (x, y) in letters
                for y in range(height) for x in range(width)), seed

    assert sorted(os.listdir(f"out{seed}")) == sorted(saved), seed
    assert run.stdout.splitlines() == report + [f"Saved {name}" for name in saved], (seed, run, report)
    assert run.returncode == (1 if any(all_marks) else 0), (seed, run)
    if not any(all_marks):
        return "passes"
    return best[0] if best else "no fix"


OUTCOMES = {"passes", "no fix", 0, 255}
assert {check(seed, 24, 6) for seed in range(120)} == OUTCOMES

# These span several groups of 64 pixels and rows of tiles, of which only some are drawn.
assert {check(seed, 270, 18) for seed in range(120, 160)} == OUTCOMES
