#!/usr/bin/env python3
"""Compares the built program, with its real vector instructions, against a slow model of the spec."""
import base64
import json
import math
import os
import random
import subprocess
from concurrent.futures import ProcessPoolExecutor
from decimal import Decimal
from fractions import Fraction
from functools import partial

from wcag import blend, contrast, read_png, write_png

MARKER = (255, 0, 200)


def noise(rng, channels, width, height):
    centers, spread = [rng.randrange(256) for _ in range(channels)], rng.choice([0, 10, 60])
    def pixel():
        return tuple(min(255, max(0, c + rng.randint(-spread, spread))) for c in centers)
    return [[pixel() for _ in range(width)] for _ in range(height)]


def save(path, rows):
    write_png(path, len(rows[0]), len(rows[0][0]), [sum(row, ()) for row in rows])


def named(style, folder, name):
    """Half of the time, moves a file into a data URL."""
    if not style.randrange(2):
        return name
    with open(f"{folder}/{name}", "rb") as file:
        url = "data:image/png;base64," + base64.b64encode(file.read()).decode()
    os.remove(f"{folder}/{name}")
    return url


def save_mask(style, folder, name, mask, usual):
    """Writes how much of each pixel is inked, either way round, and returns the word's fields for it."""
    letters = style.choice(["light", "dark"])
    save(f"{folder}/{name}", [[(ink if letters == "light" else 255 - ink,) for ink, in row] for row in mask])
    mask = named(style, folder, name)
    return dict(mask=mask) if letters == usual else dict(mask=mask, letters=letters)


def make_layers(rng, style, folder, prefix, width, height):
    """Returns the layers, and what audit.json calls them."""
    layers = [noise(rng, 4, width, height) for _ in range(rng.randrange(3))]
    for i, layer in enumerate(layers):
        save(f"{folder}/{prefix}layer{i}.png", layer)
    return layers, [named(style, folder, f"{prefix}layer{i}.png") for i in range(len(layers))]


def covered(scene, layers):
    for layer in layers:
        scene = [list(map(blend, row, over)) for row, over in zip(scene, layer)]
    return scene


def make_words(rng, style, folder, prefix, width, height, usual):
    """Returns each word's places, color and ratio, and its entry in audit.json."""
    words, entries, tone = [], [], rng.choice([0, 100, 205])
    for i in range(rng.randint(1, 3)):
        left, top = rng.randrange(width - 19), rng.randrange(height - 3)
        mask = [[(rng.choice([0, 1, 255]),) for _ in range(20)] for _ in range(4)]
        fields = save_mask(style, folder, f"{prefix}word{i}.png", mask, usual)
        places = [(left + x, top + y) for y in range(4) for x in range(20) if mask[y][x][0]]
        ink = tuple(tone + rng.randint(0, 50) for _ in range(3)) + (rng.choice([255, 255, 200]),)
        ratio = rng.choice([1.2, 3, 4.5, 7])
        words.append((places, ink, Decimal(str(ratio))))
        entries.append(dict(text=f"w{i}", **fields, x=left, y=top, color="#" + bytes(ink).hex(), ratio=ratio))
    return words, entries


def save_audit(style, folder, pictures, positions, usual, **fields):
    """Returns what the report calls each background."""
    names, backgrounds = [], []
    for i, (picture, position) in enumerate(zip(pictures, positions)):
        save(f"{folder}/{i}.png", picture)
        text = named(style, folder, f"{i}.png")
        names.append(f"background {i + 1}" if text.startswith("data:") else text)
        backgrounds.append(dict(picture=text, position=position) if position else text)

    with open(f"{folder}/audit.json", "w") as file:
        said = dict(letters=usual) if usual else {}
        json.dump(dict(ratio=21, **said, backgrounds=backgrounds, **fields), file)
    return names


def make_audit(rng, style, folder, width, height):
    """Returns the backgrounds' names, and one nameless screen with its scenes and words."""
    layers, layer_names = make_layers(rng, style, folder, "", width, height)
    pictures = [noise(rng, 3, width, height) for _ in range(rng.randint(1, 3))]
    usual = style.choice(["light", "dark", None])
    words, entries = make_words(rng, style, folder, "", width, height, usual)
    names = save_audit(style, folder, pictures, [None] * len(pictures), usual, layers=layer_names, words=entries)
    return names, [(None, [covered(picture, layers) for picture in pictures], words)]


def make_clashing_audit(rng, style, folder, width, height):
    """Like make_audit, with two gray words that only just pass under some overlay, so few others work."""
    scene, level = noise(rng, 3, width, height), rng.choice([0, 255])
    overlay, words, entries = (level, level, level, rng.randrange(256)), [], []
    for i in range(2):
        places, ink = [(i, 0)], (rng.randrange(256),) * 3 + (255,)
        ratio = max(1, math.floor(min(ratios(scene, (places, ink, None), overlay)) * 10) / 10)
        fields = save_mask(style, folder, f"word{i}.png", [[(255,)]], None)
        words.append((places, ink, Decimal(str(ratio))))
        entries.append(dict(text=f"w{i}", **fields, x=i, color="#" + bytes(ink).hex(), ratio=ratio))
    return save_audit(style, folder, [scene], [None], None, words=entries), [(None, [scene], words)]


def spans(length, scale, shown, percent):
    """For each of the screen's pixels in one direction, how much of it each of the picture's makes up."""
    scaled = math.ceil(length * scale)
    cut, step = (scaled - shown) * percent // 100, Fraction(length, scaled)
    for n in range(cut, cut + shown):
        start, end = n * step, (n + 1) * step
        yield [(i, (min(end, i + 1) - max(start, i)) / step) for i in range(math.floor(start), math.ceil(end))]


def cropped(picture, width, height, position):
    scale = max(Fraction(width, len(picture[0])), Fraction(height, len(picture)))
    columns = list(spans(len(picture[0]), scale, width, position[0]))
    def pixel(across, down):
        parts = [(a * b, picture[y][x]) for x, a in across for y, b in down]
        return tuple(math.floor(sum(area * color[k] for area, color in parts) + Fraction(1, 2)) for k in range(3))
    return [[pixel(across, down) for across in columns] for down in spans(len(picture), scale, height, position[1])]


def make_screens_audit(rng, style, folder, width, height):
    """Like make_audit, with screens of up to this size. Only those of just this size share its layers."""
    def position():
        return rng.choice([None, [rng.choice([0, 100, rng.randrange(101)]) for _ in range(2)]])

    shared, shared_names = make_layers(rng, style, folder, "", width, height)
    pictures = [noise(rng, 3, rng.randint(1, 2 * width), rng.randint(1, 3 * height)) for _ in range(rng.randint(1, 3))]
    positions = [position() for _ in pictures]
    usual = style.choice(["light", "dark", None])
    screens, entries = [], []
    for name in ["phone", "4k", "tablet"][:rng.randint(1, 3)]:
        entry, layers = dict(name=name, size=[width, height]), shared
        if rng.randrange(3):
            entry["size"] = [rng.randint(20, width), rng.randint(4, height)]
            layers, entry["layers"] = make_layers(rng, style, folder, name, *entry["size"])
        if own := position():
            entry["position"] = own
        words, entry["words"] = make_words(rng, style, folder, name, *entry["size"], usual)
        shown = [cropped(picture, *entry["size"], at or own or [50, 50]) for picture, at in zip(pictures, positions)]
        screens.append((name, [covered(scene, layers) for scene in shown], words))
        entries.append(entry)

    return save_audit(style, folder, pictures, positions, usual, layers=shared_names, screens=entries), screens


def ratios(scene, word, overlay=(0, 0, 0, 0)):
    places, ink, _ = word
    for x, y in places:
        ground = blend(scene[y][x], overlay)
        yield contrast(ground, blend(ground, ink))


def fails(scene, word, overlay=(0, 0, 0, 0)):
    return any(ratio < word[2] for ratio in ratios(scene, word, overlay))


def faintest(pairs, level):
    """Each pair is a scene and a word that's on it."""
    for opacity in range(256):
        overlay = (level, level, level, opacity)
        if not any(fails(scene, word, overlay) for scene, word in pairs):
            return overlay


def proposal(dark, light):
    return min(filter(None, [dark, light]), key=lambda fix: fix[3], default=None)


def stepped(level, percent):
    return (level, level, level, math.floor(Fraction(percent * 255, 100) + Fraction(1, 2)))


def in_steps(pairs, fix, step):
    """Returns the overlay to ship, the sentence that gives it, and how it was found."""
    if not fix:
        return None, f"In steps of {step}%: none works.", "no fix"
    percents = range(0, 101, step)
    rounded_up = next(percent for percent in percents if stepped(fix[0], percent)[3] >= fix[3])
    choices = [(fix[0], rounded_up, "rounded up")] + [
        (level, percent, how)
        for percent in percents for level, how in [(fix[0], "later step"), (255 - fix[0], "other color")]]
    for level, percent, how in choices:
        if not any(fails(scene, word, stepped(level, percent)) for scene, word in pairs):
            return stepped(level, percent), f"In steps of {step}%: rgb({level} {level} {level} / {percent}%).", how
    return None, f"In steps of {step}%: none works.", "no step"


def lowest(pairs, overlay=(0, 0, 0, 0)):
    return f"{int(100 * min(min(ratios(scene, word, overlay)) for scene, word in pairs)) / 100:.2f}:1"


def failures(scene, words):
    """Returns the report's line for each word that fails, and the places that fail."""
    lines, marks = [], set()
    for j, word in enumerate(words):
        found = [int(ratio * 100) for ratio in ratios(scene, word)]
        failing = [place for place, ratio in zip(word[0], ratios(scene, word)) if ratio < word[2]]
        marks.update(failing)
        if failing:
            lines.append(
                f'  "w{j}" is under {word[2]:.2f}:1 at {len(failing)} of {len(found)} pixels, '
                f"down to {min(found) / 100:.2f}:1 at {word[0][found.index(min(found))]}")
    return lines, marks


def percentage(fix):
    return f"{math.ceil(Decimal(fix[3]) * 1000 / 255) / 10:.1f}%"


def described(fix):
    return f"#{bytes(fix).hex()}, opacity {fix[3]}/255 ({percentage(fix)})" if fix else "none works"


def alone(names, scenes, words, step):
    pairs = [(scene, word) for scene in scenes for word in words]
    if not any(fails(*pair) for pair in pairs):
        return "needs no overlay."
    fix = proposal(faintest(pairs, 0), faintest(pairs, 255))
    if not fix:
        return "has no overlay that works."
    ending = f" {in_steps(pairs, fix, step)[1]}" if step else ""
    for name, scene in zip(names, scenes):
        for j, word in enumerate(words):
            if fails(scene, word, fix[:3] + (fix[3] - 1,)):
                return f'needs #{bytes(fix).hex()} ({percentage(fix)}), set by "w{j}" on {name}.{ending}'


def add_step(folder, step):
    with open(f"{folder}/audit.json") as file:
        audit = json.load(file)
    with open(f"{folder}/audit.json", "w") as file:
        json.dump(dict(audit, step=step), file)


def leave_old_pictures(rng, folder):
    """Returns their names. The last two sort one way as bytes, and the other way as Stet's text."""
    names = [b"1-0-fixed.png", b"1-0-marked.png", b"phone-2-1-fixed.png", b"\x80-fixed.png", "é-marked.png".encode()]
    names = rng.sample(names, rng.choice([0, 0, 1, 3, 5]))
    for name in names:
        os.makedirs(folder, exist_ok=True)
        open(os.path.join(folder.encode(), name), "wb").close()
    return names


def check(make, seed, width, height, steps):
    os.mkdir(f"in{seed}")
    names, screens = make(random.Random(seed), random.Random(f"style {seed}"), f"in{seed}", width, height)
    if step := steps[seed % len(steps)]:
        add_step(f"in{seed}", step)
    old = leave_old_pictures(random.Random(f"old {seed}"), f"out{seed}")
    run = subprocess.run([os.environ["PROGRAM"], f"in{seed}", "--out", f"out{seed}"], capture_output=True, text=True)

    report, views = [], []
    for screen, scenes, words in screens:
        for i, (name, scene) in enumerate(zip(names, scenes)):
            lines, marks = failures(scene, words)
            stem = f"{i + 1}-{name.removesuffix('.png').replace(' ', '-')}"
            views.append((f"{screen}-{stem}" if screen else stem, scene, words, marks))
            summary = f"{len(lines)} of {len(words)} word{'s' * (len(words) > 1)} fail{'s' * (len(lines) == 1)}"
            passed = f"every word passes (lowest {lowest((scene, word) for word in words)})"
            report += [(f"{name} on {screen}: " if screen else f"{name}: ") + (summary if lines else passed)] + lines

    best, any_fails = None, any(marks for *_, marks in views)
    if any_fails:
        if screens[0][0]:
            report += [""] + [f"{screen} alone {alone(names, scenes, words, step)}" for screen, scenes, words in screens]
        pairs = [(scene, word) for _, scene, words, _ in views for word in words]
        dark, light = faintest(pairs, 0), faintest(pairs, 255)
        best = proposal(dark, light)
        report += ["", f"Faintest dark overlay:  {described(dark)}", f"Faintest light overlay: {described(light)}"]
        report += [
            f"Proposed: put #{bytes(best).hex()} under the text. "
            f"Measured again, every word passes (lowest {lowest(pairs, best)})."
            if best else "No one overlay fixes every word. Change a text color, or move a word."]
        outcome = best[0] if best else "no fix"
        if step:
            best, sentence, outcome = in_steps(pairs, best, step)
            report.append(sentence)
    else:
        report += ["", "Every word passes on every background."]

    saved = []
    for stem, scene, words, marks in views:
        letters = {place for word in words for place in word[0]}
        if marks:
            saved.append(f"{stem}-marked.png")
            picture = read_png(f"out{seed}/{saved[-1]}")
            assert all(picture[y][x] == MARKER for x, y in marks), seed
        if best:
            saved.append(f"{stem}-fixed.png")
            picture = read_png(f"out{seed}/{saved[-1]}")
            assert (len(picture), len(picture[0])) == (len(scene), len(scene[0])), seed
            assert all(
                picture[y][x] == blend(pixel, best) or (x, y) in letters
                for y, row in enumerate(scene) for x, pixel in enumerate(row)), seed

    stale = sorted(set(old) - {name.encode() for name in saved})
    assert sorted(os.listdir(f"out{seed}".encode())) == sorted([name.encode() for name in saved] + stale), seed
    files = [f"Saved {name}" for name in saved] + [f"Not from this run: {name.decode(errors='replace')}" for name in stale]
    assert run.stdout.splitlines() == report + [""] * bool(files) + files, (seed, run, report)
    assert run.returncode == (1 if any_fails else 0), (seed, run)
    return outcome if any_fails else "passes"


def outcomes(make, seeds, width, height, steps=(None,)):
    with ProcessPoolExecutor() as pool:
        return set(pool.map(partial(check, make, width=width, height=height, steps=steps), seeds))


STEPS = [1, 2, 4, 5, 10, 20, 25, 50, 100]
OUTCOMES = {"passes", "no fix", 0, 255}
if __name__ == "__main__":
    assert outcomes(make_audit, range(120), 24, 6) == OUTCOMES
    assert outcomes(make_screens_audit, range(200, 280), 30, 8) == OUTCOMES

    # These span several groups of 64 pixels and rows of tiles, of which only some are drawn.
    assert outcomes(make_audit, range(120, 160), 270, 18) == OUTCOMES
    assert outcomes(make_screens_audit, range(280, 292), 200, 18) >= {0, 255}

    assert outcomes(make_audit, range(300, 336), 24, 6, STEPS) >= {"passes", "no fix", "rounded up"}
    assert outcomes(make_screens_audit, range(340, 376), 30, 8, STEPS) >= {"no fix", "rounded up"}
    assert outcomes(make_clashing_audit, range(400, 700), 2, 1, STEPS) == {
        "passes", "rounded up", "later step", "other color", "no step"}
