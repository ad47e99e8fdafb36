// Audits with screens: scaling, positions, layers, and what each screen needs alone.
import random
import server/scenarios { CommandResult, read_file_bytes, run_command, write_file }
import ../helpers { exif_turn, plain_png, with_chunk }
import ../jpeg
import ../main { with_audit }
import ../plain_drawing { noise, plain_crop }
import ../png
import ./audits { audit_of, block, dot, fixed_on_white, screen, screens_job, small_jpeg }

test "the report and the pictures go screen by screen" with scenarios {
  with_audit(screens_job, () => {
    result = run_command("a --out o")
    expect result.exit_code == 1
    expect result.stdout.lines().first_items(6) == [
      "photo.png on desktop: every word passes (lowest 3.94:1)",
      "#111 on desktop: every word passes (lowest 18.88:1)",
      "photo.png on phone: 1 of 1 word fails",
      `  "small" is under 4.50:1 at 2 of 2 pixels, down to 1.00:1 at (0, 1)`,
      "#111 on phone: every word passes (lowest 18.88:1)",
      "",
    ]
    expect result.stdout.lines().last_items(5) == [
      "Saved desktop-1-photo-fixed.png",
      "Saved desktop-2-111-fixed.png",
      "Saved phone-1-photo-marked.png",
      "Saved phone-1-photo-fixed.png",
      "Saved phone-2-111-fixed.png",
    ]

    // The desktop needs no overlay, but shows the one that's proposed for all.
    fixed = png.decode(read_file_bytes("o/desktop-1-photo-fixed.png") else panic("it was saved"))
    expect fixed.height == 4
    expect fixed.row(1) == List.filled(4, u32(0x3b3b3bff)) + List.filled(4, u32(0x767676ff))
  })
}

// What a lone screen needs, given the closing lines of a report on the word "Hi" and photo.png.
fn need_of(closing: Str) -> Text {
  proposed = closing.cut_text("Proposed: put ").1 else return "has no overlay that works."
  tint = proposed[..9]
  percentage = closing.cut_text(tint).1?.cut('(').1?.cut(')').0 else panic("it has an opacity")
  "needs {tint} ({percentage}), set by \"Hi\" on photo.png."
}

test "a screen gets the report and the pictures of an audit that's cut by hand" (seed: u32)
    with scenarios {
  var rng = random.new(seed)
  plain = plain_png(noise(edit rng, rng.below(150) + 1, rng.below(12) + 1), rng.below(2) == 0)
  turn = exif_turn(u8(rng.below(8) + 1))
  file = if rng.below(4) == 0 { copy small_jpeg } else { with_chunk(plain, "eXIf", turn) }
  whole = if file.starts_with(png.signature) { png.decode(file) } else { jpeg.decode(file) }
  (width, height) = (rng.below(150) + 2, rng.below(12) + 1)
  (across, down) = (rng.below(101), rng.below(101))
  (x, y) = (rng.below(width - 1), rng.below(height))
  start = `{"ratio": 3, "letters": "light", "layers": ["linear-gradient(#0008, #0000)"],`
  layout = """
    "size": [{width}, {height}],
    "words": [\{"text": "Hi", "mask": "word.png", "x": {x}, "y": {y}, "color": "white"}]
    """
  on_screen = """
    {start} "backgrounds": [\{"picture": "photo.png", "position": [{across}, {down}]}],
    "screens": [\{"name": "s", "position": [0, 100], {layout}}]}
    """
  with_audit("{start} \"backgrounds\": [\"photo.png\"], {layout}}", () => {
    write_file("a/photo.png", plain_png(plain_crop(whole, width, height, (across, down))))
    by_hand = run_command("a --out by-hand")
    write_file("a/photo.png", file)
    write_file("a/audit.json", on_screen)
    var stdout = by_hand.stdout.replace("photo.png", "photo.png on s").replace("Saved ", "Saved s-")
    if stdout.cut_text("Faintest dark") is (before, some(after)) {
      stdout = "{before}s alone {need_of(after)}\n\nFaintest dark{after}"
    }

    expect run_command("a --out o") == CommandResult { exit_code: by_hand.exit_code, stdout }
    for name in ["1-photo-marked.png", "1-photo-fixed.png"] {
      expect read_file_bytes("o/s-{name}") == read_file_bytes("by-hand/{name}")
    }
  })
}

test "a picture is scaled down, left alone or scaled up" with scenarios {
  job_text = """
    \{"ratio": 4.5, "backgrounds": [
      "data:image/png;base64,iVBORw0KGgoAAAANSUhEUgAAAAMAAAADCAIAAADZSiLoAAAAGElEQVR4nGMoAwMGIABSVVVVDHDw//9/AH24CJIWzWdUAAAAAElFTkSuQmCC"
    ], "screens": [
      \{"name": "small", "size": [2, 2], "words": [
        \{"text": "All", "mask": "{block(2, 2)}", "color": "white"}]},
      \{"name": "same", "size": [3, 3], "words": [
        \{"text": "All", "mask": "{block(3, 3)}", "color": "white"}]},
      \{"name": "large", "size": [4, 4], "words": [
        \{"text": "Middle", "mask": "{block(2, 2)}", "color": "white", "x": 1, "y": 1}]}]}
    """
  stdout = """
    background 1 on small: 1 of 1 word fails
      "All" is under 4.50:1 at 1 of 4 pixels, down to 4.00:1 at (1, 1)
    background 1 on same: 1 of 1 word fails
      "All" is under 4.50:1 at 2 of 9 pixels, down to 1.00:1 at (2, 2)
    background 1 on large: 1 of 1 word fails
      "Middle" is under 4.50:1 at 1 of 4 pixels, down to 4.41:1 at (1, 1)

    small alone needs #00000012 (7.1%), set by "All" on background 1.
    same alone needs #00000089 (53.8%), set by "All" on background 1.
    large alone needs #00000004 (1.6%), set by "Middle" on background 1.

    {fixed_on_white}

    """
  with_audit(job_text, () => {
    expect run_command("a") == CommandResult { exit_code: 1, stdout }
  })
}

test "an average of a half is rounded up" with scenarios {
  job_text = """
    \{"ratio": 4.5, "backgrounds": [
      "data:image/png;base64,iVBORw0KGgoAAAANSUhEUgAAAAIAAAACCAIAAAD91JpzAAAAE0lEQVR4nGMoKysrLy9nAGIgCwAm8AWP6NMVEQAAAABJRU5ErkJggg==",
      "data:image/png;base64,iVBORw0KGgoAAAANSUhEUgAAAAIAAAACCAIAAAD91JpzAAAAEUlEQVR4nGP4zwAE/8GIgQEAGfQC/rFXMo8AAAAASUVORK5CYII="
    ], "screens": [
      \{"name": "dot", "size": [1, 1], "words": [
        \{"text": "Half", "mask": "{block(1, 1)}", "color": "white"}]}]}
    """
  stdout = """
    background 1 on dot: 1 of 1 word fails
      "Half" is under 4.50:1 at 1 of 1 pixels, down to 4.47:1 at (0, 0)
    background 2 on dot: every word passes (lowest 10.36:1)

    dot alone needs #00000002 (0.8%), set by "Half" on background 1.

    Faintest dark overlay:  #00000002, opacity 2/255 (0.8%)
    Faintest light overlay: none works
    Proposed: put #00000002 under the text. Measured again, every word passes (lowest 4.54:1).

    """
  with_audit(job_text, () => {
    expect run_command("a") == CommandResult { exit_code: 1, stdout }
  })
}

test "a background with no position of its own gets the screen's" with scenarios {
  leftmost = screens_job.replace("[70, 50]", "[0, 0]").replace(`"y": 1`, `"y": 0`)
  with_audit(leftmost.replace(`"photo.png"`, `{"picture": "photo.png"}`), () => {
    expect run_command("a").stdout.contains("at 2 of 2 pixels, down to 3.94:1 at (0, 0)")
  })
}

test "a background's position wins over its screen's, and --out names the screen" with scenarios {
  job_text = """
    \{"ratio": 4.5, "backgrounds": [
      "data:image/png;base64,iVBORw0KGgoAAAANSUhEUgAAAAUAAAACCAIAAAAfCIEKAAAAG0lEQVR4nGNgYGDQ0NAICAhYsGDB////GdD4AJx0DIsdBeoBAAAAAElFTkSuQmCC",
      \{"picture": "data:image/png;base64,iVBORw0KGgoAAAANSUhEUgAAAAUAAAACCAIAAAAfCIEKAAAAG0lEQVR4nGNgYGDQ0NAICAhYsGDB////GdD4AJx0DIsdBeoBAAAAAElFTkSuQmCC", "position": [70, 0]}
    ], "screens": [
      \{"name": "middle", "size": [2, 2], "words": [
        \{"text": "Go", "mask": "{block(2, 1)}", "color": "white"}]},
      \{"name": "right", "size": [2, 2], "position": [100, 50], "words": [
        \{"text": "Go", "mask": "{block(2, 1)}", "color": "white"}]},
      \{"name": "low", "size": [2, 1], "words": [
        \{"text": "Go", "mask": "{block(2, 1)}", "color": "white"}]}]}
    """
  stdout = """
    background 1 on middle: every word passes (lowest 8.06:1)
    background 2 on middle: 1 of 1 word fails
      "Go" is under 4.50:1 at 1 of 2 pixels, down to 2.61:1 at (1, 0)
    background 1 on right: 1 of 1 word fails
      "Go" is under 4.50:1 at 2 of 2 pixels, down to 1.00:1 at (1, 0)
    background 2 on right: 1 of 1 word fails
      "Go" is under 4.50:1 at 1 of 2 pixels, down to 2.61:1 at (1, 0)
    background 1 on low: every word passes (lowest 7.11:1)
    background 2 on low: every word passes (lowest 7.11:1)

    middle alone needs #00000043 (26.3%), set by "Go" on background 2.
    right alone needs #00000089 (53.8%), set by "Go" on background 1.
    low alone needs no overlay.

    {fixed_on_white}

    Saved middle-1-background-1-fixed.png
    Saved middle-2-background-2-marked.png
    Saved middle-2-background-2-fixed.png
    Saved right-1-background-1-marked.png
    Saved right-1-background-1-fixed.png
    Saved right-2-background-2-marked.png
    Saved right-2-background-2-fixed.png
    Saved low-1-background-1-fixed.png
    Saved low-2-background-2-fixed.png

    """
  with_audit(job_text, () => {
    expect run_command("a --out o") == CommandResult { exit_code: 1, stdout }
  })
}

test "a screen's layers replace the audit's, and a gradient has the screen's size" with scenarios {
  job_text = """
    \{"ratio": 3, "layers": ["#00000080"], "backgrounds": [
      "data:image/png;base64,iVBORw0KGgoAAAANSUhEUgAAAAEAAAADCAIAAADdv/LVAAAAE0lEQVR4nGP4//8/w4kTJxiAAAAr/gVWpR3j+wAAAABJRU5ErkJggg==",
      "linear-gradient(to right, black, white)"
    ], "screens": [
      \{"name": "shared", "size": [2, 1], "position": [50, 0], "words": [
        \{"text": "Top", "mask": "{block(2, 1)}", "color": "white"}]},
      \{"name": "own", "size": [4, 2], "layers": ["#00000020"], "words": [
        \{"text": "One", "mask": "{block(1, 1)}", "color": "white", "x": 0},
        \{"text": "Two", "mask": "{block(1, 1)}", "color": "white", "x": 3, "y": 1}]},
      \{"name": "bare", "size": [2, 1], "position": [50, 100], "layers": [], "words": [
        \{"text": "Low", "mask": "{block(2, 1)}", "color": "white"}]}]}
    """
  stdout = """
    background 1 on shared: every word passes (lowest 4.00:1)
    linear-gradient(to right, black, white) on shared: every word passes (lowest 6.38:1)
    background 1 on own: 2 of 2 words fail
      "One" is under 3.00:1 at 1 of 1 pixels, down to 2.19:1 at (0, 0)
      "Two" is under 3.00:1 at 1 of 1 pixels, down to 2.19:1 at (3, 1)
    linear-gradient(to right, black, white) on own: 1 of 2 words fails
      "Two" is under 3.00:1 at 1 of 1 pixels, down to 1.76:1 at (3, 1)
    background 1 on bare: every word passes (lowest 21.00:1)
    linear-gradient(to right, black, white) on bare: 1 of 1 word fails
      "Low" is under 3.00:1 at 1 of 2 pixels, down to 1.83:1 at (1, 0)

    shared alone needs no overlay.
    own alone needs #0000003d (24.0%), set by "Two" on linear-gradient(to right, black, white).
    bare alone needs #00000039 (22.4%), set by "Low" on linear-gradient(to right, black, white).

    Faintest dark overlay:  #0000003d, opacity 61/255 (24.0%)
    Faintest light overlay: none works
    Proposed: put #0000003d under the text. Measured again, every word passes (lowest 3.03:1).

    """
  with_audit(job_text, () => {
    expect run_command("a") == CommandResult { exit_code: 1, stdout }
  })
}

test "the overlay for all screens can be stronger than any of them needs alone" with scenarios {
  job_text = """
    \{"ratio": 3, "backgrounds": [
      "data:image/png;base64,iVBORw0KGgoAAAANSUhEUgAAAAIAAAABCAIAAAB7QOjdAAAAD0lEQVR4nGM4ceLE////ARG5BVbAD646AAAAAElFTkSuQmCC"
    ], "screens": [
      \{"name": "phone", "size": [1, 1], "position": [0, 50], "words": [
        \{"text": "Menu", "mask": "{block(1, 1)}", "color": "white"}]},
      \{"name": "desktop", "size": [2, 1], "words": [
        \{"text": "Caption", "mask": "{block(1, 1)}", "color": "#777", "x": 1}]}]}
    """
  stdout = """
    background 1 on phone: 1 of 1 word fails
      "Menu" is under 3.00:1 at 1 of 1 pixels, down to 1.67:1 at (0, 0)
    background 1 on desktop: every word passes (lowest 4.47:1)

    phone alone needs #00000042 (25.9%), set by "Menu" on background 1.
    desktop alone needs no overlay.

    Faintest dark overlay:  #000000d1, opacity 209/255 (82.0%)
    Faintest light overlay: none works
    Proposed: put #000000d1 under the text. Measured again, every word passes (lowest 3.03:1).

    """
  with_audit(job_text, () => {
    expect run_command("a") == CommandResult { exit_code: 1, stdout }
  })
}

test "each screen may need its own color, or have no overlay that works" with scenarios {
  job_text = """
    \{"ratio": 7, "backgrounds": [
      "#777"
    ], "screens": [
      \{"name": "night", "size": [1, 1], "words": [
        \{"text": "Moon", "mask": "{block(1, 1)}", "color": "white"}]},
      \{"name": "day", "size": [1, 1], "words": [
        \{"text": "Sun", "mask": "{block(1, 1)}", "color": "black"}]},
      \{"name": "dusk", "size": [1, 1], "words": [
        \{"text": "Fog", "mask": "{block(1, 1)}", "color": "#777"}]}]}
    """
  stdout = """
    #777 on night: 1 of 1 word fails
      "Moon" is under 7.00:1 at 1 of 1 pixels, down to 4.47:1 at (0, 0)
    #777 on day: 1 of 1 word fails
      "Sun" is under 7.00:1 at 1 of 1 pixels, down to 4.68:1 at (0, 0)
    #777 on dusk: 1 of 1 word fails
      "Fog" is under 7.00:1 at 1 of 1 pixels, down to 1.00:1 at (0, 0)

    night alone needs #00000040 (25.1%), set by "Moon" on #777.
    day alone needs #ffffff38 (22.0%), set by "Sun" on #777.
    dusk alone has no overlay that works.

    Faintest dark overlay:  none works
    Faintest light overlay: none works
    No one overlay fixes every word. Change a text color, or move a word.

    """
  with_audit(job_text, () => {
    expect run_command("a") == CommandResult { exit_code: 1, stdout }
  })
}

// The word on the second is white.
fn two_screens(ink: Str) -> List<Text> {
  [screen("a", 1, 1, [dot("A", ink)]), screen("b", 1, 1, [dot("B")])]
}

test "screens get no lines of their own if every word passes" with scenarios {
  stdout = """
    black on a: every word passes (lowest 21.00:1)
    black on b: every word passes (lowest 21.00:1)

    Every word passes on every background.

    """
  with_audit(audit_of(["black"], screens: two_screens("white"), ratio: "3"), () => {
    expect run_command("a") == CommandResult { exit_code: 0, stdout }
  })
}

test "an overlay can be set by a background that passes without one" with scenarios {
  with_audit(audit_of(["#404040", "white"], screens: two_screens("gray"), ratio: "3"), () => {
    stdout = run_command("a").stdout
    expect stdout.contains("white on a: every word passes")
    expect stdout.contains(`a alone needs #000000c8 (78.5%), set by "A" on white.`)
  })
}

test "each screen names its first culprit, however late, in whatever order they finish"
    with scenarios {
  (early, late) = each((0, 1), (3, 31), (31, 32), (33, 67))
  var backgrounds: List<Text> = List.filled(70, "gray")
  (backgrounds[early], backgrounds[late]) = ("#000", "#fff")
  (backgrounds[68], backgrounds[69]) = ("black", "white")
  with_audit(audit_of(backgrounds, screens: two_screens("black"), ratio: "3"), () => {
    simulate(only: [], () => {
      expect run_command("a").stdout.lines().filter(line => line.contains(" alone ")) == [
        `a alone needs #ffffff5a (35.3%), set by "A" on #000.`,
        `b alone needs #0000006b (42.0%), set by "B" on #fff.`,
      ]
    })
  })
}
