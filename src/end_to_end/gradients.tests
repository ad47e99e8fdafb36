// Backgrounds and layers that are gradients.
import server/scenarios { CommandResult, run_command, write_file }
import ../helpers { plain_png, sketch }
import ../main { with_audit }
import ./audits { audit_of, block, dot, fixed_on_white, hi, with_layers, word }

test "a gradient layer spans each background's own height" with scenarios {
  layered =
    with_layers(audit_of(["photo.png", "short.png"], [hi]), ["linear-gradient(black, white)"])
  with_audit(layered, () => {
    write_file("a/short.png", plain_png(sketch(["...."])))
    expect run_command("a").stdout
      .starts_with("photo.png: every word passes (lowest 10.36:1)\nshort.png: 1 of 1 word fails")
  })
}

test "a gradient layer spans each background's own width, with --out too" with scenarios {
  // The second is 7 by 3, and the others are 2 by 1.
  pictures: List<Text> = [
    "data:image/png;base64,iVBORw0KGgoAAAANSUhEUgAAAAIAAAABCAIAAAB7QOjdAAAAC0lEQVR4nGPYBwYAD50Edbkck4oAAAAASUVORK5CYII=",
    "data:image/png;base64,iVBORw0KGgoAAAANSUhEUgAAAAcAAAADCAIAAADQoYKSAAAAD0lEQVR4nGPYhw0wkCAKAAeeLsN2BWayAAAAAElFTkSuQmCC",
    "data:image/png;base64,iVBORw0KGgoAAAANSUhEUgAAAAIAAAABCAIAAAB7QOjdAAAAC0lEQVR4nGPQAAMAA08A8bXx+9kAAAAASUVORK5CYII=",
  ]
  job_text = with_layers(audit_of(pictures, [dot("Go", more: `"x": 1`)]), [
    "linear-gradient(to right, transparent, #000000d0)",
  ])
  stdout = """
    background 1: every word passes (lowest 8.86:1)
    background 2: 1 of 1 word fails
      "Go" is under 4.50:1 at 1 of 1 pixels, down to 2.74:1 at (1, 0)
    background 3: every word passes (lowest 19.02:1)

    Faintest dark overlay:  #0000003e, opacity 62/255 (24.4%)
    Faintest light overlay: none works
    Proposed: put #0000003e under the text. Measured again, every word passes (lowest 4.54:1).

    Saved 1-background-1-fixed.png
    Saved 2-background-2-marked.png
    Saved 2-background-2-fixed.png
    Saved 3-background-3-fixed.png

    """
  with_audit(job_text, () => {
    expect run_command("a --out o") == CommandResult { exit_code: 1, stdout }
  })
}

test "a stop may have no place, two places, or a place before the last one's" with scenarios {
  gradient = "linear-gradient(to right, #000, #494949, #c7c7c7 40% 50%, #101010 20%, #fff)"
  words = [
    word("Left", block(5, 1)),
    word("Flat", block(1, 1), more: `"x": 5`),
    word("After", block(2, 1), more: `"x": 6`),
    word("Right", block(4, 1), more: `"x": 8`),
  ]
  job_text = audit_of([gradient], words, size: (12, 1))
  stdout = """
    linear-gradient(to right, #000, #494949, #c7c7c7 40% 50%, #101010 20%, #fff): 3 of 4 words fail
      "Left" is under 4.50:1 at 2 of 5 pixels, down to 2.00:1 at (4, 0)
      "Flat" is under 4.50:1 at 1 of 1 pixels, down to 1.69:1 at (5, 0)
      "Right" is under 4.50:1 at 3 of 4 pixels, down to 1.19:1 at (11, 0)

    Faintest dark overlay:  #0000007f, opacity 127/255 (49.9%)
    Faintest light overlay: none works
    Proposed: put #0000007f under the text. Measured again, every word passes (lowest 4.54:1).

    """
  with_audit(job_text, () => {
    expect run_command("a") == CommandResult { exit_code: 1, stdout }
  })
}

test "a word fails all the way along a hard stop" with scenarios {
  job_text = """
    \{"ratio": 4.5, "size": [390, 640], "backgrounds": [
      "linear-gradient(90deg, black 25%, white 25%)",
      "linear-gradient(to right, black 25%, white 25%)"], "words": [
      \{"text": "High", "mask": "{block(40, 20)}", "x": 58, "y": 0, "color": "white"},
      \{"text": "Low", "mask": "{block(40, 20)}", "x": 58, "y": 600, "color": "white"}]}
    """
  stdout = """
    linear-gradient(90deg, black 25%, white 25%): 2 of 2 words fail
      "High" is under 4.50:1 at 20 of 800 pixels, down to 1.00:1 at (97, 0)
      "Low" is under 4.50:1 at 20 of 800 pixels, down to 1.00:1 at (97, 600)
    linear-gradient(to right, black 25%, white 25%): 2 of 2 words fail
      "High" is under 4.50:1 at 20 of 800 pixels, down to 1.00:1 at (97, 0)
      "Low" is under 4.50:1 at 20 of 800 pixels, down to 1.00:1 at (97, 600)

    {fixed_on_white}

    """
  with_audit(job_text, () => {
    expect run_command("a") == CommandResult { exit_code: 1, stdout }
  })
}

test "pixels at a hard stop have the color after it, on sides, corners and diagonals"
    with scenarios {
  gradients: List<Text> = [
    "linear-gradient(to left, black 42%, white 42%)",
    "linear-gradient(180deg, black 50%, white 50%)",
    "linear-gradient(225deg, black 50%, white 50%)",
    "linear-gradient(to bottom left, black 46%, white 46%)",
    "linear-gradient(to bottom right, black 50%, white 50%)",
  ]
  stdout = """
    linear-gradient(to left, black 42%, white 42%): 1 of 1 word fails
      "Hi" is under 4.50:1 at 375 of 625 pixels, down to 1.00:1 at (0, 0)
    linear-gradient(180deg, black 50%, white 50%): 1 of 1 word fails
      "Hi" is under 4.50:1 at 325 of 625 pixels, down to 1.00:1 at (0, 12)
    linear-gradient(225deg, black 50%, white 50%): 1 of 1 word fails
      "Hi" is under 4.50:1 at 325 of 625 pixels, down to 1.00:1 at (0, 0)
    linear-gradient(to bottom left, black 46%, white 46%): 1 of 1 word fails
      "Hi" is under 4.50:1 at 372 of 625 pixels, down to 1.00:1 at (0, 0)
    linear-gradient(to bottom right, black 50%, white 50%): 1 of 1 word fails
      "Hi" is under 4.50:1 at 325 of 625 pixels, down to 1.00:1 at (24, 0)

    {fixed_on_white}

    """
  with_audit(audit_of(gradients, [word("Hi", block(25, 25))], size: (25, 25)), () => {
    expect run_command("a") == CommandResult { exit_code: 1, stdout }
  })
}
