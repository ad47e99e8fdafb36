// Backgrounds and layers that are gradients.
import server/scenarios { CommandResult, run_command, write_file }
import ../helpers { plain_png, sketch }
import ../main { with_audit }
import ./audits { audit_of, block, fixed_on_white, hi, with_layers, word }

test "a gradient layer spans each background's own height" with scenarios {
  layered =
    with_layers(audit_of(["photo.png", "short.png"], [hi]), ["linear-gradient(black, white)"])
  with_audit(layered, () => {
    write_file("a/short.png", plain_png(sketch(["...."])))
    expect run_command("a").stdout
      .starts_with("photo.png: every word passes (lowest 10.36:1)\nshort.png: 1 of 1 word fails")
  })
}

test "a word fails all the way along a hard stop" with scenarios {
  job_text = """
    \{"ratio": 4.5, "size": [390, 640], "backgrounds": [
      "linear-gradient(90deg, black 25%, white 25%)",
      "linear-gradient(to right, black 25%, white 25%)"], "words": [
      \{"text": "High", "mask": "{block(40, 20)}", "x": 58, "y": 0, "color": "white"},
      \{"text": "Low", "mask": "{block(40, 20)}", "x": 58, "y": 600, "color": "white"}]}
    """
  stdout = """
    linear-gradient(90deg, black 25%, white 25%): 2 of 2 words fail
      "High" is under 4.50:1 at 20 of 800 pixels, down to 1.00:1 at (97, 0)
      "Low" is under 4.50:1 at 20 of 800 pixels, down to 1.00:1 at (97, 600)
    linear-gradient(to right, black 25%, white 25%): 2 of 2 words fail
      "High" is under 4.50:1 at 20 of 800 pixels, down to 1.00:1 at (97, 0)
      "Low" is under 4.50:1 at 20 of 800 pixels, down to 1.00:1 at (97, 600)

    {fixed_on_white}

    """
  with_audit(job_text, () => {
    expect run_command("a") == CommandResult { exit_code: 1, stdout }
  })
}

test "pixels at a hard stop have the color after it, on sides, corners and diagonals"
    with scenarios {
  gradients: List<Text> = [
    "linear-gradient(to left, black 42%, white 42%)",
    "linear-gradient(180deg, black 50%, white 50%)",
    "linear-gradient(225deg, black 50%, white 50%)",
    "linear-gradient(to bottom left, black 46%, white 46%)",
    "linear-gradient(to bottom right, black 50%, white 50%)",
  ]
  stdout = """
    linear-gradient(to left, black 42%, white 42%): 1 of 1 word fails
      "Hi" is under 4.50:1 at 375 of 625 pixels, down to 1.00:1 at (0, 0)
    linear-gradient(180deg, black 50%, white 50%): 1 of 1 word fails
      "Hi" is under 4.50:1 at 325 of 625 pixels, down to 1.00:1 at (0, 12)
    linear-gradient(225deg, black 50%, white 50%): 1 of 1 word fails
      "Hi" is under 4.50:1 at 325 of 625 pixels, down to 1.00:1 at (0, 0)
    linear-gradient(to bottom left, black 46%, white 46%): 1 of 1 word fails
      "Hi" is under 4.50:1 at 372 of 625 pixels, down to 1.00:1 at (0, 0)
    linear-gradient(to bottom right, black 50%, white 50%): 1 of 1 word fails
      "Hi" is under 4.50:1 at 325 of 625 pixels, down to 1.00:1 at (24, 0)

    {fixed_on_white}

    """
  with_audit(audit_of(gradients, [word("Hi", block(25, 25))], size: (25, 25)), () => {
    expect run_command("a") == CommandResult { exit_code: 1, stdout }
  })
}
