// These tests run the real main on a simulated machine. This file has the report, the verdict and
// plain mistakes, and end_to_end/ has a file for each other topic.
import server/scenarios { CommandResult, run_command, write_file }
import ./end_to_end/audits { audit_of, dot, fixed_on_white, job, with_layers }
import ./helpers { plain_png, sketch }

// Runs a scene with this audit in the folder a, beside a photograph, a mask and an empty mask.
pub fn with_audit(json_text: Str, scene: fn()) {
  scenarios.run(main, autostart: false, files: [("a/audit.json", json_text)], () => {
    write_file("a/photo.png", plain_png(sketch(["++##", "##+#"])))
    write_file("a/word.png", plain_png(sketch(["##"])))
    write_file("a/blank.png", plain_png(sketch([".."])))
    scene()
  })
}

test "a failing word is reported, with the overlay that fixes it" with scenarios {
  stdout = """
    photo.png: 1 of 2 words fails
      "small" is under 4.50:1 at 2 of 2 pixels, down to 1.00:1 at (3, 1)
    #111: every word passes (lowest 18.88:1)

    {fixed_on_white}

    """
  with_audit(job, () => {
    expect run_command("a") == CommandResult { exit_code: 1, stdout }
  })
}

test "the proposal passes as a layer, and one step fainter fails" with scenarios {
  (layer, exit_code) = each(("#00000089", u8(0)), ("#00000088", u8(1)))
  with_audit(with_layers(job, [layer]), () => {
    result = run_command("a")
    expect result.exit_code == exit_code
    expect result.stdout.ends_with("\nEvery word passes on every background.\n") == (exit_code == 0)
  })
}

test "dark text gets a light overlay" with scenarios {
  with_audit(job.replace("white", "black").replace("#fff", "#000"), () => {
    expect run_command("a").stdout.contains("Proposed: put #ffffff6b under")
  })
}

test "the dark overlay is proposed if the light one is just as faint" with scenarios {
  job_text = audit_of(["#9f5fc8"], [dot("Fog", "#777")], size: (1, 1), ratio: "2")
  stdout = """
    #9f5fc8: 1 of 1 word fails
      "Fog" is under 2.00:1 at 1 of 1 pixels, down to 1.05:1 at (0, 0)

    Faintest dark overlay:  #00000066, opacity 102/255 (40.0%)
    Faintest light overlay: #ffffff66, opacity 102/255 (40.0%)
    Proposed: put #00000066 under the text. Measured again, every word passes (lowest 2.00:1).

    """
  with_audit(job_text, () => {
    expect run_command("a") == CommandResult { exit_code: 1, stdout }
  })
}

test "words that need opposite overlays get none" with scenarios {
  with_audit(job.replace(`"white", "ratio": 3`, `"black", "ratio": 7`), () => {
    result = run_command("a")
    expect result.exit_code == 1 and result.stdout.contains("No one overlay fixes every word.")
  })
}

table Mistake    | right: Str            | wrong: Str                          | message: Str {
  missing_file   | "photo.png"           | "gone.png"                          | "a/gone.png: no such file or folder"
  outside        | "photo.png"           | "../x.png"                          | "../x.png: it isn't inside the audit's folder"
  not_a_picture  | "photo.png"           | "audit.json"                        | "audit.json: it isn't a PNG or a JPEG"
  not_a_mask     | "word.png"            | "audit.json"                        | "audit.json: it isn't a PNG"
  empty_mask     | "word.png"            | "blank.png"                         | "blank.png: it has no letter pixels"
  off_the_edge   | `"x": 2`              | `"x": 3`                            | `photo.png: "small" runs off its 4 by 2 pixels`
  no_size        | `"size": [4, 2],`     | ""                                  | `#111: a color or a gradient needs the audit's "size"`
  gradient       | "#111"                | "radial-gradient(red, blue)"        | "expected a gradient like"
  translucent    | "#111"                | "linear-gradient(red, #00f8, blue)" | "it isn't opaque"
  no_backgrounds | `"photo.png", "#111"` | ""                                  | "there are no backgrounds"
  ratio_too_high | "4.5"                 | "21.01"                             | "must be from 1 to 21"
  ratio_too_fine | "4.5"                 | "4.504"                             | "ratio"
  misspelled     | `"ratio": 3`          | `"ration": 3`                       | "ration"
  color          | "white"               | "whiteish"                          | "words[0].color"
  unsaid         | `"letters": "light",` | ""                                  | `word.png: its edge isn't all black, so set "letters"`
  all_paper      | `"light"`             | `"dark"`                            | "word.png: it has no letter pixels"
}

test "what can't be measured is an error" with scenarios {
  mistake = each(Mistake.all)
  with_audit(job.replace(mistake.right, mistake.wrong), () => {
    result = run_command("a")
    expect result.exit_code == 2 and result.stdout == ""
    expect result.stderr.contains(mistake.message)
  })
}

test "a word's own ratio counts when it's the higher one" with scenarios {
  with_audit(job.replace(`"ratio": 3`, `"ratio": 19`), () => {
    expect run_command("a").stdout.contains("#111: 1 of 2 words fails\n  \"Big\" is under 19.00:1")
  })
}

test "a word's color keeps its opacity" with scenarios {
  with_audit(job.replace("white", "#ffffff10"), () => {
    expect run_command("a").stdout.contains("#111: 1 of 2 words fails\n  \"Big\"")
  })
}
