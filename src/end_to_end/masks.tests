// Which of a mask's pixels are measured, and which way round it is.
import codec
import server/scenarios { CommandResult, read_file_bytes, run_command, write_file }
import ../helpers { deep_png, plain_png, sketch, with_linear_gamma }
import ../main { with_audit }
import ./audits { audit_of, data_url, fixed_on_white, hi, job, word }

const stripe = "linear-gradient(to right, white 25%, black 25%)"

const white_l = word("L", "0.png")

// A black "L", cropped tight on white, and with a margin on off-white.
const tight_l = "iVBORw0KGgoAAAANSUhEUgAAAAQAAAAFCAAAAABHxhIHAAAAEUlEQVR4nGNg+P//PwM6AQQArWsL9QH3TjgAAAAASUVORK5CYII="
const paper_l = "iVBORw0KGgoAAAANSUhEUgAAAAYAAAAHCAAAAAAO+2MxAAAAFUlEQVR4nGP4BQYMQIiHAgII+9cvAFEAITXhqcX5AAAAAElFTkSuQmCC"

// The same letter, white on black with a margin.
const margin_l = "iVBORw0KGgoAAAANSUhEUgAAAAYAAAAHCAAAAAAO+2MxAAAAEklEQVR4nGNggIL/+CgggKkDAJ+RB/l0i3PdAAAAAElFTkSuQmCC"

// Runs an audit whose masks are 0.png, 1.png and so on, given here in base64. It's run again with
// them inside audit.json, which may only change what a message calls them.
fn check_on_stripe(job_text: Str, masks: [Str], check: fn(CommandResult)) {
  with_audit(job_text, () => {
    var inline_text = copy job_text
    for i, mask in masks {
      file = codec.from_base64(mask) else panic("it's base64")
      write_file("a/{i}.png", file)
      inline_text = inline_text.replace("{i}.png", data_url(file))
    }

    result = run_command("a")
    check(result)
    write_file("b/audit.json", inline_text)
    expect run_command("b")
      == CommandResult { ..result, stderr: result.stderr.replace("0.png", `the mask of "L"`) }
  })
}

fn failing_on_stripe(lines: [Str]) -> CommandResult {
  stdout = """
    {stripe}: {lines.join("\n  ")}

    {fixed_on_white}

    """
  CommandResult { exit_code: 1, stdout }
}

test "a mask with a black edge needs no setting" with scenarios {
  words = [word("L", "0.png", more: `"x": 1`)]
  stdout = """
    {stripe}: every word passes (lowest 21.00:1)

    Every word passes on every background.

    """
  check_on_stripe(audit_of([stripe], words, size: (8, 7)), [margin_l], result => {
    expect result == CommandResult { exit_code: 0, stdout }
  })
}

test "a black-on-white mask gets no verdict if nothing says which way round it is" with scenarios {
  (width, height, mask) = each((4, 5, tight_l), (8, 7, paper_l))
  check_on_stripe(audit_of([stripe], [white_l], size: (width, height)), [mask], result => {
    expect result.exit_code == 2 and result.stdout == ""
    expect result.stderr.starts_with("legible: 0.png: ") and result.stderr.contains(`set "letters"`)
  })
}

test "a dark mask has its letters measured" with scenarios {
  job_text = audit_of([stripe], [white_l], size: (4, 5), letters: "dark")
  check_on_stripe(job_text, [tight_l], result => {
    expect result == failing_on_stripe([
      "1 of 1 word fails",
      `"L" is under 4.50:1 at 5 of 8 pixels, down to 1.00:1 at (0, 0)`,
    ])
  })
}

test "off-white paper is measured too, and one word's setting isn't another's" with scenarios {
  words = [word("paper", "0.png", more: `"letters": "dark"`), word("margin", "1.png")]
  check_on_stripe(audit_of([stripe], words, size: (8, 7)), [paper_l, margin_l], result => {
    expect result == failing_on_stripe([
      "2 of 2 words fail",
      `"paper" is under 4.50:1 at 14 of 42 pixels, down to 1.00:1 at (0, 0)`,
      `"margin" is under 4.50:1 at 5 of 8 pixels, down to 1.00:1 at (1, 1)`,
    ])
  })
}

test "a word's own setting wins, and a mask with transparency heeds none" with scenarios {
  words = [
    word("soft", "0.png"),
    word("own", "1.png", more: `"letters": "light", "y": 5`),
    word("clear", "2.png", more: `"y": 10`),
  ]
  masks = [
    "iVBORw0KGgoAAAANSUhEUgAAAAQAAAAFCAAAAABHxhIHAAAAE0lEQVR4nGNg+Pf/PwPDf1QCCACtVAv0rFfY6AAAAABJRU5ErkJggg==",
    "iVBORw0KGgoAAAANSUhEUgAAAAQAAAAFCAAAAABHxhIHAAAAEElEQVR4nGP4zwAE6AQQAABLzQf5TpawpAAAAABJRU5ErkJggg==",
    "iVBORw0KGgoAAAANSUhEUgAAAAQAAAAFCAYAAABirU3bAAAAE0lEQVR4nGNgYGD4z4AGyBSAYwD5Wwf5RUn7YAAAAABJRU5ErkJggg==",
  ]
  check_on_stripe(audit_of([stripe], words, size: (4, 15), letters: "dark"), masks, result => {
    expect result == failing_on_stripe([
      "3 of 3 words fail",
      `"soft" is under 4.50:1 at 5 of 9 pixels, down to 1.00:1 at (0, 0)`,
      `"own" is under 4.50:1 at 5 of 8 pixels, down to 1.00:1 at (0, 5)`,
      `"clear" is under 4.50:1 at 5 of 8 pixels, down to 1.00:1 at (0, 10)`,
    ])
  })
}

test "a mask that's plainly the other way round is refused" with scenarios {
  job_text = audit_of([stripe], [white_l], size: (8, 7), letters: "dark")
  check_on_stripe(job_text, [margin_l], result => {
    expect result == CommandResult {
      exit_code: 2,
      stderr: "legible: 0.png: it looks light on black, but \"letters\" is \"dark\"\n",
    }
  })
}

test "letters are light or dark, and nothing else" with scenarios {
  value = each(
    `"Dark"`,
    `"black"`,
    `""`,
    "null",
    "true",
    "1",
    `["dark"]`,
    `{"dark": null}`,
    `{"dark": []}`,
  )
  before = each(`"words"`, `"color"`)
  job_text =
    audit_of([stripe], [white_l], size: (8, 7)).replace(before, "\"letters\": {value}, {before}")
  check_on_stripe(job_text, [margin_l], result => {
    expect result.exit_code == 2 and result.stdout == ""
    expect result.stderr.starts_with("legible: audit.json: ") and result.stderr.contains("letters")
  })
}

test "a 16-bit mask's faintest pixels are measured" with scenarios {
  with_audit(audit_of(["photo.png"], [hi]), () => {
    write_file("a/photo.png", plain_png(sketch([".#"])))
    write_file("a/word.png", deep_png(0, 2, 1, [0xffff, 200]))
    expect run_command("a").stdout.contains("at 1 of 2 pixels, down to 1.00:1 at (1, 0)")
  })
}

test "a 16-bit mask touches a pixel just if its sample isn't 0, in any channel" with scenarios {
  (kind, channels, channel) =
    each((u8(0), 1, 0), (u8(2), 3, each(0..3)), (u8(4), 2, 1), (u8(6), 4, 3))
  levels: [u16; 7] = [0, 1, 128, 255, 0, 256, 0xffff]
  var samples = List.filled(levels.size * channels, u16(0))
  for x, level in levels { samples[x * channels + channel] = level }
  with_audit(audit_of(["photo.png"], [hi]), () => {
    write_file("a/photo.png", plain_png(sketch([".###.##"])))
    write_file("a/word.png", deep_png(kind, 7, 1, samples))
    expect run_command("a").stdout.contains("at 5 of 5 pixels")
  })
}

test "a dark 16-bit mask's faintest pixels are measured" with scenarios {
  with_audit(audit_of(["photo.png"], [hi]).replace("light", "dark"), () => {
    write_file("a/photo.png", plain_png(sketch([".##"])))
    write_file("a/word.png", deep_png(0, 3, 1, [0, 0xfffe, 0xffff]))
    expect run_command("a").stdout.contains("at 1 of 2 pixels, down to 1.00:1 at (1, 0)")
  })
}

test "only a mask may be in another color space" with scenarios {
  linear = with_linear_gamma(plain_png(sketch(["##"])))
  (name, exit_code) = each(("word.png", u8(1)), ("photo.png", u8(2)))
  with_audit(audit_of(["photo.png"], [hi]), () => {
    write_file("a/{name}", linear)
    expect run_command("a").exit_code == exit_code
  })
}

test "a mask inside audit.json saves the pictures that its file does" with scenarios {
  url = data_url(plain_png(sketch(["##"])))
  with_audit(job, () => {
    result = run_command("a --out from-file")
    write_file("a/audit.json", job.replace("word.png", url))
    expect run_command("a --out inline") == result
    for name in ["1-photo-marked.png", "1-photo-fixed.png", "2-111-fixed.png"] {
      expect read_file_bytes("inline/{name}") is some(saved)
        and read_file_bytes("from-file/{name}") == saved
    }
  })
}

test "a bad mask inside audit.json is called by its word, and isn't printed" with scenarios {
  prefix = "data:image/png;base64,"
  (not_png, not_base64) = ("expected it to begin with {prefix}", "it isn't valid base64")
  (mask, why) = each(
    ("{prefix}iVBOR*w0KGgo", not_base64),
    (prefix + margin_l.replace("/", "_").replace("+", "-"), not_base64),
    (prefix + tight_l.trim_suffix("="), not_base64),
    ("{prefix}{margin_l[..76]}\\n{margin_l[76..]}", not_base64),
    ("{prefix} {margin_l}", not_base64),
    ("data:", not_png),
    ("data:image/jpeg;base64,{margin_l}", not_png),
    ("data:image/png,{margin_l}", not_png),
    ("data:word.png", not_png),
    (data_url("some other file"), "it isn't a PNG"),
    (prefix + margin_l[..40], "it's a damaged PNG: it ends too soon"),
    (copy prefix, "it's a damaged PNG: it ends too soon"),
  )
  with_audit(audit_of([stripe], [word("Broken", mask)], size: (8, 7)), () => {
    write_file("a/data:word.png", plain_png(sketch(["...", ".#.", "..."])))
    expect run_command("a")
      == CommandResult { exit_code: 2, stderr: "legible: the mask of \"Broken\": {why}\n" }
  })
}
