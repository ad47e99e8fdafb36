// What --out saves, what it never overwrites, and the old pictures that it names.
import file_details
import random
import server/scenarios { CommandResult, read_file_bytes, run_command, write_file }
import ../helpers { plain_png, sketch }
import ../main { with_audit }
import ../png
import ./audits { audit_of, block, dot, job, screens_job }

test "--out marks the backgrounds that fail, and shows the fix on all of them" with scenarios {
  with_audit(job, () => {
    result = run_command("a --out o")
    expect result.exit_code == 1
    expect result.stdout.ends_with(
      "\n\nSaved 1-photo-marked.png\nSaved 1-photo-fixed.png\nSaved 2-111-fixed.png\n"
    )
    fixed = png.decode(read_file_bytes("o/1-photo-fixed.png") else panic("it was saved"))
    expect fixed.row(0) == [0xffffffff, 0xffffffff, 0x767676ff, 0x767676ff]
    expect run_command("a --out o") == result
  })
}

test "pictures that can't be saved are lost output" with scenarios {
  with_audit(job, () => {
    write_file("o", "a file")
    expect run_command("a --out o").exit_code == 3
  })
}

test "--out never overwrites an input" with scenarios {
  with_audit(job.replace("word.png", "1-photo-fixed.png"), () => {
    mask = plain_png(sketch(["##"]))
    write_file("a/1-photo-fixed.png", mask)
    expect run_command("a --out a") == CommandResult {
      exit_code: 2,
      stderr: "legible: 1-photo-fixed.png: --out would overwrite it\n",
    }

    expect read_file_bytes("a/1-photo-fixed.png") == mask
  })
}

test "--out never overwrites a screen's own mask or layer, or a placed picture" with scenarios {
  name = "phone-2-111-fixed.png"
  (right, wrong) = each(
    ("./word.png", copy name),
    ("[]", "[\"{name}\"]"),
    (`"photo.png"`, "\{\"picture\": \"{name}\"}"),
  )
  with_audit(screens_job.replace(right, wrong).replace(`"y": 1,`, ""), () => {
    write_file("a/{name}", plain_png(sketch(["##", "##"])))
    expect run_command("a --out a")
      == CommandResult { exit_code: 2, stderr: "legible: {name}: --out would overwrite it\n" }
  })
}

test "--out names the pictures that an earlier run left, and keeps them" with scenarios {
  job_text = """
    \{"ratio": 7, "size": [2, 1], "backgrounds": ["#777"], "words": [
      \{"text": "Day", "mask": "{block(1, 1)}", "color": "white"},
      \{"text": "Night", "mask": "{block(1, 1)}", "x": 1, "color": "black"}]}
    """
  stdout = """
    #777: 2 of 2 words fail
      "Day" is under 7.00:1 at 1 of 1 pixels, down to 4.47:1 at (0, 0)
      "Night" is under 7.00:1 at 1 of 1 pixels, down to 4.68:1 at (1, 0)

    Faintest dark overlay:  none works
    Faintest light overlay: none works
    No one overlay fixes every word. Change a text color, or move a word.

    Saved 1-777-marked.png
    Not from this run: 1-777-fixed.png
    Not from this run: phone-2-snow-marked.png

    """
  kept = ["phone-2-snow-marked.png", "1-777-fixed.png", "logo.png", "older/1-777-fixed.png"]
  with_audit(job_text, () => {
    write_file("o/1-777-marked.png", "old\n")
    for name in kept { write_file("o/{name}", "old\n") }
    expect run_command("a --out o") == CommandResult { exit_code: 1, stdout }
    expect kept.all(name => scenarios.read_file("o/{name}") == "old\n")
  })
}

test "an old picture is named even if nothing is saved" with scenarios {
  stdout = """
    black: every word passes (lowest 21.00:1)

    Every word passes on every background.

    Not from this run: 1-black-marked.png

    """
  with_audit(audit_of(["black"], [dot("Sale")], size: (1, 1)), () => {
    write_file("a/black/notes.txt", "a folder\n")
    write_file("o/1-black-marked.png", "old\n")
    expect run_command("a --out o") == CommandResult { exit_code: 0, stdout }
  })
}

test "each picture in --out is either saved or named as old, and nothing else changes" (seed: u32)
    with scenarios {
  var rng = random.new(seed)
  stems = ["1-photo", "2-111", "10-photo", "phone-1-photo", "Z", "é", ""]
  var pictures = List<Text>(), others = List<Text>()
  for stem in stems {
    for kind in ["marked", "fixed"] {
      if rng.below(4) == 0 { pictures.push("{stem}-{kind}.png") }
      if rng.below(8) == 0 {
        others += [
          "{stem}{kind}.png",
          "{stem}-{kind}.PNG",
          "{stem}-{kind}.png.bak",
          "x{stem}-{kind}.png/a-fixed.png",
        ]
      }
    }
  }

  audits = [
    job,
    screens_job,
    audit_of(["#111"], [dot("Sale")], size: (1, 1))[..],
    job.replace(`"white", "ratio": 3`, `"black", "ratio": 7`)[..],
  ]
  with_audit(audits[rng.below(audits.size)], () => {
    fresh = run_command("a --out fresh")
    for name in pictures + others { write_file("o/{name}", "old") }
    stale = pictures.filter(name => read_file_bytes("fresh/{name}") is none).sorted()
    var stdout = copy fresh.stdout
    if not stale.is_empty() and not stdout.contains("\nSaved ") { stdout.add("\n") }
    for name in stale { stdout.add("Not from this run: {name}\n") }

    expect run_command("a --out o") == CommandResult { ..fresh, stdout }
    expect (stale + others).all(name => scenarios.read_file("o/{name}") == "old")
  })
}

test "an old picture's name can't add a line to the report" with scenarios {
  with_audit(job, () => {
    write_file("o/\nSaved a-fixed.png", "old")
    expect run_command("a --out o").stdout
      .ends_with("\nNot from this run: \u{fffd}Saved a-fixed.png\n")
  })
}

test "a folder that can't be listed gets a warning, and the same report and exit code"
    with scenarios {
  with_audit(job, () => {
    fresh = run_command("a --out o")
    file_details.chmod("o", 0o300)
    result = run_command("a --out o")
    expect result.exit_code == fresh.exit_code and result.stdout == fresh.stdout
    expect result.stderr.starts_with("legible: couldn't look for old pictures: ")
  })
}
