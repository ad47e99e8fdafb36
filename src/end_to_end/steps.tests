// The overlay in an audit's steps.
import server/scenarios { CommandResult, read_file_bytes, run_command, write_file }
import ../main { with_audit }
import ../png
import ./audits { audit_of, block, dot, job, screen, screens_job, with_layers }

test "a step whose opacity is just the proposal's is enough" with scenarios {
  stdout = """
    #d7d7d7: 1 of 1 word fails
      "Sale" is under 4.50:1 at 1 of 1 pixels, down to 1.43:1 at (0, 0)

    Faintest dark overlay:  #00000073, opacity 115/255 (45.1%)
    Faintest light overlay: none works
    Proposed: put #00000073 under the text. Measured again, every word passes (lowest 4.54:1).
    In steps of 5%: rgb(0 0 0 / 45%).

    """
  with_audit(audit_of(["#d7d7d7"], [dot("Sale")], size: (1, 1), step: "5"), () => {
    expect run_command("a") == CommandResult { exit_code: 1, stdout }
  })
}

test "a light overlay is given in steps too" with scenarios {
  stdout = """
    #203050: 1 of 1 word fails
      "Sale" is under 7.00:1 at 1 of 1 pixels, down to 1.60:1 at (0, 0)

    Faintest dark overlay:  none works
    Faintest light overlay: #ffffff7e, opacity 126/255 (49.5%)
    Proposed: put #ffffff7e under the text. Measured again, every word passes (lowest 7.06:1).
    In steps of 25%: rgb(255 255 255 / 50%).

    """
  job_text = audit_of(["#203050"], [dot("Sale", "black")], size: (1, 1), ratio: "7", step: "25")
  with_audit(job_text, () => {
    expect run_command("a") == CommandResult { exit_code: 1, stdout }
  })
}

test "a step adds nothing if every word passes" with scenarios {
  stdout = """
    #123: every word passes (lowest 16.14:1)

    Every word passes on every background.

    """
  with_audit(audit_of(["#123"], [dot("Sale")], size: (1, 1), step: "5"), () => {
    expect run_command("a") == CommandResult { exit_code: 0, stdout }
  })
}

test "no step works if no overlay does" with scenarios {
  job_text = """
    \{"ratio": 7, "step": 20, "size": [2, 1], "backgrounds": ["#777"], "words": [
      \{"text": "Day", "mask": "{block(1, 1)}", "color": "white"},
      \{"text": "Night", "mask": "{block(1, 1)}", "color": "black", "x": 1}]}
    """
  stdout = """
    #777: 2 of 2 words fail
      "Day" is under 7.00:1 at 1 of 1 pixels, down to 4.47:1 at (0, 0)
      "Night" is under 7.00:1 at 1 of 1 pixels, down to 4.68:1 at (1, 0)

    Faintest dark overlay:  none works
    Faintest light overlay: none works
    No one overlay fixes every word. Change a text color, or move a word.
    In steps of 20%: none works.

    """
  with_audit(job_text, () => {
    expect run_command("a") == CommandResult { exit_code: 1, stdout }
  })
}

test "a step is a whole percentage that divides 100" with scenarios {
  step = each("15", "null", "0", "-5", "200", "2.5", `"5"`, `"5%"`, "true", "[5]", "1e30")
  with_audit(audit_of(["#123"], [dot("Sale")], size: (1, 1), step: step), () => {
    result = run_command("a")
    expect result.exit_code == 2 and result.stdout == "" and result.stderr.contains("step")
  })
}

test "every step adds one line, and changes nothing else" with scenarios {
  (step, percent) =
    each((1, 54), (2, 54), (4, 56), (5, 55), (10, 60), (20, 60), (25, 75), (50, 100), (100, 100))
  with_audit(job, () => {
    plain = run_command("a")
    write_file("a/audit.json", job.replace(`"size"`, "\"step\": {step}, \"size\""))
    stdout = "{plain.stdout}In steps of {step}%: rgb(0 0 0 / {percent}%).\n"
    expect run_command("a") == CommandResult { ..plain, stdout }
  })
}

// Two words on one color. White and black words on white both pass only at 137 and 138.
table Clash | ground: Str | first: (Str, Str) | second: (Str, Str) | step: Int | proposed: Str
    | given: Str {
  broken      | "white" | ("white", "4.5") | ("black", "4.5") | 5  | "#00000089" | "none works"
  just_fits   | "white" | ("white", "4.5") | ("black", "4.5") | 2  | "#00000089" | "rgb(0 0 0 / 54%)"
  later_step  | "white" | ("white", "3")   | ("#505050", "2") | 20 | "#0000006b" | "rgb(0 0 0 / 100%)"
  other_color | "gray"  | ("white", "2.3") | ("#707070", "2") | 25 | "#ffffff4a" | "rgb(0 0 0 / 50%)"
  tie         | "gray"  | ("#787878", "2") | ("#787878", "2") | 25 | "#ffffff5e" | "rgb(255 255 255 / 50%)"
}

fn Clash.words(self) -> List<Text> {
  [@first, @second].map(((ink, ratio)) => dot("Hi", ink, "\"ratio\": {ratio}"))
}

fn Clash.job(self) -> Text {
  audit_of([@ground], @words(), size: (1, 1), ratio: "21", step: "{@step}")
}

test "a step that would break a word is never given" with scenarios {
  clash = each(Clash.all)
  with_audit(clash.job(), () => {
    result = run_command("a")
    expect result.exit_code == 1 and result.stdout.contains("Proposed: put {clash.proposed} ")
    expect result.stdout.ends_with("\nIn steps of {clash.step}%: {clash.given}.\n")
    if clash.given == "none works" { return }

    write_file("a/audit.json", with_layers(clash.job(), [clash.given]))
    expect run_command("a").exit_code == 0
  })
}

test "each screen that needs an overlay gets its own in steps" with scenarios {
  photo = "data:image/png;base64,iVBORw0KGgoAAAANSUhEUgAAAAMAAAABCAIAAACUgoPjAAAAEklEQVR4nGNYuXKliIjIhw8fABauBQh1I+PpAAAAAElFTkSuQmCC"
  screens = [
    screen("phone", 1, 1, [dot("Chase")], `"position": [0, 50]`),
    screen("tablet", 1, 1, [dot("Chase")], `"position": [50, 50]`),
    screen("desktop", 1, 1, [dot("Chase")], `"position": [100, 50]`),
  ]
  job_text = audit_of([photo], screens: screens, step: "10")
  stdout = """
    background 1 on phone: 1 of 1 word fails
      "Chase" is under 4.50:1 at 1 of 1 pixels, down to 2.35:1 at (0, 0)
    background 1 on tablet: every word passes (lowest 18.42:1)
    background 1 on desktop: 1 of 1 word fails
      "Chase" is under 4.50:1 at 1 of 1 pixels, down to 1.13:1 at (0, 0)

    phone alone needs #0000004d (30.2%), set by "Chase" on background 1. In steps of 10%: rgb(0 0 0 / 30%).
    tablet alone needs no overlay.
    desktop alone needs #00000082 (51.0%), set by "Chase" on background 1. In steps of 10%: rgb(0 0 0 / 60%).

    Faintest dark overlay:  #00000082, opacity 130/255 (51.0%)
    Faintest light overlay: none works
    Proposed: put #00000082 under the text. Measured again, every word passes (lowest 4.54:1).
    In steps of 10%: rgb(0 0 0 / 60%).

    """
  with_audit(job_text, () => {
    expect run_command("a") == CommandResult { exit_code: 1, stdout }
  })
}

test "screens that need the same overlay can need different steps" with scenarios {
  low = `"ratio": 2`
  screens = [
    screen("phone", 1, 1, [dot("Menu", more: low), dot("Title"), dot("Credit", "#505050", low)]),
    screen("desktop", 1, 1, [dot("Title")]),
  ]
  job_text = audit_of(["#eee", "white"], screens: screens, ratio: "3", step: "20")
  stdout = """
    #eee on phone: 2 of 3 words fail
      "Menu" is under 2.00:1 at 1 of 1 pixels, down to 1.16:1 at (0, 0)
      "Title" is under 3.00:1 at 1 of 1 pixels, down to 1.16:1 at (0, 0)
    white on phone: 2 of 3 words fail
      "Menu" is under 2.00:1 at 1 of 1 pixels, down to 1.00:1 at (0, 0)
      "Title" is under 3.00:1 at 1 of 1 pixels, down to 1.00:1 at (0, 0)
    #eee on desktop: 1 of 1 word fails
      "Title" is under 3.00:1 at 1 of 1 pixels, down to 1.16:1 at (0, 0)
    white on desktop: 1 of 1 word fails
      "Title" is under 3.00:1 at 1 of 1 pixels, down to 1.00:1 at (0, 0)

    phone alone needs #0000006b (42.0%), set by "Title" on white. In steps of 20%: rgb(0 0 0 / 100%).
    desktop alone needs #0000006b (42.0%), set by "Title" on white. In steps of 20%: rgb(0 0 0 / 60%).

    Faintest dark overlay:  #0000006b, opacity 107/255 (42.0%)
    Faintest light overlay: none works
    Proposed: put #0000006b under the text. Measured again, every word passes (lowest 2.33:1).
    In steps of 20%: rgb(0 0 0 / 100%).

    """
  with_audit(job_text, () => {
    expect run_command("a") == CommandResult { exit_code: 1, stdout }
  })
}

test "a screen is never given a step that would break one of its words" with scenarios {
  clash = each(Clash.all)
  screens = [screen("a", 1, 1, clash.words()), screen("b", 1, 1, [dot("Fog", "gray")])]
  with_audit(audit_of([clash.ground], screens: screens, ratio: "21", step: "{clash.step}"), () => {
    stdout = run_command("a").stdout
    expect stdout.contains(
      " on {clash.ground}. In steps of {clash.step}%: {clash.given}.\nb alone has no overlay that works.\n"
    )
    expect stdout.ends_with("or move a word.\nIn steps of {clash.step}%: none works.\n")
  })
}

test "--out with a step names the same pictures" with scenarios {
  stdout = """
    #333: every word passes (lowest 12.63:1)
    #d8d8d8: 1 of 1 word fails
      "Sale" is under 4.50:1 at 1 of 1 pixels, down to 1.42:1 at (0, 0)

    Faintest dark overlay:  #00000074, opacity 116/255 (45.5%)
    Faintest light overlay: none works
    Proposed: put #00000074 under the text. Measured again, every word passes (lowest 4.54:1).
    In steps of 5%: rgb(0 0 0 / 50%).

    Saved 1-333-fixed.png
    Saved 2-d8d8d8-marked.png
    Saved 2-d8d8d8-fixed.png

    """
  with_audit(audit_of(["#333", "#d8d8d8"], [dot("Sale")], size: (1, 1), step: "5"), () => {
    expect run_command("a --out o") == CommandResult { exit_code: 1, stdout }
  })
}

test "fixed pictures show the overlay in steps for all screens" with scenarios {
  with_audit(screens_job, () => {
    _ = run_command("a --out plain")
    write_file("a/audit.json", screens_job.replace(`"screens"`, `"step": 20, "screens"`))
    expect run_command("a --out o").stdout.contains("\nIn steps of 20%: rgb(0 0 0 / 60%).\n")
    fixed = png.decode(read_file_bytes("o/desktop-1-photo-fixed.png") else panic("it was saved"))
    expect fixed.row(1) == List.filled(4, u32(0x333333ff)) + List.filled(4, u32(0x666666ff))
    marked = read_file_bytes("o/phone-1-photo-marked.png") else panic("it was saved")
    expect read_file_bytes("plain/phone-1-photo-marked.png") == marked
  })
}

test "there's no fixed picture if no step works" with scenarios {
  with_audit(Clash.broken.job(), () => {
    expect run_command("a --out o").stdout.ends_with("none works.\n\nSaved 1-white-marked.png\n")
    expect read_file_bytes("o/1-white-fixed.png") is none
  })
}

test "the proposal is still reported if no step works, and only the marks are saved"
    with scenarios {
  words = [dot("Day"), dot("Night", "black", `"x": 1`)]
  job_text = audit_of(["white"], words, size: (2, 1), step: "5")
  stdout = """
    white: 1 of 2 words fails
      "Day" is under 4.50:1 at 1 of 1 pixels, down to 1.00:1 at (0, 0)

    Faintest dark overlay:  #00000089, opacity 137/255 (53.8%)
    Faintest light overlay: none works
    Proposed: put #00000089 under the text. Measured again, every word passes (lowest 4.54:1).
    In steps of 5%: none works.

    Saved 1-white-marked.png

    """
  with_audit(job_text, () => {
    expect run_command("a --out o") == CommandResult { exit_code: 1, stdout }
  })
}
