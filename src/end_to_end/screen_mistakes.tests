// Bad input in an audit with screens.
import server/scenarios { CommandResult, run_command, write_file }
import ../helpers { plain_png, sketch, with_changed_stream }
import ../main { with_audit }
import ./audits { audit_of, block, data_url, dot, hi, job, screen, screens_job, with_layers, word }

// Makes one change to the audit with screens, and passes `check` the message that refuses it.
fn check_refused(right: Str, wrong: Str, check: fn(Str)) {
  expect screens_job.contains(right)
  with_audit(screens_job.replace(right, wrong), () => {
    write_file("a/clear.png", plain_png(sketch(["....o"])))
    result = run_command("a")
    expect result.exit_code == 2 and result.stdout == ""
    check(result.stderr)
  })
}

test "a mistake in one screen names it, and no other" with scenarios {
  (right, wrong, why) = each(
    ("[70, 50]", "[101, 50]", "position"),
    ("[70, 50]", "[70, -1]", "position"),
    ("[70, 50]", "[70.5, 50]", "position"),
    ("[70, 50]", "[70]", "position"),
    ("[70, 50]", "[70, 50, 0]", "position"),
    ("[70, 50]", "null", "position"),
    ("[2, 2]", "[2, 0]", "can't be 0"),
    ("[2, 2]", "[65536, 2]", "size"),
    ("[2, 2]", "[1, 2]", `"small" runs off its 1 by 2 pixels`),
    (`"size": [2, 2],`, "", "size"),
    (`"size": [2, 2],`, `"size": [2, 2], "size": [2, 2],`, "size"),
    (`"layers": []`, `"ratio": 3`, "isn't allowed here"),
    ("[]", "null", "layers"),
    ("[]", `["gone.png"]`, "a/gone.png: no such file or folder"),
    ("[]", `["#0001", "data:"]`, "layer 2: expected it to begin with"),
    ("[]", `["photo.png"]`, "photo.png: it isn't 2 by 2 pixels, and layers aren't scaled"),
    ("#fff", "#ffg", "color"),
    ("./word.png", "blank.png", "blank.png: it has no letter pixels"),
    (`{"text": "small", "mask": "./word.png", "y": 1, "color": "#fff"}`, "", "there are no words"),
  )
  check_refused(right, wrong, message => {
    expect message.starts_with(`legible: screen "phone": `) and message.contains(why)
    expect not message.contains("desktop")
  })
}

test "a screen's name is 1 to 20 small letters and digits" with scenarios {
  name = each("", "Phone", "my-phone", "../x", "téléphone", "a".repeat(21))
  check_refused("phone", name, message => {
    expect message.starts_with("legible: screen \"{name}\": ") and message.contains("a-z and 0-9")
  })
}

test "the longest name and the furthest positions are allowed" with scenarios {
  with_audit(screens_job.replace("phone", "az09".repeat(5)).replace("[70, 50]", "[100, 0]"), () => {
    expect run_command("a").exit_code == 1
  })
}

test "a screen can't have a step of its own" with scenarios {
  check_refused(`"layers": []`, `"step": 5`, message => {
    expect message.starts_with(`legible: screen "phone": `)
      and message.contains("isn't allowed here")
  })
}

test "anything else that's wrong in an audit with screens is bad input" with scenarios {
  (screens, photo) = (`"screens"`, `"photo.png"`)
  (right, wrong, why) = each(
    ("phone", "desktop", "two screens are called desktop"),
    (`"name": "phone",`, "", "screens[1].name"),
    (screens, `"size": [4, 2], "screens"`, "size and words go inside each screen"),
    (screens, `"size": null, "screens"`, "size and words go inside each screen"),
    (screens, `"words": [], "screens"`, "size and words go inside each screen"),
    (screens, `"words": null, "screens"`, "words"),
    (screens, `"position": [0, 0], "screens"`, "isn't allowed here"),
    (screens, `"layers": ["photo.png"], "screens"`, `screen "desktop": photo.png: it isn't 8 by 4`),
    (screens, `"layers": [{"picture": "photo.png"}], "screens"`, "layers[0]"),
    (screens_job[screens_job.find_bytes(screens) else 0..], `"screens": []}`, "no screens"),
    (photo, `{"picture": "photo.png", "position": [0, 101]}`, "backgrounds[0].position"),
    (photo, `{"picture": "photo.png", "position": null}`, "backgrounds[0].position"),
    (photo, `{"picture": "photo.png", "size": [4, 2]}`, "backgrounds[0]"),
    (photo, `{"position": [0, 0]}`, "backgrounds[0].picture"),
    (photo, `{"picture": "red", "position": [0, 0]}`, "can't be a color or a gradient"),
    (photo, `"clear.png"`, "clear.png: it isn't opaque"),
    ("#111", "#1118", "#1118: it isn't opaque"),
  )
  check_refused(right, wrong, message => { expect message.contains(why) })
}

test "a word that runs off one screen names it" with scenarios {
  job_text = """
    \{"ratio": 4.5, "backgrounds": [
      "data:image/png;base64,iVBORw0KGgoAAAANSUhEUgAAAAQAAAACCAIAAADwyuo0AAAAC0lEQVR4nGNgwAUAABoAAbw84EEAAAAASUVORK5CYII="
    ], "screens": [
      \{"name": "desktop", "size": [4, 2], "words": [
        \{"text": "Wide", "mask": "{block(3, 1)}", "color": "white"}]},
      \{"name": "phone", "size": [2, 2], "words": [
        \{"text": "Wide", "mask": "{block(3, 1)}", "color": "white"}]}]}
    """
  stderr = "legible: screen \"phone\": \"Wide\" runs off its 2 by 2 pixels\n"
  with_audit(job_text, () => {
    expect run_command("a") == CommandResult { exit_code: 2, stderr }
  })
}

test "every screen's masks are read before any layer or background" with scenarios {
  screens = [
    screen("phone", 1, 1, [dot("Fine")], `"layers": ["missing.png"]`),
    screen("desktop", 1, 1, [dot("Fine"), word("Blank", data_url(plain_png(sketch([" "]))))]),
  ]
  stderr = "legible: screen \"desktop\": the mask of \"Blank\": it has no letter pixels\n"
  with_audit(with_layers(audit_of(["gone.png"], screens: screens), ["lost.png"]), () => {
    expect run_command("a") == CommandResult { exit_code: 2, stderr }
  })
}

test "the audit's layers are read before a screen's own, and even if no screen uses them"
    with scenarios {
  phone = screen("phone", 1, 1, [dot("Fine")], each(`"layers": []`, `"layers": ["missing.png"]`))
  stderr = "legible: a/lost.png: no such file or folder\n"
  with_audit(with_layers(audit_of(["black"], screens: [phone]), ["lost.png"]), () => {
    expect run_command("a") == CommandResult { exit_code: 2, stderr }
  })
}

test "damage is an error even where it's cropped away" with scenarios {
  tall = plain_png(sketch(List.filled(40, "..")))
  damaged = with_changed_stream(tall, (edit stream) => { stream[stream.size - 6] ^= 1 })
  with_audit(screens_job, () => {
    write_file("a/photo.png", damaged)
    result = run_command("a")
    expect result.exit_code == 2 and result.stderr.starts_with("legible: photo.png: ")
  })
}

test "transparency is an error even where it's cropped away" with scenarios {
  job_text = """
    \{"ratio": 4.5, "backgrounds": [
      "black",
      "data:image/png;base64,iVBORw0KGgoAAAANSUhEUgAAAAMAAAABCAYAAAAb4BS0AAAAD0lEQVR4nGNgYGD4D8UNAA5/An+5HK9dAAAAAElFTkSuQmCC"
    ], "screens": [
      \{"name": "phone", "size": [1, 1], "position": [0, 0], "words": [
        \{"text": "Go", "mask": "{block(1, 1)}", "color": "white"}]}]}
    """
  stderr =
    "legible: background 2: it isn't opaque, so list it in \"layers\", over what shows through it\n"
  with_audit(job_text, () => {
    expect run_command("a") == CommandResult { exit_code: 2, stderr }
  })
}

test "without screens, what belongs to them is bad input" with scenarios {
  (right, wrong) = each(
    (`"photo.png"`, `{"picture": "photo.png", "position": [0, 0]}`),
    (`"words"`, `"screens": null, "words"`),
  )
  with_audit(job.replace(right, wrong), () => {
    result = run_command("a")
    expect result.exit_code == 2 and result.stderr.contains("screens")
  })
}

test "without screens, a null size or ratio is still one that's left out" with scenarios {
  nulls = audit_of(["photo.png"], [hi])
    .replace(`"words"`, `"size": null, "words"`)
    .replace(`"color"`, `"ratio": null, "color"`)
  with_audit(nulls, () => { expect run_command("a").exit_code == 1 })
}
