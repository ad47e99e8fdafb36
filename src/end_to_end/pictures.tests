// Backgrounds and layers that are pictures: their order, sizes, damage and Exif turns.
import random
import server/scenarios { CommandResult, read_file_bytes, run_command, write_file }
import ../color
import ../helpers { exif_with, plain_png, sketch, with_chunk }
import ../main { with_audit }
import ../plain_drawing { noise }
import ../png
import ./audits {
  audit_of, block, data_url, dot, fixed_on_white, hi, screen, small_jpeg, with_layers, word,
}

test "each background gets its own readings, in whatever order they finish" with scenarios {
  stdout = """
    0.png: every word passes (lowest 21.00:1)
    1.png: 1 of 1 word fails
      "Hi" is under 4.50:1 at 1 of 2 pixels, down to 3.94:1 at (0, 0)
    2.png: 1 of 1 word fails
      "Hi" is under 4.50:1 at 1 of 2 pixels, down to 1.00:1 at (1, 0)
    3.png: 1 of 1 word fails
      "Hi" is under 4.50:1 at 2 of 2 pixels, down to 3.94:1 at (0, 0)

    {fixed_on_white}

    """
  with_audit(audit_of(["0.png", "1.png", "2.png", "3.png"], [hi]), () => {
    for i, row in ["..#", "+.#", ".#.", "++"] { write_file("a/{i}.png", plain_png(sketch([row]))) }
    simulate(only: [], () => {
      expect run_command("a") == CommandResult { exit_code: 1, stdout }
    })
  })
}

test "the first bad background is reported, in whatever order they finish" with scenarios {
  with_audit(audit_of(["photo.png", "clear.png", "gone.png", "audit.json"], [hi]), () => {
    write_file("a/clear.png", plain_png(sketch(["..o"])))
    simulate(only: [], () => {
      result = run_command("a")
      expect result.exit_code == 2 and result.stdout == ""
      expect result.stderr.starts_with("legible: clear.png: it isn't opaque")
    })
  })
}

test "backgrounds of different sizes are each measured and saved at their own" with scenarios {
  with_audit(audit_of(["photo.png", "wide.png"], [hi]), () => {
    write_file("a/wide.png", plain_png(sketch(["#".repeat(70)])))
    expect run_command("a --out o").stdout.contains("wide.png: 1 of 1 word fails")
    fixed = png.decode(read_file_bytes("o/2-wide-fixed.png") else panic("it was saved"))
    expect fixed.pixels == List.filled(2, color.white) + List.filled(68, u32(0x767676ff))
  })
}

test "a picture layer goes under a later color, and translucent text goes over both"
    with scenarios {
  layer = "data:image/png;base64,iVBORw0KGgoAAAANSUhEUgAAAAMAAAABCAYAAAAb4BS0AAAAEklEQVR4nGNgYGA4AcRRQMwAAAjXASPoNOnzAAAAAElFTkSuQmCC"
  words = [word("Title", block(3, 1), more: `"ratio": 3`), word("Note", block(2, 1), "#ffffffb3")]
  job_text = with_layers(audit_of(["#e0d0a0"], words, size: (3, 1)), [layer, "#2040c050"])
  stdout = """
    #e0d0a0: 2 of 2 words fail
      "Title" is under 3.00:1 at 1 of 3 pixels, down to 2.50:1 at (2, 0)
      "Note" is under 4.50:1 at 1 of 2 pixels, down to 3.28:1 at (1, 0)

    Faintest dark overlay:  #0000003b, opacity 59/255 (23.2%)
    Faintest light overlay: none works
    Proposed: put #0000003b under the text. Measured again, every word passes (lowest 4.07:1).

    """
  with_audit(job_text, () => {
    expect run_command("a") == CommandResult { exit_code: 1, stdout }
  })
}

test "a word has to fit on every background, and not just the first" with scenarios {
  with_audit(audit_of(["photo.png", "dot.png"], [hi]), () => {
    write_file("a/dot.png", plain_png(sketch(["."])))
    expect run_command("a") == CommandResult {
      exit_code: 2,
      stderr: "legible: dot.png: \"Hi\" runs off its 1 by 1 pixels\n",
    }
  })
}

test "a PNG that's read from the disk in pieces is measured, and checked to its end"
    with scenarios {
  var rng = random.new(1)
  var photo = noise(edit rng, 300, 300)
  photo.pixels[299 * 300..][..2].copy_from([color.black, 0x777777ff])
  file = plain_png(photo, has_alpha: false)
  expect file.size > 1 << 18
  with_audit(audit_of(["photo.png"], [hi]).replace(`"color"`, `"y": 299, "color"`), () => {
    write_file("a/photo.png", file)
    expect run_command("a").stdout.contains("at 1 of 2 pixels, down to 4.47:1 at (1, 299)")
    write_file("a/photo.png", file[..file.size - 1])
    expect run_command("a") == CommandResult {
      exit_code: 2,
      stderr: "legible: photo.png: it's a damaged PNG: it ends too soon\n",
    }
  })
}

test "an animated PNG is refused, whatever it's used for" with scenarios {
  (still, white) = (plain_png(sketch(["..+"])), helpers.deflate([0, 255, 255, 255, 255]))
  frame_control = concat([[0, 0, 0, 0], [0, 0, 0, 1, 0, 0, 0, 1], [u8(0); 14]])
  (announced, end) =
    (with_chunk(still, "acTL", [0, 0, 0, 1, 0, 0, 0, 0]), helpers.chunk("IEND", []))
  animated = concat([
    announced[..announced.size - end.size],
    helpers.chunk("fcTL", frame_control),
    helpers.chunk("fdAT", concat([[0, 0, 0, 1], white])),
    end,
  ])
  name = each("photo.png", "layer.png", "word.png")
  with_audit(with_layers(audit_of(["photo.png"], [hi]), ["layer.png"]), () => {
    for each_name in ["photo.png", "layer.png"] { write_file("a/{each_name}", still) }
    write_file("a/{name}", animated)
    expect run_command("a") == CommandResult {
      exit_code: 2,
      stderr: "legible: {name}: it's animated, so save each frame as a picture of its own\n",
    }
  })
}

const sunset: [u8] = embed "../../demo/sunset.jpg"

test "a photograph that has lost a disk sector gets no verdict" with scenarios {
  var damaged = copy sunset
  damaged[2048..2560].fill(0)
  job_text = each(
    audit_of(["sunset.jpg"], [hi]),
    with_layers(audit_of(["photo.png"], [hi]), ["sunset.jpg"]),
    audit_of(["sunset.jpg"], screens: [
      screen("a", 1, 1, [dot("A")]),
      screen("b", 1, 1, [dot("B")]),
    ]),
  )
  with_audit(job_text, () => {
    write_file("a/sunset.jpg", damaged)
    expect run_command("a") == CommandResult {
      exit_code: 2,
      stderr: "legible: sunset.jpg: it's a damaged JPEG: it has leftover compressed data\n",
    }
  })
}

// A black pixel and then a white one, as they're stored.
fn png_with_exif(exif: [u8]) -> List<u8> { with_chunk(plain_png(sketch([".#"])), "eXIf", exif) }

test "a turn that's stored in 32 bits is refused, in either byte order" with scenarios {
  exif = exif_with(is_little: each(true, false), 4, 1, [0, 0, 0, 3])
  with_audit(audit_of([data_url(png_with_exif(exif))], [dot("Hi")]), () => {
    result = run_command("a")
    expect result.exit_code == 2 and result.stdout == ""
    expect result.stderr.starts_with("legible: background 1: ") and result.stderr.contains("Exif")
  })
}

test "an orientation of 0 or 1 in 32 bits is no turn, and one in 16 bits is obeyed" with scenarios {
  notes = [
    exif_with(is_little: true, 4, 1, [0, 0, 0, 1]),
    exif_with(is_little: false, 4, 1, [0, 0, 0, 0]),
    exif_with(is_little: true, 3, 1, [0, 3]),
    exif_with(is_little: false, 3, 1, [0, 3]),
  ]
  stdout = """
    background 1: every word passes (lowest 21.00:1)
    background 2: every word passes (lowest 21.00:1)
    background 3: 1 of 1 word fails
      "Hi" is under 4.50:1 at 1 of 1 pixels, down to 1.00:1 at (0, 0)
    background 4: 1 of 1 word fails
      "Hi" is under 4.50:1 at 1 of 1 pixels, down to 1.00:1 at (0, 0)

    {fixed_on_white}

    """
  urls = notes.map(exif => data_url(png_with_exif(exif)))
  with_audit(audit_of(urls, [dot("Hi")]), () => {
    expect run_command("a") == CommandResult { exit_code: 1, stdout }
  })
}

test "an orientation that's unclear is refused, whatever the picture is used for" with scenarios {
  exif = exif_with(is_little: false, 3, 2, [0, 1])
  note = concat([[0xff, 0xe1], u16(exif.size + 8).be_bytes(), "Exif", [0, 0], exif])
  (name, file) = each(
    (each("photo", "layer", "word.png"), png_with_exif(exif)),
    (each("photo", "layer"), concat([small_jpeg[..2], note, small_jpeg[2..]])),
  )
  job_text =
    each(audit_of(["photo"], [hi]), audit_of(["photo"], screens: [screen("a", 2, 1, [hi])]))
  with_audit(with_layers(job_text, ["layer"]), () => {
    for each_name in ["photo", "layer"] { write_file("a/{each_name}", png_with_exif([])) }
    write_file("a/{name}", file)
    result = run_command("a")
    expect result.exit_code == 2 and result.stdout == ""
    expect result.stderr.contains(" {name}: ") and result.stderr.contains("Exif")
  })
}
