// Backgrounds and layers that could be read as a color or as a file.
import server/scenarios { CommandResult, run_command, write_file }
import ../helpers { plain_png, sketch }
import ../main { with_audit }
import ./audits { audit_of, dot }

test "a color's name is refused if it's also a file's" with scenarios {
  with_audit(audit_of(["snow"], [dot("Sale", "black")], size: (1, 1)), () => {
    write_file("a/snow", "any file\n")
    result = run_command("a")
    expect result.exit_code == 2 and result.stdout == "" and result.stderr.contains("./snow")
  })
}

// Each place where a background or a layer can be written, with NAME standing for it.
const paint_places = [
  `"size": [1, 1], "backgrounds": ["NAME"], WORDS`,
  `"size": [1, 1], "backgrounds": ["#fff", "NAME"], WORDS`,
  `"size": [1, 1], "backgrounds": ["#fff"], "layers": ["NAME"], WORDS`,
  `"backgrounds": ["NAME"], "screens": [{SCREEN}]`,
  `"backgrounds": [{"picture": "NAME"}], "screens": [{SCREEN}]`,
  `"backgrounds": ["#fff"], "layers": ["NAME"], "screens": [{SCREEN}]`,
  `"backgrounds": ["#fff"], "screens": [{"layers": ["NAME"], SCREEN}]`,
]

// Runs an audit of a black word, with a background or a layer in one of those places.
fn run_with_paint(place: Str, name: Str) -> CommandResult {
  fields = place
    .replace("SCREEN", `"name": "a", "size": [1, 1], WORDS`)
    .replace("NAME", name)
    .replace("WORDS", "\"words\": [{dot("Sale", "black")}]")
  write_file("a/audit.json", "\{\"ratio\": 4.5, {fields}}")
  run_command("a")
}

test "a picture with a color's name is never passed over, and can be named as offered"
    with scenarios {
  (place, name) = (each(paint_places), each("snow", "Red", "LIGHTBLUE", "transparent"))
  with_audit("", () => {
    write_file("a/{name}", plain_png(sketch(["."])))
    result = run_with_paint(place, name)
    expect result.exit_code == 2 and result.stdout == "" and result.stderr.contains("./{name}")
    expect run_with_paint(place, "./{name}").stdout.contains("down to 1.00:1")
  })
}

test "a color stays a color beside a folder, another name, or a file that isn't a color's name"
    with scenarios {
  place = each(paint_places)
  (name, file) = each(
    ("snow", "a/snow/notes.txt"),
    ("snow", "a/Snow"),
    ("snow", "a/snow.png"),
    ("snow", "snow"),
    ("snow", "a/black"),
    ("#eee", "a/#eee"),
    ("rgb(255 9 9)", "a/rgb(255 9 9)"),
  )
  with_audit("", () => {
    before = run_with_paint(place, name)
    write_file(file, plain_png(sketch(["."])))
    expect run_with_paint(place, name) == before
  })
}
