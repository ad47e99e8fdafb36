// Saves the pictures that show the findings.
import cores
import io
import ./audit { Audit }
import ./color { Rgba }
import ./findings { Findings }
import ./png_write
import ./preview

data Shot { file_name: Text, overlay: Rgba }

// Marks each background that has a failure, and shows the proposed overlay on every background.
// Returns the names of the files.
pub fn save(audit: Audit, findings: Findings, folder: Path, out: Path) -> List<Text> {
  proposal = findings.proposal()
  plans = List
    .filled_by(audit.backgrounds.size, i => {
      stem = "{i + 1}-{slug(audit.backgrounds[i])}"
      var shots = List<Shot>()
      if audit.on(i, findings.readings).any(reading => reading.failing > 0) {
        shots.push(Shot { file_name: "{stem}-marked.png", overlay: color.clear })
      }

      if proposal is some(fix) {
        shots.push(Shot { file_name: "{stem}-fixed.png", overlay: fix.color() })
      }

      (i, shots)
    })
    .filter(((_, shots)) => not shots.is_empty())

  names = plans.flat_map(((_, shots)) => shots.map(shot => shot.file_name))
  for name in names { audit.check_not_input(folder, "{out}/{name}") }
  io.make_folders(out)
  _ = cores.map(plans, ((i, shots)) => {
    scene = audit.load_scene(folder, audit.backgrounds[i])
    for shot in shots {
      io.save(
        "{out}/{shot.file_name}",
        png_write.encode(preview.draw(scene, audit.words, shot.overlay)),
        durable: false,
      )
    }
  })

  names
}

const separators = ascii_set_where(c => not c.is_letter() and not c.is_digit())

// The first few words of a background's name, which is safe in a file's name.
fn slug(background: Str) -> Text {
  var words = List<Text>()
  for word in background.split_in(separators) {
    if not word.is_empty() and word.is_ascii() { words.push(word.first_bytes(20)) }
  }

  if words.last() is some(last) and ["png", "jpg", "jpeg"].has(last.lower_ascii()) {
    _ = words.pop()
  }

  if words.is_empty() { "background" } else { words.first_items(4).join("-") }
}

expect slug("photos/Beach 2.JPG") == "photos-Beach-2"
expect slug("linear-gradient(to right, red, blue)") == "linear-gradient-to-right"
expect slug("海.png") == "background"
