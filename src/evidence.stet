// Saves the pictures that show the findings.
import cores
import io
import ./area { Area }
import ./audit { Audit }
import ./background { Background }
import ./bad_input { reading_picture }
import ./color { Rgba }
import ./findings { Findings }
import ./layout { Layout }
import ./measure { Reading }
import ./out_folder { check_not_inputs, fixed_ending, marked_ending }
import ./per_size { PerSize }
import ./picture { Side }
import ./png_write
import ./preview { Lettering, Preview }
import ./scene { Scene }

// `failing` says which words fail under the overlay.
data Shot { file_name: Text, overlay: Rgba, failing: List<Bool> }

// Marks each background that has a failure, and shows the overlay to ship on every background.
// Returns the names of the files.
pub fn save(audit: Audit, findings: Findings, folder: Path, out: Path) -> List<Text> {
  // Nothing is written until the names have been checked against the audit's own files.
  claim before io.save_with(_, _) { check_not_inputs returned _ }

  // Each layout has a list of shots for each background.
  (layouts, count, to_ship) = (audit.layouts(), audit.backgrounds.size, findings.to_ship())
  plans = List.filled_by(layouts.size, n => List.filled_by(count, i => {
    prefix = if layouts[n].screen_name is some(name) { "{name}-" } else { "" }
    stem = "{prefix}{i + 1}-{slug(audit.backgrounds[i].name)}"
    plan(stem, findings.readings.chunk(n, count)[i], to_ship)
  }))

  names = plans.flatten().flatten().map(shot => shot.file_name)
  check_not_inputs(audit.files, folder, out, names)
  io.make_folders(out)
  if names.is_empty() { return names }

  letterings = layouts.map(layout => Lettering.of(layout.words))
  var scenes = List<PerSize<Scene>>()
  for layout in layouts { scenes.push(PerSize.of(audit, folder, layout, whole_scene)) }
  pictured = List.filled_by(count, i => i).filter(i => plans.any(shots => not shots[i].is_empty()))
  _ = cores.map(pictured, i => {
    entry = audit.backgrounds[i]
    for n, background in audit.open(folder, entry) {
      shots = plans[n][i]
      if shots.is_empty() { continue }
      size = layouts[n].size_of(background, entry.name)
      reading_picture(entry.name, () => scenes[n].use(size, whole_scene, scene => {
        save_shots(background, scene, letterings[n], shots, out)
      }))
    }
  })

  names
}

// The pictures to save of one background with one layout.
fn plan(stem: Str, readings: [Reading], to_ship: Rgba?) -> List<Shot> {
  var shots = List<Shot>()
  failing = readings.map(reading => reading.failing > 0)
  if failing.has(true) {
    shots.push(Shot { file_name: "{stem}{marked_ending}", overlay: color.clear, failing })
  }

  if to_ship is some(overlay) {
    shots.push(Shot {
      file_name: "{stem}{fixed_ending}",
      overlay,
      failing: List.filled(readings.size, false),
    })
  }

  shots
}

fn whole_scene(layout: Layout, width: Side, height: Side) -> Scene {
  Scene.of(layout.layers, width, height, Area.everything(width))
}

// A background's two pictures are written side by side, so that it's only decoded once.
fn save_shots(
  background: Background,
  scene: Scene,
  lettering: Lettering,
  shots: [Shot],
  out: Path,
) {
  io.save_with("{out}/{shots[0].file_name}", durable: false, add_first => {
    if shots.size == 1 {
      return draw_shots(background, scene, lettering, shots, (_, bytes) => add_first(bytes))
    }

    io.save_with("{out}/{shots[1].file_name}", durable: false, add_second => {
      draw_shots(background, scene, lettering, shots, (i, bytes) => if i == 0 {
        add_first(bytes)
      } else {
        add_second(bytes)
      })
    })
  })
}

// Passes `write` the index of a shot, and the next bytes of its file.
fn draw_shots(
  background: Background,
  scene: Scene,
  lettering: Lettering,
  shots: [Shot],
  write: fn(Int, [u8]) fails io.Error,
) {
  (width, height) = (scene.width, scene.height)
  previews =
    shots.map(shot => Preview { width, height, overlay: shot.overlay, failing: shot.failing })
  var writers = shots.map(_ => png_write.Writer.new(width, height))
  background.draw(scene, (y, row) => {
    for i, preview in previews {
      preview.draw(lettering, y, row, edit writers[i].next_row())
      writers[i].add_row(bytes => write(i, bytes))
    }
  })
}

const separators = ascii_set_where(c => not c.is_letter() and not c.is_digit())

// The first few words of a background's name, which is safe in a file's name.
fn slug(background: Str) -> Text {
  var words = List<Text>()
  for word in background.split_in(separators) {
    if not word.is_empty() and word.is_ascii() { words.push(word.first_bytes(20)) }
  }

  if words.last() is some(last) and ["png", "jpg", "jpeg"].has(last.lower_ascii()) {
    _ = words.pop()
  }

  if words.is_empty() { "background" } else { words.first_items(4).join("-") }
}

expect slug("photos/Beach 2.JPG") == "photos-Beach-2"
expect slug("linear-gradient(to right, red, blue)") == "linear-gradient-to-right"
expect slug("海.png") == "background"
