// Draws the words on a scene, and marks whatever fails.
import ./audit { Word }
import ./color { Rgba, blend }
import ./mask { Bounds }
import ./measure { ratio_at }
import ./picture { Picture }
import ./scene { Scene }

const marker: Rgba = 0xff00c8ff

// Each failing pixel gets the marker's color, and each failing word gets a box.
pub fn draw(scene: Scene, words: [Word], overlay: Rgba) -> Picture {
  var picture = scene.draw(overlay)
  var failures = List<Int>(), boxes = List<Bounds>()

  // Words may overlap, so all of them are judged before any is drawn.
  for word in words {
    earlier = failures.size
    for run in word.mask.runs {
      start = run.y * picture.width + run.x
      for at in start..start + run.length {
        if ratio_at(picture.pixels[at], color.clear, word.ink) < word.required { failures.push(at) }
      }
    }

    if failures.size > earlier { boxes.push(word.mask.bounds) }
  }

  for box in boxes { draw_box(edit picture, box) }
  for word in words { draw_word(edit picture, word) }
  for at in failures { picture.pixels[at] = marker }
  picture
}

fn draw_word(edit picture: Picture, word: Word) {
  var index = 0
  for run in word.mask.runs {
    start = run.y * picture.width + run.x
    for edit pixel in picture.pixels[start..start + run.length] {
      opacity = (Int(color.alpha(word.ink)) * word.mask.coverage[index] + 127) / 255
      pixel = blend(pixel, color.with_alpha(word.ink, u8(opacity)))
      index += 1
    }
  }
}

// The box has a white edge and a black one, so that it shows on any picture.
fn draw_box(edit picture: Picture, bounds: Bounds) {
  unit = max(picture.width, picture.height).ceil_div(1200)
  for ring, shade in [color.black, marker, marker, color.white] {
    for gap in (3 + ring) * unit..(4 + ring) * unit {
      (left, top, right, bottom) =
        (bounds.left - gap, bounds.top - gap, bounds.right + gap, bounds.bottom + gap)
      fill(edit picture, Bounds { left, top, right, bottom: top + 1 }, shade)
      fill(edit picture, Bounds { left, top: bottom - 1, right, bottom }, shade)
      fill(edit picture, Bounds { left, top, right: left + 1, bottom }, shade)
      fill(edit picture, Bounds { left: right - 1, top, right, bottom }, shade)
    }
  }
}

// Fills the part of the area that's on the picture.
fn fill(edit picture: Picture, area: Bounds, shade: Rgba) {
  for y in max(area.top, 0)..min(area.bottom, picture.height) {
    for x in max(area.left, 0)..min(area.right, picture.width) {
      picture.pixels[y * picture.width + x] = shade
    }
  }
}
