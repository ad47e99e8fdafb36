// The plain version of a scene and its preview, which draws a whole picture a pixel at a time.
import random { Rng }
import ./area { Span }
import ./color { Rgba, blend }
import ./gradient
import ./mask { Bounds, Mask }
import ./measure { ratio_at }
import ./paint { Paint }
import ./picture { Picture, Side }
import ./word { Word }

pub fn any_paint(edit rng: Rng, width: Side, height: Side, is_opaque: Bool) -> Paint {
  shades = List.filled_by(
    width * height + 1,
    _ => u32(rng.below(1 << 32)) | (if is_opaque { 0xff } else { 0 }),
  )
  match rng.below(3) {
    0 => :solid(shades[0])
    1 => :picture(Picture { width, height, pixels: shades[1..] })
    else => {
      arguments =
        "{rng.below(360)}deg, #{Int(shades[0]).hex(8)}, #{Int(shades[1]).hex(8)} {rng.below(150)}%"
      :gradient(gradient.parse(arguments) else panic("it should parse"))
    }
  }
}

pub fn noise(edit rng: Rng, width: Side, height: Side) -> Picture {
  Picture {
    width,
    height,
    pixels: List.filled_by(width * height, _ => u32(rng.below(1 << 32)) | 0xff),
  }
}

// It fits on a picture of this size.
pub fn any_mask(edit rng: Rng, width: Side, height: Side) -> Mask {
  (left, top) = (rng.below(width), rng.below(height))
  (columns, rows, density) =
    (rng.below(width - left) + 1, rng.below(height - top) + 1, rng.below(40))
  var pixels = List.filled_by(columns * rows, _ => if rng.below(32) < density {
    u32(rng.below(256))
  } else {
    0
  })

  pixels[0] = 1
  Mask.of(Picture { width: columns, height: rows, pixels }, i32(left), i32(top)) catch _ {
    panic("it has a letter pixel")
  }
}

pub fn plain_scene(
  background: Paint,
  layers: [Paint],
  width: Side,
  height: Side,
  overlay: Rgba,
) -> Picture {
  var pixels = List.filled(width * height, color.black), line = List.filled(width, color.clear)
  for paint in [background].list() + layers.list() + [Paint.solid(overlay)] {
    for y in 0..height {
      paint.fill(width, height, y, Span { start: 0, end: width }, edit line)
      for x, over in line { pixels[y * width + x] = blend(pixels[y * width + x], over) }
    }
  }

  Picture { width, height, pixels }
}

// The pixels under each word, in a picture that's been drawn whole.
pub fn plain_under(words: [Mask], whole: Picture) -> List<List<Rgba>> {
  words.map(word => word.runs.flat_map(run => copy whole.row(run.y)[run.x..run.x + run.length]))
}

// What a screen shows of a picture. Each of its pixels asks each of the picture's how much they
// overlap.
pub fn plain_crop(picture: Picture, width: Side, height: Side, position: (Int, Int)) -> Picture {
  (wide, tall) = if picture.width * height > width * picture.height {
    ((picture.width * height).ceil_div(picture.height), Int(height))
  } else {
    (Int(width), (picture.height * width).ceil_div(picture.width))
  }

  (left, top) = ((wide - width) * position.0 / 100, (tall - height) * position.1 / 100)
  pixels = List.filled_by(width * height, at => {
    var totals = [0; 3], weight = 0
    for y in 0..picture.height {
      down = overlap(top + at / width, picture.height, y, tall)
      if down == 0 { continue }
      for x, pixel in picture.row(y) {
        area = down * overlap(left + at % width, picture.width, x, wide)
        for k in 0..3 { totals[k] += area * Int(pixel.be_bytes()[k]) }
        weight += area
      }
    }

    levels = totals.map(total => u8((2 * total + weight) / (2 * weight)))
    color.rgba(levels[0], levels[1], levels[2], 255)
  })

  Picture { width, height, pixels }
}

fn overlap(a: Int, a_size: Int, b: Int, b_size: Int) -> Int {
  max(min((a + 1) * a_size, (b + 1) * b_size) - max(a * a_size, b * b_size), 0)
}

const marker: Rgba = 0xff00c8ff

// Each failing pixel gets the marker's color, and each failing word gets a box.
pub fn plain_preview(scene: Picture, words: [Word]) -> Picture {
  var picture = copy scene
  var failures = List<Int>(), boxes = List<Bounds>()

  // Words may overlap, so all of them are judged before any is drawn.
  for word in words {
    earlier = failures.size
    for run in word.mask.runs {
      start = run.y * picture.width + run.x
      for at in start..start + run.length {
        if ratio_at(picture.pixels[at], color.clear, word.ink) < word.required { failures.push(at) }
      }
    }

    if failures.size > earlier { boxes.push(word.mask.bounds) }
  }

  for box in boxes { draw_box(edit picture, box) }
  for word in words { draw_word(edit picture, word) }
  for at in failures { picture.pixels[at] = marker }
  picture
}

fn draw_word(edit picture: Picture, word: Word) {
  var index = 0
  for run in word.mask.runs {
    start = run.y * picture.width + run.x
    for edit pixel in picture.pixels[start..start + run.length] {
      opacity = (Int(color.alpha(word.ink)) * word.mask.coverage[index] + 127) / 255
      pixel = blend(pixel, color.with_alpha(word.ink, u8(opacity)))
      index += 1
    }
  }
}

// The box has a white edge and a black one, so that it shows on any picture.
fn draw_box(edit picture: Picture, bounds: Bounds) {
  unit = max(picture.width, picture.height).ceil_div(1200)
  for ring, shade in [color.black, marker, marker, color.white] {
    for gap in (3 + ring) * unit..(4 + ring) * unit {
      (left, top, right, bottom) =
        (bounds.left - gap, bounds.top - gap, bounds.right + gap, bounds.bottom + gap)
      fill(edit picture, Bounds { left, top, right, bottom: top + 1 }, shade)
      fill(edit picture, Bounds { left, top: bottom - 1, right, bottom }, shade)
      fill(edit picture, Bounds { left, top, right: left + 1, bottom }, shade)
      fill(edit picture, Bounds { left: right - 1, top, right, bottom }, shade)
    }
  }
}

// Fills the part of the area that's on the picture.
fn fill(edit picture: Picture, area: Bounds, shade: Rgba) {
  for y in max(area.top, 0)..min(area.bottom, picture.height) {
    for x in max(area.left, 0)..min(area.right, picture.width) {
      picture.pixels[y * picture.width + x] = shade
    }
  }
}
