// Only the parts under the words are drawn. These tests compare those with the whole picture.
import random
import ./color
import ./helpers { exif_turn, pixels_in_file, plain_png, sketch, with_changed_stream, with_chunk }
import ./mask { Mask }
import ./picture { Picture }
import ./plain_drawing { any_paint, noise, plain_scene, plain_under }
import ./plain_jpeg

const jpegs = embed "../samples/jpeg/"
const pngs = embed "../samples/png/"

// A word that's one row of letter pixels.
fn dash(x: Int, y: Int, length: Int) -> Mask {
  Mask.of(sketch(["#".repeat(length)]), i32(x), i32(y), :light) catch _ {
    panic("it has a letter pixel")
  }
}

// The words are short, so that there are gaps between the parts of a row that are drawn.
fn check_scattered_words(edit rng: random.Rng, file: [u8], whole: Picture) {
  (width, height) = (whole.width, whole.height)
  layers = List.filled_by(rng.below(3), _ => any_paint(edit rng, width, height, is_opaque: false))
  words = List.filled_by(rng.below(6) + 1, _ => {
    x = rng.below(width)
    dash(x, rng.below(height), rng.below(min(width - x, 20)) + 1)
  })

  scene = plain_scene(:picture(whole), layers, width, height, color.clear)
  expect pixels_in_file(words, file, layers) == plain_under(words, scene)
}

test "scattered words get a PNG's own pixels, under its layers" (
  seed: u32,
  has_alpha: Bool,
  is_turned: Bool,
) {
  var rng = random.new(seed)
  (width, height) = (rng.below(400) + 1, rng.below(20) + 1)
  var file = plain_png(noise(edit rng, width, height), has_alpha)
  if is_turned {
    file = with_chunk(file, "eXIf", exif_turn(u8(rng.below(7) + 2)))
  }

  check_scattered_words(edit rng, file, png.decode(file))
}

test "scattered words get a JPEG's own pixels, under its layers" (seed: u32, is_turned: Bool) {
  var rng = random.new(seed)
  var file = copy jpegs[rng.below(jpegs.size)].1
  if is_turned {
    note = concat(["Exif", [0, 0], exif_turn(u8(rng.below(7) + 2))])
    file = concat([file[..2], [0xff, 0xe1], u16(note.size + 2).be_bytes(), note, file[2..]])
  }

  check_scattered_words(edit rng, file, plain_jpeg.decode(file))
}

const photograph: [u8] = embed "../demo/sunset.jpg"

test "words at both ends of a row, and in its middle, each get their own pixels" {
  var rng = random.new(1)
  stripe = noise(edit rng, 800, 3)
  file = each(copy photograph, plain_png(stripe), plain_png(stripe, has_alpha: false))
  whole = if file.starts_with(png.signature) { stripe } else { plain_jpeg.decode(file) }
  words = [dash(790, 1, 10), dash(0, 1, 10), dash(380, 1, 10)]
  expect pixels_in_file(words, file) == plain_under(words, whole)
}

test "a picture that's used as a layer has the plain version's pixels" {
  file = each(jpegs[0].1, pngs[0].1)
  whole = if file.starts_with(png.signature) { png.decode(file) } else { plain_jpeg.decode(file) }
  expect Background.open(:bytes(copy file)).into_paint() is :picture(layer) and layer == whole
}

// At a block's edge, a pixel takes some of its color from a block that no letter touches.
test "a lone pixel of a JPEG is right in every row and every column" {
  file = jpegs[each(0..jpegs.size)].1
  whole = plain_jpeg.decode(file)
  for i in 0..max(whole.width, whole.height) {
    words = [dash(i % whole.width, i % whole.height, 1)]
    expect pixels_in_file(words, file) == plain_under(words, whole)
  }
}

test "every kind of PNG is measured if it's opaque, and refused if it isn't" {
  file = pngs[each(0..pngs.size)].1
  whole = png.decode(file)
  words = List.filled_by(whole.height, y => dash(0, y, whole.width))
  if whole.pixels.all(pixel => color.alpha(pixel) == 255) {
    expect pixels_in_file(words, file) == plain_under(words, whole)
  } else {
    expect pixels_in_file(words, file) fails Problem.translucent
  }
}

test "a PNG is refused for a translucent pixel that's far from the words" {
  var rng = random.new(1)
  var whole = noise(edit rng, 200, 30)
  whole.pixels[each(199, 200 * 15 + 100, 200 * 30 - 1)] = 0xfffffffe
  expect pixels_in_file([dash(0, 0, 1)], plain_png(whole)) fails Problem.translucent
}

test "a PNG is refused for damage that's far from the words" (
  at: u16,
  change: u8,
  has_alpha: Bool,
) {
  var rng = random.new(1)
  damaged = with_changed_stream(plain_png(noise(edit rng, 100, 30), has_alpha), (edit stream) => {
    stream[stream.size - 1 - at % 5000] ^= max(change, 1)
  })

  expect pixels_in_file([dash(0, 0, 1)], damaged) fails Unreadable { .. }
}
