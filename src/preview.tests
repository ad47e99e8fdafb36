import random
import ./area { Area }
import ./background { Background }
import ./helpers { sketch }
import ./mask { Mask }
import ./measure { ratio_at }
import ./paint { Paint }
import ./plain_drawing { any_mask, any_paint, plain_preview, plain_scene }
import ./scene { Scene }

fn white_word(rows: [Str], x: i32, y: i32) -> Word {
  Word { text: "word", mask: Mask.of(sketch(rows), x, y, :light), ink: color.white, required: 450 }
}

fn draw(
  shown: Paint,
  layers: [Paint],
  width: Side,
  height: Side,
  words: [Word],
  overlay: Rgba,
) -> List<Rgba> {
  ground = plain_scene(shown, layers, width, height, color.clear)
  failing = words.map(
    word => word.mask.runs.any(
      run => ground.row(run.y)[run.x..run.x + run.length]
        .any(pixel => ratio_at(pixel, overlay, word.ink) < word.required)
    )
  )
  (preview, lettering) = (Preview { width, height, overlay, failing }, Lettering.of(words))
  var pixels = List<Rgba>(), out = lanes.new_row(width)
  Background.paint(shown)
    .draw(Scene.of(layers, width, height, Area.everything(width)), (y, row) => {
      preview.draw(lettering, y, row, edit out)
      for x in 0..width { pixels.push(out[x / 64].pixel(x % 64)) }
    })

  pixels
}

test "only the failing pixels are marked, and soft edges are drawn soft" {
  expect draw(:picture(sketch(["..+#"])), [], 4, 1, [white_word(["#+#."], 0, 0)], color.clear)
    == [color.white, 0x808080ff, marker, color.white]
}

test "a word isn't judged against another that it overlaps" {
  word = white_word(["#"], 0, 0)
  expect draw(:solid(color.black), [], 1, 1, [word, word], color.clear) == [color.white]
}

test "a failing word gets a box, until an overlay fixes it" {
  words = [white_word(["#"], 0, 0)]
  gray: Rgba = 0xccccccff
  expect draw(:solid(gray), [], 9, 1, words, color.clear)
    == [marker, gray, gray, color.black, marker, marker, color.white, gray, gray]
  expect not draw(:solid(gray), [], 9, 1, words, 0x000000c0).has(marker)
}

test "generated scenes are drawn as in the plain version" (
  seed: u32,
  overlay: Rgba,
  is_wide: Bool,
) {
  var rng = random.new(seed)
  (width, height) = (rng.below(150) + if is_wide { 1200 } else { 1 }, rng.below(24) + 1)
  shown = any_paint(edit rng, width, height, is_opaque: true)
  layers = List.filled_by(rng.below(3), _ => any_paint(edit rng, width, height, is_opaque: false))
  words = List.filled_by(3, _ => Word {
    text: "word",
    mask: any_mask(edit rng, width, height),
    ink: u32(rng.below(1 << 32)),
    required: 100 + rng.below(200),
  })

  expect draw(shown, layers, width, height, words, overlay)
    == plain_preview(plain_scene(shown, layers, width, height, overlay), words).pixels
}
