import random
import ./measure { ratio_at }

test "the first word to fail is the one that measuring every pixel finds" (
  seed: u32,
  overlay: Rgba,
) {
  var rng = random.new(seed), trail = Trail.new()
  shades = List.filled_by(12, _ => u32(rng.below(1 << 32)) | 0xff)
  inks: [Rgba; 2] = [color.white, 0x000000cc]
  ratios: [Ratio; 2] = [110, 200]
  count = rng.below(5) + 1
  words = List.filled_by(count * rng.below(8), _ => Sample {
    pixels: List.filled_by(rng.below(4) + 1, _ => shades[rng.below(shades.size)]),
    ink: inks[rng.below(2)],
    required: ratios[rng.below(2)],
  })

  for background in words.chunks(count) { trail.add(background) }
  first = words.find_where(
    word => word.pixels.any(pixel => ratio_at(pixel, overlay, word.ink) < word.required)
  )
  expect trail.first_failing(overlay)
    == first.map(i => WordOn { background: i / count, word: i % count })
}

test "a color is only kept once, however often it's seen" {
  var trail = Trail.new()
  word = Sample { pixels: List.filled(100, color.black), ink: color.white, required: 450 }
  for _ in 0..2 { trail.add([word, word]) }
  expect trail.firsts.flatten().map(fresh => fresh?.pixels.size) == [1, none, none, none]
}
