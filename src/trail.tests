import random
import ./measure { ratio_at }

test "the first word to fail is the one that measuring every pixel finds" (
  seed: u32,
  overlay: Rgba,
) {
  var rng = random.new(seed), trail = Trail.new()
  shades = List.filled_by(12, _ => u32(rng.below(1 << 32)) | 0xff)
  inks: [Rgba; 2] = [color.white, 0x000000cc]
  ratios: [Ratio; 2] = [110, 200]
  words = List.filled_by(rng.below(20), _ => Sample {
    pixels: List.filled_by(rng.below(4) + 1, _ => shades[rng.below(shades.size)]),
    ink: inks[rng.below(2)],
    required: ratios[rng.below(2)],
  })

  for word in words { trail.add(word) }
  expect trail.first_failing(overlay) == words.find_where(
    word => word.pixels.any(pixel => ratio_at(pixel, overlay, word.ink) < word.required)
  )
}

test "a color is only kept once, however often it's seen" {
  var trail = Trail.new()
  for _ in 0..3 {
    trail.add(Sample { pixels: List.filled(100, color.black), ink: color.white, required: 450 })
  }

  expect trail.firsts.map(fresh => fresh?.pixels.size) == [1, none, none]
}
