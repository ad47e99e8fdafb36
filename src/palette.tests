import random

test "a palette gives back each color that was added, once" (seed: u32) {
  var rng = random.new(seed), palette = Palette.new(color.white, 450), added = Set<Rgba>()
  varying = u32(rng.below(1 << 32))
  for _ in 0..3 {
    pixels = List.filled_by(rng.below(200), _ => (u32(rng.below(1 << 32)) & varying) | 0xff)
    palette.add(pixels)
    added.extend(pixels)
  }

  expect pages([palette]).flat_map(page => page.sample().pixels).sorted() == added.keys().sorted()
}
