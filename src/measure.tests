import random
import ./color { black, clear, white }

// The plain version: one pixel at a time, with the first of the worst.
fn plain_measure(sample: Sample, overlay: Rgba) -> Reading {
  ratios = sample.pixels.map(pixel => ratio_at(pixel, overlay, sample.ink))
  worst_at = ratios.find_min_by(ratio => ratio) else panic("a sample has pixels")
  Reading {
    failing: ratios.count(ratio => ratio < sample.required),
    worst: ratios[worst_at],
    worst_at,
  }
}

test "generated samples are measured as in the plain version" (sample: Sample, overlay: Rgba) {
  expect measure(sample, overlay) == plain_measure(sample, overlay)
}

test "noise of any length is measured as in the plain version" (
  seed: u32,
  extra: u8,
  ink: Rgba,
  is_opaque: Bool,
  required: Ratio,
) {
  var rng = random.new(seed)
  pixels = List.filled_by(Int(extra) + 1, _ => u32(rng.below(1 << 32)))
  sample = Sample { pixels, ink: if is_opaque { ink | 0xff } else { ink }, required }
  overlay = u32(rng.below(1 << 32))
  expect measure(sample, overlay) == plain_measure(sample, overlay)
}

test "one failing pixel is found in any lane, and after the last full group" {
  size = 2 * group_size + 53
  at = each(0..size)
  var pixels = List.filled(size, black)
  pixels[at] = 0x777777ff
  expect measure(Sample { pixels, ink: white, required: 450 }, clear)
    == Reading { failing: 1, worst: 447, worst_at: at }
}

test "a ratio that's met exactly passes" {
  expect measure(Sample { pixels: List.filled(40, black), ink: white, required: 2100 }, clear)
    == Reading { failing: 0, worst: 2100, worst_at: 0 }
  expect measure(Sample { pixels: List.filled(40, white), ink: white, required: 100 }, clear)
    == Reading { failing: 0, worst: 100, worst_at: 0 }
}

test "translucent text is measured as it's seen" {
  sample = Sample { pixels: List.filled(40, black), ink: 0xffffff60, required: 450 }
  expect measure(sample, clear) == Reading { failing: 40, worst: 333, worst_at: 0 }
}
