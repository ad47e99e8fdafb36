// Measures the contrast at every pixel under a word, 16 pixels at a time.
import parallel
import cpu/simd
import ./color { Rgba, alpha, blend }
import ./contrast { Light, Ratio, is_below, light }

// One word on one background: the pixels under its letters, its color and the ratio that it needs.
pub data Sample { pixels: List<Rgba>, ink: Rgba, required: Ratio } where pixels.size > 0

// `failing` counts pixels, and `worst_at` is the index of one that has the `worst` contrast.
pub data Reading { failing: Size, worst: Ratio, worst_at: Size }

// The contrast where text of the color `ink` is drawn on `pixel`, with `overlay` between them. This
// is the plain rule, which the vector code has to agree with.
pub fn ratio_at(pixel: Rgba, overlay: Rgba, ink: Rgba) -> Ratio {
  ground = blend(pixel, overlay)
  contrast.ratio(light(ground), light(blend(ground, ink)))
}

pub spec fn passes(sample: Sample, overlay: Rgba) -> Bool {
  every pixel in sample.pixels { ratio_at(pixel, overlay, sample.ink) >= sample.required }
}

spec fn failing_in(sample: Sample, overlay: Rgba, size: Int) -> Int {
  require 0 <= size <= sample.pixels.size

  sample.pixels[..size].count(pixel => ratio_at(pixel, overlay, sample.ink) < sample.required)
}

// What measuring the first `size` pixels one by one would find.
pub spec fn is_reading(reading: Reading, sample: Sample, overlay: Rgba, size: Int) -> Bool {
  0 <= size <= sample.pixels.size
    and reading.failing == failing_in(sample, overlay, size)
    and (every i in 0..size {
      reading.worst <= ratio_at(sample.pixels[i], overlay, sample.ink)
    })
    and reading.worst_at < sample.pixels.size
    and if size == 0 {
      reading.worst == 2100 and reading.worst_at == 0
    } else {
      reading.worst == ratio_at(sample.pixels[reading.worst_at], overlay, sample.ink)
    }
}

// Measures each sample, on all cores.
pub fn measure_all(samples: [Sample], overlay: Rgba) -> List<Reading> {
  claim result.size == samples.size
  claim every i, sample in samples { is_reading(result[i], sample, overlay, sample.pixels.size) }
  claim every i, sample in samples { (result[i].failing == 0) == passes(sample, overlay) }

  parallel.map(samples, sample => measure(sample, overlay))
}

const lanes = 16

pub simd fn measure(sample: Sample, overlay: Rgba) -> Reading {
  claim is_reading(result, sample, overlay, sample.pixels.size)
  claim (result.failing == 0) == passes(sample, overlay)

  simd.enable_gathers()
  pixels = sample.pixels[..]
  var reading = Reading { failing: 0, worst: 2100, worst_at: 0 }
  var ink_lights = [light(sample.ink); lanes]
  var at: Size = 0
  while at + lanes <= pixels.size {
    invariant is_reading(reading, sample, overlay, at)
    invariant if alpha(sample.ink) == 255 {
      every k in 0..lanes { ink_lights[k] == light(sample.ink) }
    }

    var grounds = [color.clear; lanes]
    for k in 0..lanes { grounds[k] = blend(pixels[at + k], overlay) }
    ground_lights = lights(grounds)

    // Only translucent text takes on the color of what's under it.
    if alpha(sample.ink) != 255 {
      var inks = [color.clear; lanes]
      for k in 0..lanes { inks[k] = blend(grounds[k], sample.ink) }
      ink_lights = lights(inks)
    }

    prove every k in 0..lanes {
      contrast.ratio(ground_lights[k], ink_lights[k])
        == ratio_at(pixels[at + k], overlay, sample.ink)
    }

    // A ratio takes a division, so it's only worked out for a row that has a new worst pixel.
    if count_below(ground_lights, ink_lights, reading.worst) > 0 {
      reading.add_each(sample, overlay, at, at + lanes)
    } else {
      proof add_row(reading, sample, overlay, at, ground_lights, ink_lights, lanes)
      reading.failing += count_below(ground_lights, ink_lights, sample.required)
    }

    at += lanes
  }

  reading.add_each(sample, overlay, at, pixels.size)
  reading
}

inline fn lights(row: [Rgba; lanes]) -> [Light; lanes] {
  claim every k in 0..lanes { result[k] == light(row[k]) }

  var out: [Light; lanes] = [0; lanes]
  for k in 0..lanes { out[k] = light(row[k]) }
  out
}

inline fn count_below(a: [Light; lanes], b: [Light; lanes], limit: Ratio) -> Int {
  claim result == range_list(0, lanes).count(k => contrast.ratio(a[k], b[k]) < limit)

  var count = 0
  for k in 0..lanes { count += Int(is_below(a[k], b[k], limit)) }
  count
}

// Adds some of a sample's pixels to the reading, one at a time.
fn Reading.add_each(edit self, sample: Sample, overlay: Rgba, start: Size, end: Size) {
  require start <= end <= sample.pixels.size
  proved require is_reading(self, sample, overlay, start)
  claim is_reading(self, sample, overlay, end)

  for at in start..end {
    invariant is_reading(self, sample, overlay, at)

    ratio = ratio_at(sample.pixels[at], overlay, sample.ink)
    if ratio < sample.required { @failing += 1 }
    if ratio < @worst { (@worst, @worst_at) = (ratio, at) }
  }
}

// The first `n` lanes of a row that has no new worst pixel only add to the count.
proof fn add_row(
  reading: Reading,
  sample: Sample,
  overlay: Rgba,
  at: Size,
  a: [Light; lanes],
  b: [Light; lanes],
  n: Int,
) {
  require 0 <= n <= lanes, at + lanes <= sample.pixels.size
  require every k in 0..lanes {
    contrast.ratio(a[k], b[k]) == ratio_at(sample.pixels[at + k], overlay, sample.ink)
  }

  require range_list(0, n).count(k => contrast.ratio(a[k], b[k]) < reading.worst) == 0
  claim every i in at..at + n {
    reading.worst <= ratio_at(sample.pixels[i], overlay, sample.ink)
  }

  claim failing_in(sample, overlay, at + n)
    == failing_in(sample, overlay, at)
      + range_list(0, n).count(k => contrast.ratio(a[k], b[k]) < sample.required)

  if n > 0 { add_row(reading, sample, overlay, at, a, b, n - 1) }
}
