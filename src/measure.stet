// Measures the contrast at every pixel under a word, 64 pixels at a time.
import masks
import parallel
import cpu/simd512
import ./color { Rgba, alpha, blend }
import ./contrast { Ratio, is_below, light }
import ./estimate { Estimate, Limit }
import ./lanes { Group, group_size }

part proofs/measure

// One word on one background: the pixels under its letters, its color and the ratio that it needs.
pub data Sample { pixels: List<Rgba>, ink: Rgba, required: Ratio } where pixels.size > 0

// A color that's under text of the color `ink`, which needs this ratio.
pub data Spot { pixel: Rgba, ink: Rgba, required: Ratio }

// A pixel's alpha is ignored, as it is in measuring.
pub spec fn has_color(pixels: [Rgba], shade: Rgba) -> Bool {
  any pixel in pixels { pixel >> 8 == shade >> 8 }
}

pub spec fn Sample.has(self, spot: Spot) -> Bool {
  @ink == spot.ink and @required == spot.required and has_color(@pixels, spot.pixel)
}

// `failing` counts pixels, and `worst_at` is the index of the first that has the `worst` contrast.
pub data Reading { failing: Size, worst: Ratio, worst_at: Size }

// The contrast where text of the color `ink` is drawn on `pixel`, with `overlay` between them. This
// is the plain rule, which the vector code has to agree with.
pub fn ratio_at(pixel: Rgba, overlay: Rgba, ink: Rgba) -> Ratio {
  ground = blend(pixel, overlay)
  contrast.ratio(light(ground), light(blend(ground, ink)))
}

pub fn Spot.ratio(self, overlay: Rgba) -> Ratio { ratio_at(@pixel, overlay, @ink) }

pub spec fn passes(sample: Sample, overlay: Rgba) -> Bool {
  every pixel in sample.pixels { ratio_at(pixel, overlay, sample.ink) >= sample.required }
}

spec fn failing_in(sample: Sample, overlay: Rgba, size: Int) -> Int {
  require 0 <= size <= sample.pixels.size

  sample.pixels[..size].count(pixel => ratio_at(pixel, overlay, sample.ink) < sample.required)
}

// Whether the reading names the first pixel that has the worst ratio among the first `size`.
spec fn is_worst_of(reading: Reading, sample: Sample, overlay: Rgba, size: Int) -> Bool {
  size <= sample.pixels.size
    and reading.worst_at < sample.pixels.size
    and reading.worst == ratio_at(sample.pixels[reading.worst_at], overlay, sample.ink)
    and (every i in 0..size {
      reading.worst <= ratio_at(sample.pixels[i], overlay, sample.ink)
    })
    and every i in 0..reading.worst_at {
      reading.worst < ratio_at(sample.pixels[i], overlay, sample.ink)
    }
}

// What measuring the pixels one by one would find.
pub spec fn is_reading(reading: Reading, sample: Sample, overlay: Rgba) -> Bool {
  reading.failing == failing_in(sample, overlay, sample.pixels.size)
    and is_worst_of(reading, sample, overlay, sample.pixels.size)
}

// Measures each sample, on all cores.
pub fn measure_all(samples: [Sample], overlay: Rgba) -> List<Reading> {
  claim result.size == samples.size
  claim every i, sample in samples { is_reading(result[i], sample, overlay) }
  claim every i, sample in samples { (result[i].failing == 0) == passes(sample, overlay) }

  parallel.map(samples, sample => measure(sample, overlay))
}

// The estimates only ever rule a pixel out or in with room to spare. Any that might change the
// reading is measured by the plain rule.
pub simd fn measure(sample: Sample, overlay: Rgba) -> Reading {
  claim is_reading(result, sample, overlay)
  claim (result.failing == 0) == passes(sample, overlay) by { passes_if_none_fail(sample, overlay) }

  simd512.enable()
  (pixels, ink, required) = (sample.pixels[..], sample.ink, sample.required)
  var reading = Reading { failing: 0, worst: ratio_at(pixels[0], overlay, ink), worst_at: 0 }
  var limit = Limit.of(required), lowest = Limit.of(reading.worst), last = [color.clear; group_size]
  for at in 0..pixels.size by group_size {
    invariant reading.failing == failing_in(sample, overlay, at)
    invariant is_worst_of(reading, sample, overlay, at) and reading.worst_at <= at
    invariant lowest.ratio == reading.worst

    count = min(pixels.size - at, group_size)
    if count < group_size { last[..count].copy_from(pixels[at..]) }
    part = if count < group_size { last[..] } else { pixels[at..at + group_size] }
    var ground = lanes.split(part).0
    if alpha(overlay) != 0 { ground = ground.tinted(overlay) }
    estimate = Estimate.of(ground, ink)
    present = ~u64(0) >> (group_size - count)
    prove every k in 0..count { part[k] == pixels[at + k] }
    prove every k in 0..group_size { ground.pixel(k) == blend(part[k], overlay) }
    prove every k in 0..count { estimate.ratio(k) == ratio_at(pixels[at + k], overlay, ink) }
    found =
      failing(estimate, limit, present, k => is_failing(blend(part[k], overlay), ink, required))
    proof count_group(sample, overlay, at, count, found)
    reading.failing += found.count_ones()

    var suspects = estimate.maybe_below(lowest) & present
    if suspects == 0 or reading.worst == 100 { continue }

    // On a flat background every pixel is too close to call, but it's only the worst one again.
    worst_pixel = pixels[reading.worst_at]
    suspects &= masks.bitmask_x64(k => part[k] != worst_pixel)
    spec var done = 0
    while suspects != 0 {
      invariant 0 <= done <= count and reading.worst_at <= at + done
      invariant is_worst_of(reading, sample, overlay, at + done)
      invariant every j in 0..group_size {
        if has_bit(suspects, j) { done <= j < count }
      }

      invariant every j in done..count {
        if estimate.ratio(j) < reading.worst { has_bit(suspects, j) }
      }

      k = masks.first_set_bit(suspects)
      suspects = masks.clear_first_set_bit(suspects)
      ratio = ratio_at(part[k], overlay, ink)
      if ratio < reading.worst {
        (reading.worst, reading.worst_at, lowest) = (ratio, at + k, Limit.of(ratio))
        suspects &= estimate.maybe_below(lowest)
      }

      spec done = k + 1
    }
  }

  reading
}

// Which of the `chosen` pixels fail, under text of the color `ink`.
pub inline fn failing_lanes(ground: Group, chosen: u64, ink: Rgba, required: Ratio) -> u64 {
  claim every k in 0..group_size {
    has_bit(result, k)
      == (has_bit(chosen, k) and ratio_at(ground.pixel(k), color.clear, ink) < required)
  }

  failing(
    Estimate.of(ground, ink),
    Limit.of(required),
    chosen,
    k => is_failing(ground.pixel(k), ink, required),
  )
}

inline fn failing(estimate: Estimate, limit: Limit, chosen: u64, check: fn(Int) -> Bool) -> u64 {
  proved require every k in 0..group_size { check(k) == (estimate.ratio(k) < limit.ratio) }
  claim every k in 0..group_size {
    has_bit(result, k) == (has_bit(chosen, k) and estimate.ratio(k) < limit.ratio)
  }

  var found = estimate.surely_below(limit) & chosen
  var doubtful = estimate.maybe_below(limit) & chosen & ~found
  while doubtful != 0 {
    invariant every j in 0..group_size {
      if has_bit(doubtful, j) {
        has_bit(chosen, j) and not has_bit(found, j)
      } else {
        has_bit(found, j) == (has_bit(chosen, j) and estimate.ratio(j) < limit.ratio)
      }
    }

    k = masks.first_set_bit(doubtful)
    found |= u64(check(k)) << k
    doubtful = masks.clear_first_set_bit(doubtful)
  }

  found
}

inline fn is_failing(ground: Rgba, ink: Rgba, required: Ratio) -> Bool {
  is_below(light(ground), light(blend(ground, ink)), required)
}
