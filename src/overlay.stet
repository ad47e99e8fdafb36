// Finds the faintest overlay that makes every word pass on every background.
import ./color { Rgba, with_alpha }
import ./measure { Reading, Sample, is_reading, measure_all, passes, ratio_at }

pub table Shade | tint: Rgba {
  dark          | color.black
  light         | color.white
}

// `readings` has each sample as it was measured again, under the overlay.
pub data Fix { shade: Shade, opacity: u8, readings: List<Reading> }

pub fn Fix.color(self) -> Rgba { with_alpha(@shade.tint, @opacity) }

spec fn fixes(samples: [Sample], shade: Shade, opacity: Int) -> Bool {
  0 <= opacity <= 255
    and every sample in samples { passes(sample, with_alpha(shade.tint, u8(opacity))) }
}

// A fix passes, every fainter one fails, and its readings are true. With no fix, no opacity passes.
pub spec fn is_faintest(found: Fix?, samples: [Sample], shade: Shade) -> Bool {
  fix = found else return every opacity in 0..256 { not fixes(samples, shade, opacity) }
  fix.shade == shade
    and fixes(samples, shade, fix.opacity)
    and (every fainter in 0..fix.opacity { not fixes(samples, shade, fainter) })
    and fix.readings.size == samples.size
    and every i, sample in samples {
      is_reading(fix.readings[i], sample, fix.color(), sample.pixels.size)
    }
}

// Returns none if no opacity works. `hints` has a reading of each sample, under any overlay.
//
// A binary search would be wrong, since a stronger overlay can break a word that passed: darkening
// a white picture under gray text makes it worse before it makes it better. So every opacity is
// ruled out in turn, by a pixel that fails. Each sample's worst pixel rules out a long run of them,
// and all the pixels are only measured at an opacity that those few allow.
pub fn faintest(samples: [Sample], shade: Shade, take hints: List<Reading>) -> Fix? {
  require hints.size == samples.size
  tested claim is_faintest(result, samples, shade)

  var readings = hints, opacity = 0
  while opacity <= 255 {
    for i, sample in samples {
      suspect = sample.pixels[readings[i].worst_at]
      while ratio_at(suspect, with_alpha(shade.tint, u8(opacity)), sample.ink) < sample.required {
        if opacity == 255 { return none }
        opacity += 1
      }
    }

    readings = measure_all(samples, with_alpha(shade.tint, u8(opacity)))
    if readings.all(reading => reading.failing == 0) {
      return Fix { shade, opacity: u8(opacity), readings }
    }

    opacity += 1
  }

  none
}

// Chooses the fainter of two overlays, or the first if they tie.
pub fn fainter(first: Fix?, second: Fix?) -> Fix? {
  claim result == first or result == second
  claim if first is some(fix) { result is some(chosen) and chosen.opacity <= fix.opacity }
  claim if second is some(fix) { result is some(chosen) and chosen.opacity <= fix.opacity }

  a = first else return second
  b = second else return first
  if a.opacity <= b.opacity { first } else { second }
}
