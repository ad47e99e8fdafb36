// Decides which words fail, and what would fix them.
import ./color { clear }
import ./measure { Reading, Sample, is_reading, measure_all, passes }
import ./overlay { Fix, faintest, is_faintest }

// `readings` has one for each sample, with no overlay. An overlay is only sought if one fails.
pub data Findings { readings: List<Reading>, is_readable: Bool, dark: Fix?, light: Fix? }

pub fn Findings.of(samples: [Sample]) -> Findings {
  tested claim result.readings.size == samples.size
  tested claim every i, sample in samples {
    is_reading(result.readings[i], sample, clear, sample.pixels.size)
  }

  tested claim result.is_readable == every sample in samples { passes(sample, clear) }
  tested claim if not result.is_readable {
    is_faintest(result.dark, samples, :dark) and is_faintest(result.light, samples, :light)
  }

  readings = measure_all(samples, clear)
  if readings.all(reading => reading.failing == 0) {
    return Findings { readings, is_readable: true, dark: none, light: none }
  }

  dark = faintest(samples, :dark, readings)
  light = faintest(samples, :light, readings)
  Findings { readings, is_readable: false, dark, light }
}

pub fn Findings.proposal(self) -> Fix? { overlay.fainter(@dark, @light) }
