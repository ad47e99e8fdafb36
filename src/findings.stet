// Decides which words fail, and what would fix them.
import ./color { Rgba, clear }
import ./contrast { Ratio }
import ./measure { Reading, Sample, is_reading, measure_all }
import ./overlay { Fix, faintest, is_faintest }
import ./palette { Palette, pages }

// One background's words, each with the pixels under it and its reading with no overlay.
pub type Measured { samples: List<Sample>, readings: List<Reading> }

pub fn Measured.of(take samples: List<Sample>) -> Measured {
  claim result.samples == samples and result.readings.size == samples.size
  claim every i, sample in samples { is_reading(result.readings[i], sample, clear) }

  readings = measure_all(samples, clear)
  Measured { samples, readings }
}

// What's kept of the backgrounds so far: their readings, and for each color of text and ratio, the
// colors that were under it.
pub type Survey {
  readings: List<List<Reading>>,
  palettes: List<Palette> = [],
  kinds: Map<(Rgba, Ratio), Size> = Map(),
}

pub fn Survey.new(background_count: Size) -> Survey {
  Survey { readings: List.filled(background_count, []) }
}

// The backgrounds may come in any order.
pub fn Survey.add(edit self, background: Size, measured: Measured) {
  for sample in measured.samples {
    kind = @kinds.get_or_insert((sample.ink, sample.required), @palettes.size)
    if kind == @palettes.size { @palettes.push(Palette.new(sample.ink, sample.required)) }
    @palettes[kind].add(sample.pixels)
  }

  @readings[background] = measured.readings
}

// `readings` has one for each word on each background. An overlay is only sought if one fails.
pub data Findings { readings: List<List<Reading>>, is_readable: Bool, dark: Fix?, light: Fix? }

pub fn Findings.of(survey: Survey) -> Findings {
  claim result.readings == survey.readings
  claim result.is_readable == every words in survey.readings {
    every reading in words { reading.failing == 0 }
  }

  tested claim if not result.is_readable {
    is_faintest(result.dark, pages(survey.palettes), :dark)
      and is_faintest(result.light, pages(survey.palettes), :light)
  }

  readings = survey.readings
  if readings.all(words => words.all(reading => reading.failing == 0)) {
    return Findings { readings, is_readable: true, dark: none, light: none }
  }

  colors = pages(survey.palettes)
  (dark, light) = (faintest(colors, :dark), faintest(colors, :light))
  Findings { readings, is_readable: false, dark, light }
}

pub fn Findings.proposal(self) -> Fix? { overlay.fainter(@dark, @light) }
