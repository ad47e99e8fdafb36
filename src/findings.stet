// Decides which words fail, and what would fix them.
import ./color { Rgba, clear }
import ./contrast { Ratio }
import ./measure { Reading, Sample, Spot, is_reading, measure_all, passes }
import ./overlay { Fix, Shade, all_pass, faintest, is_faintest, was_seen }
import ./palette { Palette, in_palettes, pages }
import ./step_choice { StepChoice }
import ./step_size { StepSize }

// Whether there's a reading for each word, in order, with no overlay.
pub spec fn are_readings(readings: [Reading], samples: [Sample]) -> Bool {
  readings.size == samples.size and every i, sample in samples {
    is_reading(readings[i], sample, clear) and (readings[i].failing == 0) == passes(sample, clear)
  }
}

// One background's words, each with the pixels under it and its reading with no overlay.
pub type Measured { pub readonly samples: List<Sample>, readings: List<Reading> }
  claim are_readings(@readings, @samples)

pub fn Measured.of(take samples: List<Sample>) -> Measured {
  claim result.samples == samples

  readings = measure_all(samples, clear)
  Measured { samples, readings }
}

// What's kept of the backgrounds so far: their readings, and for each color of text and ratio, the
// colors that were under it. `backgrounds` has the pixels that those stand for.
pub type Survey {
  readings: List<List<Reading>>,
  palettes: List<Palette> = [],
  kinds: Map<(Rgba, Ratio), Size> = Map(),
  pub readonly backgrounds: ProofOnly<List<List<Sample>>>,
}
  claim @readings.size == @backgrounds.size
    and every i, samples in @backgrounds { are_readings(@readings[i], samples) }
  claim every spot: Spot { in_palettes(@palettes, spot) == was_seen(@backgrounds, spot) }
  claim are_kinds(@kinds, @palettes)

spec fn are_kinds(kinds: Map<(Rgba, Ratio), Size>, palettes: [Palette]) -> Bool {
  every kind, i in kinds {
    i < palettes.size and kind == (palettes[i].ink, palettes[i].required)
  }
}

pub fn Survey.new(background_count: Size) -> Survey {
  claim result.backgrounds.size == background_count
  claim every samples in result.backgrounds { samples.is_empty() }

  Survey {
    readings: List.filled(background_count, []),
    backgrounds: proof_only(range_list(0, background_count).map(_ => List<Sample>())),
  }
}

// The backgrounds may come in any order, but each only once.
pub fn Survey.add(edit self, background: Size, measured: Measured) {
  require background < @readings.size, @readings[background].is_empty()
  claim @backgrounds == (old @backgrounds).with_item_at(background, measured.samples)

  for i, sample in measured.samples {
    invariant every spot: Spot {
      in_palettes(@palettes, spot)
        == (was_seen(@backgrounds, spot) or any done in measured.samples[..i] { done.has(spot) })
    }

    add_colors(edit @palettes, edit @kinds, sample)
  }

  @readings[background] = measured.readings
  @backgrounds = proof_only(@backgrounds.with_item_at(background, measured.samples))
}

// One survey of all of their backgrounds, in order.
pub fn Survey.joined(take surveys: List<Survey>) -> Survey {
  claim result.backgrounds == (old surveys).flat_map(survey => survey.backgrounds)

  var all = Survey.new(0)
  for survey in take surveys { all.append(survey) }
  all
}

fn Survey.append(edit self, take other: Survey) {
  claim @backgrounds == old @backgrounds + old other.backgrounds

  @backgrounds = proof_only(@backgrounds + other.backgrounds)
  @readings.append(take other.readings)
  @palettes.append(take other.palettes)
}

fn add_colors(edit palettes: List<Palette>, edit kinds: Map<(Rgba, Ratio), Size>, sample: Sample) {
  proved require are_kinds(kinds, palettes)
  claim are_kinds(kinds, palettes)
  claim every spot: Spot {
    in_palettes(palettes, spot) == (in_palettes(old palettes, spot) or sample.has(spot))
  }

  kind = kinds.get_or_insert((sample.ink, sample.required), palettes.size)
  if kind == palettes.size { palettes.push(Palette.new(sample.ink, sample.required)) }
  palettes[kind].add(sample.pixels)
}

// `readings` has one for each word on each background, screen after screen. An overlay is only
// sought if one fails, and `in_steps` only if there's a step too.
pub data Findings {
  readings: List<List<Reading>>,
  is_readable: Bool,
  dark: Fix?,
  light: Fix?,
  in_steps: StepChoice? = none,
}

// allow(slow-guard): it goes through the readings anyway.
pub fn Findings.of(survey: Survey, step: StepSize? = none) -> Findings {
  // A background that was never added would have no failures, and so would pass.
  require survey.readings.all(words => not words.is_empty())
  claim result.readings.size == survey.backgrounds.size
  claim every i, samples in survey.backgrounds { are_readings(result.readings[i], samples) }
  claim result.is_readable == all_pass(survey.backgrounds, clear)
  claim if result.is_readable {
    result.dark is none and result.light is none
  } else {
    is_faintest(result.dark, survey.backgrounds, :dark, none)
      and is_faintest(result.light, survey.backgrounds, :light, none)
  }

  // Whoever takes the proposal gets readable text, and nobody is told in vain that none would do.
  claim if result.proposal() is some(fix) { all_pass(survey.backgrounds, fix.color()) }
  claim every shade: Shade {
    every opacity: u8 {
      if all_pass(survey.backgrounds, color.with_alpha(shade.tint, opacity)) {
        result.is_readable or (result.proposal() is some(fix) and fix.opacity <= opacity)
      }
    }
  }

  // A step only adds to the findings, since the claims above fix the rest whatever it is.
  claim result.in_steps?.step == if result.is_readable { none } else { step }
  claim if result.in_steps is some(in_steps) {
    in_steps.is_faintest(survey.backgrounds)
      and if result.proposal() is some(fix) { in_steps.follows(fix, survey.backgrounds) }
  }

  // Whatever is shipped is readable.
  claim if result.to_ship() is some(shipped) { all_pass(survey.backgrounds, shipped) }

  readings = survey.readings
  if readings.all(words => words.all(reading => reading.failing == 0)) {
    return Findings { readings, is_readable: true, dark: none, light: none }
  }

  colors = pages(survey.palettes)
  dark = faintest(colors, :dark, none, survey.backgrounds)
  light = faintest(colors, :light, none, survey.backgrounds)
  var found = Findings { readings, is_readable: false, dark, light }
  if step is some(size) {
    found.in_steps = StepChoice.of(size, found.proposal(), colors, survey.backgrounds)
  }

  found
}

pub fn Findings.proposal(self) -> Fix? {
  // The dark overlay wins a tie.
  claim if @dark is some(dark) and @light is some(light) and dark.opacity == light.opacity {
    result == @dark
  }

  overlay.fainter(@dark, @light)
}

// The overlay that will be shipped. With a step, that's never one between steps.
pub fn Findings.to_ship(self) -> Rgba? {
  if @in_steps is some(in_steps) { return in_steps.overlay?.color() }
  @proposal()?.color()
}
