import random
import sim
import tasks
import ./color { with_alpha }
import ./measure { ratio_at }
import ./overlay { Shade }

// The plain version tries every opacity on every pixel of every background.
fn plain_fix(samples: [Sample], shade: Shade) -> Fix? {
  for opacity in 0..=255 {
    overlay = with_alpha(shade.tint, u8(opacity))
    worsts =
      samples.map(s => s.pixels.map(pixel => ratio_at(pixel, overlay, s.ink)).min() else 2100)
    if every i, sample in samples { worsts[i] >= sample.required } {
      return Fix { shade, opacity: u8(opacity), lowest: try worsts.min() }
    }
  }

  none
}

test "a survey's overlays are those that every background's own pixels need" (seed: u32) {
  var rng = random.new(seed), survey = Survey.new(3), all = List<Sample>()
  inks: [Rgba; 3] = [color.white, 0xffffffcc, u32(rng.below(1 << 32))]
  ratios: [Ratio; 2] = [150, 300]
  words = List.filled_by(rng.below(3) + 1, _ => (inks[rng.below(3)], ratios[rng.below(2)]))
  for background in [2, 0, 1] {
    samples = words.map(((ink, required)) => {
      varying = u32(rng.below(1 << 32))
      pixels = List.filled_by(rng.below(70) + 1, _ => (u32(rng.below(1 << 32)) & varying) | 0xff)
      Sample { pixels, ink, required }
    })

    all.extend(samples)
    survey.add(background, Measured.of(samples))
  }

  findings = Findings.of(survey)
  dark = plain_fix(all, :dark)
  expect findings.is_readable == (dark?.opacity == 0)
  if not findings.is_readable {
    expect (findings.dark, findings.light) == (dark, plain_fix(all, :light))
  }
}

test "surveys that are joined find what one survey of all their backgrounds does" (seed: u32) {
  var rng = random.new(seed), whole = Survey.new(4), halves = List.filled_by(2, _ => Survey.new(2))
  for background in 0..4 {
    measured = Measured.of(List.filled_by(rng.below(2) + 1, _ => Sample {
      pixels: List.filled_by(rng.below(5) + 1, _ => u32(rng.below(1 << 32)) | 0xff),
      ink: if rng.below(4) == 0 { 0x999999ff } else { color.white },
      required: 300,
    }))

    whole.add(background, measured)
    halves[background / 2].add(background % 2, measured)
  }

  expect Findings.of(Survey.joined(halves)) == Findings.of(whole)
}

fn survey_of(background_count: Size, added: [Size]) -> Survey {
  var survey = Survey.new(background_count)
  for background in added {
    survey.add(background, Measured.of([
      Sample { pixels: [color.black], ink: color.white, required: 450 },
    ]))
  }

  survey
}

expect Findings.of(survey_of(2, [1, 0])).is_readable

test "there's no verdict if a background was left out, or was added twice" {
  sim.allow_panics(1)
  added = each(List<Size>(), [0], [1], [0, 0], [0, 1, 1])
  expect tasks.isolated(() => Findings.of(survey_of(2, added))) fails tasks.StopReport { .. }
}
