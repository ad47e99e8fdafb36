// Finds the faintest overlay that makes every word pass on every background.
import parallel
import ./color { Rgba, with_alpha }
import ./contrast { Ratio }
import ./measure { Sample, Spot, has_color, measure, passes, ratio_at }
import ./palette { Page, on_pages }
import ./step_size { StepSize, allows }

part proofs/overlay

pub table Shade | tint: Rgba {
  dark          | color.black
  light         | color.white
}

// `lowest` is the worst ratio that was found when every color was measured again, under the
// overlay.
pub data Fix { shade: Shade, opacity: u8, lowest: Ratio }

pub fn Fix.color(self) -> Rgba { with_alpha(@shade.tint, @opacity) }

// Whether this is a pixel under one of the words, on one of the backgrounds.
pub spec fn was_seen(backgrounds: [List<Sample>], spot: Spot) -> Bool {
  any samples in backgrounds {
    any sample in samples { sample.has(spot) }
  }
}

pub spec fn all_pass(backgrounds: [List<Sample>], overlay: Rgba) -> Bool {
  every samples in backgrounds {
    every sample in samples { passes(sample, overlay) }
  }
}

spec fn fixes(backgrounds: [List<Sample>], shade: Shade, step: StepSize?, opacity: Int) -> Bool {
  0 <= opacity <= 255
    and allows(step, u8(opacity))
    and all_pass(backgrounds, with_alpha(shade.tint, u8(opacity)))
}

spec fn reaches(backgrounds: [List<Sample>], overlay: Rgba, ratio: Int) -> Bool {
  every samples in backgrounds {
    every sample in samples {
      every pixel in sample.pixels { ratio_at(pixel, overlay, sample.ink) >= ratio }
    }
  }
}

// A fix passes, every fainter one fails, and its lowest ratio is true. With no fix, no opacity
// passes. With a step, only the opacities that it allows count.
pub spec fn is_faintest(
  found: Fix?,
  backgrounds: [List<Sample>],
  shade: Shade,
  step: StepSize?,
) -> Bool {
  fix = found else return every opacity in 0..256 { not fixes(backgrounds, shade, step, opacity) }
  fix.shade == shade
    and fixes(backgrounds, shade, step, fix.opacity)
    and (every fainter in 0..fix.opacity { not fixes(backgrounds, shade, step, fainter) })
    and reaches(backgrounds, fix.color(), fix.lowest)
    and not reaches(backgrounds, fix.color(), fix.lowest + 1)
}

// Returns none if no opacity works. The pages have the colors under the words on the `backgrounds`.
//
// A binary search would be wrong, since a stronger overlay can break a word that passed: darkening
// a white picture under gray text makes it worse before it makes it better. So every opacity is
// ruled out in turn, by a color that fails. Each page's worst color rules out a long run of them,
// and all the colors are only measured at an opacity that those few allow.
pub fn faintest(
  pages: [Page],
  shade: Shade,
  step: StepSize?,
  backgrounds: ProofOnly<List<List<Sample>>>,
) -> Fix? {
  require pages.size > 0
  proved require every spot: Spot { on_pages(pages, spot) == was_seen(backgrounds, spot) }
  claim is_faintest(result, backgrounds, shade, step)

  var suspects = List<Spot>()
  for opacity in 0..256 {
    // Every opacity so far is between steps, or was ruled out by a color that's really under a
    // word.
    invariant every fainter in 0..opacity { not fixes(backgrounds, shade, step, fainter) }
    invariant every suspect in suspects { was_seen(backgrounds, suspect) }

    if not allows(step, u8(opacity)) { continue }
    overlay = with_alpha(shade.tint, u8(opacity))
    if suspects.find_where(suspect => suspect.ratio(overlay) < suspect.required) is some(i) {
      proof one_spot_decides(backgrounds, suspects[i], overlay)
      suspects.swap(0, i)  // It will probably rule out the next opacity too.
      continue
    }

    suspects = parallel.map(pages, page => worst_color(page, overlay))
    prove every i, page in pages { is_worst_on(page, suspects[i], overlay) }

    if suspects.all(suspect => suspect.ratio(overlay) >= suspect.required) {
      lowest = suspects.map(suspect => suspect.ratio(overlay)).min() else panic("there are pages")
      proof worst_spots_decide(backgrounds, pages, suspects, overlay, lowest)
      prove every suspect in suspects {
        not reaches(backgrounds, overlay, suspect.ratio(overlay) + 1)
      } by {
        one_spot_decides(backgrounds, suspect, overlay)
      }

      return Fix { shade, opacity: u8(opacity), lowest }
    }

    prove every suspect in suspects {
      if suspect.ratio(overlay) < suspect.required { not all_pass(backgrounds, overlay) }
    } by {
      one_spot_decides(backgrounds, suspect, overlay)
    }
  }

  none
}

spec fn is_worst_on(page: Page, worst: Spot, overlay: Rgba) -> Bool {
  page.has(worst) and every spot: Spot {
    if page.has(spot) { worst.ratio(overlay) <= spot.ratio(overlay) }
  }
}

fn worst_color(page: Page, overlay: Rgba) -> Spot {
  claim is_worst_on(page, result, overlay)

  sample = page.sample()
  pixel = sample.pixels[measure(sample, overlay).worst_at]
  prove every shade: Rgba {
    if has_color(sample.pixels, shade) {
      ratio_at(pixel, overlay, sample.ink) <= ratio_at(shade, overlay, sample.ink)
    }
  } by {
    some_pixel_matches(sample.pixels, shade, overlay, sample.ink)
  }

  Spot { pixel, ink: sample.ink, required: sample.required }
}

// Chooses the fainter of two overlays, or the first if they tie.
pub fn fainter(first: Fix?, second: Fix?) -> Fix? {
  claim result == first or result == second
  claim if first is some(a) and second is some(b) and a.opacity == b.opacity { result == first }
  claim if first is some(fix) { result is some(chosen) and chosen.opacity <= fix.opacity }
  claim if second is some(fix) { result is some(chosen) and chosen.opacity <= fix.opacity }

  a = first else return second
  b = second else return first
  if a.opacity <= b.opacity { first } else { second }
}
