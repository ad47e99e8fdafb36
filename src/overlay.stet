// Finds the faintest overlay that makes every word pass on every background.
import parallel
import ./color { Rgba, with_alpha }
import ./contrast { Ratio }
import ./measure { measure, passes, ratio_at }
import ./palette { Page }

pub table Shade | tint: Rgba {
  dark          | color.black
  light         | color.white
}

// `lowest` is the worst ratio that was found when every color was measured again, under the
// overlay.
pub data Fix { shade: Shade, opacity: u8, lowest: Ratio }

pub fn Fix.color(self) -> Rgba { with_alpha(@shade.tint, @opacity) }

spec fn fixes(pages: [Page], shade: Shade, opacity: Int) -> Bool {
  0 <= opacity <= 255
    and every page in pages { passes(page.sample(), with_alpha(shade.tint, u8(opacity))) }
}

spec fn reaches(pages: [Page], overlay: Rgba, ratio: Int) -> Bool {
  every page in pages {
    every pixel in page.sample().pixels { ratio_at(pixel, overlay, page.ink()) >= ratio }
  }
}

// A fix passes, every fainter one fails, and its lowest ratio is true. With no fix, no opacity
// passes.
pub spec fn is_faintest(found: Fix?, pages: [Page], shade: Shade) -> Bool {
  fix = found else return every opacity in 0..256 { not fixes(pages, shade, opacity) }
  fix.shade == shade
    and fixes(pages, shade, fix.opacity)
    and (every fainter in 0..fix.opacity { not fixes(pages, shade, fainter) })
    and reaches(pages, fix.color(), fix.lowest)
    and not reaches(pages, fix.color(), fix.lowest + 1)
}

// A color that's likely to fail, under text that has this color and needs this ratio.
data Suspect { pixel: Rgba, ink: Rgba, required: Ratio }

fn Suspect.ratio(self, overlay: Rgba) -> Ratio { ratio_at(@pixel, overlay, @ink) }

// Returns none if no opacity works.
//
// A binary search would be wrong, since a stronger overlay can break a word that passed: darkening
// a white picture under gray text makes it worse before it makes it better. So every opacity is
// ruled out in turn, by a color that fails. Each page's worst color rules out a long run of them,
// and all the colors are only measured at an opacity that those few allow.
pub fn faintest(pages: [Page], shade: Shade) -> Fix? {
  require pages.size > 0
  tested claim is_faintest(result, pages, shade)

  var suspects = List<Suspect>()
  for opacity in 0..=255 {
    overlay = with_alpha(shade.tint, u8(opacity))
    if suspects.find_where(suspect => suspect.ratio(overlay) < suspect.required) is some(i) {
      suspects.swap(0, i)  // It will probably rule out the next opacity too.
      continue
    }

    suspects = parallel.map(pages, page => worst_color(page, overlay))
    if suspects.all(suspect => suspect.ratio(overlay) >= suspect.required) {
      lowest = suspects.map(suspect => suspect.ratio(overlay)).min() else panic("there are pages")
      return Fix { shade, opacity: u8(opacity), lowest }
    }
  }

  none
}

fn worst_color(page: Page, overlay: Rgba) -> Suspect {
  sample = page.sample()
  Suspect {
    pixel: sample.pixels[measure(sample, overlay).worst_at],
    ink: sample.ink,
    required: sample.required,
  }
}

// Chooses the fainter of two overlays, or the first if they tie.
pub fn fainter(first: Fix?, second: Fix?) -> Fix? {
  claim result == first or result == second
  claim if first is some(fix) { result is some(chosen) and chosen.opacity <= fix.opacity }
  claim if second is some(fix) { result is some(chosen) and chosen.opacity <= fix.opacity }

  a = first else return second
  b = second else return first
  if a.opacity <= b.opacity { first } else { second }
}
