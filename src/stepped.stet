// Chooses the overlay to ship, when overlays only come in steps.
import ./color { Rgba, with_alpha }
import ./crop { Percent }
import ./measure { Sample, Spot }
import ./overlay { Fix, Shade, fainter, faintest, was_seen }
import ./palette { Page, on_pages }
import ./steps { Step, opacity_of, percent_of }

// An overlay as it's written in a style sheet.
pub data Stepped { shade: Shade, percent: Percent }

pub fn Stepped.color(self) -> Rgba { with_alpha(@shade.tint, opacity_of(@percent)) }

// `overlay` is none if no step of either color works.
pub data InSteps { step: Step, overlay: Stepped? }

// This is nearly always the proposal rounded up. But a stronger overlay can break a word that
// passed, so the steps are measured too, and the faintest that works is chosen. The proposal's
// color wins a tie.
pub fn InSteps.of(
  step: Step,
  proposal: Fix?,
  pages: [Page],
  backgrounds: ProofOnly<List<List<Sample>>>,
) -> InSteps {
  require pages.size > 0
  proved require every spot: Spot { on_pages(pages, spot) == was_seen(backgrounds, spot) }

  proposed = proposal else return InSteps { step, overlay: none }
  dark = faintest(pages, :dark, step, backgrounds)
  light = faintest(pages, :light, step, backgrounds)
  chosen = if proposed.shade is :dark { fainter(dark, light) } else { fainter(light, dark) }
  InSteps {
    step,
    overlay: chosen.map(fix => Stepped { shade: fix.shade, percent: percent_of(fix.opacity) }),
  }
}
