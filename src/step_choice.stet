// Chooses the overlay to ship, when overlays only come in steps.
import ./color { Rgba, with_alpha }
import ./measure { Sample, Spot }
import ./overlay { Fix, Shade, all_pass, fainter, faintest, was_seen }
import ./palette { Page, on_pages }
import ./percent { Percent, opacity_of, percent_of }
import ./step_size { StepSize }

// An overlay as it's written in a style sheet.
pub data PercentOverlay { shade: Shade, percent: Percent }

pub fn PercentOverlay.color(self) -> Rgba { with_alpha(@shade.tint, opacity_of(@percent)) }

// The overlay that was chosen for steps of this size. It's none if no step of either color works.
pub data StepChoice { step: StepSize, overlay: PercentOverlay? }

spec fn PercentOverlay.works(self, backgrounds: [List<Sample>], step: StepSize) -> Bool {
  @percent % step == 0 and all_pass(backgrounds, @color())
}

// The overlay is a whole number of steps and makes every word pass, and no fainter step of either
// color does. With no overlay, no step works.
pub spec fn StepChoice.is_faintest(self, backgrounds: [List<Sample>]) -> Bool {
  (if @overlay is some(given) { given.works(backgrounds, @step) }) and every other: PercentOverlay {
    if other.works(backgrounds, @step) {
      @overlay is some(given) and given.percent <= other.percent
    }
  }
}

// Whether this is the first step that's at least as strong as the fix, in its color.
spec fn PercentOverlay.rounds_up(self, fix: Fix, step: StepSize) -> Bool {
  @shade == fix.shade and opacity_of(@percent) >= fix.opacity and every lower: Percent {
    if lower < @percent and lower % step == 0 { opacity_of(lower) < fix.opacity }
  }
}

// The overlay is the proposal rounded up, unless a word would fail under that.
pub spec fn StepChoice.follows(self, proposal: Fix, backgrounds: [List<Sample>]) -> Bool {
  every rounded: PercentOverlay {
    if rounded.rounds_up(proposal, @step) and rounded.works(backgrounds, @step) {
      @overlay == rounded
    }
  }
}

// This is nearly always the proposal rounded up. But a stronger overlay can break a word that
// passed, so the steps are measured too, and the faintest that works is chosen. The proposal's
// color wins a tie.
pub fn StepChoice.of(
  step: StepSize,
  proposal: Fix?,
  pages: [Page],
  backgrounds: ProofOnly<List<List<Sample>>>,
) -> StepChoice {
  require pages.size > 0
  proved require every spot: Spot { on_pages(pages, spot) == was_seen(backgrounds, spot) }
  proved require every shade: Shade {
    every opacity: u8 {
      if all_pass(backgrounds, with_alpha(shade.tint, opacity)) {
        proposal is some(fix) and fix.opacity <= opacity
      }
    }
  }

  claim result.step == step and result.is_faintest(backgrounds)
  claim if proposal is some(fix) { result.follows(fix, backgrounds) }

  proposed = proposal else return StepChoice { step, overlay: none }
  dark = faintest(pages, :dark, step, backgrounds)
  light = faintest(pages, :light, step, backgrounds)
  chosen = if proposed.shade is :dark { fainter(dark, light) } else { fainter(light, dark) }
  StepChoice {
    step,
    overlay: chosen.map(fix => PercentOverlay {
      shade: fix.shade,
      percent: percent_of(fix.opacity),
    }),
  }
}
