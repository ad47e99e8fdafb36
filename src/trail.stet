// Remembers which background and word each color was first seen under, on one screen. Whatever the
// overlay, the first word to fail is the first that had a failing color. So it can be found without
// keeping the backgrounds' pixels, or reading them again.
import ./color { Rgba }
import ./contrast { Ratio }
import ./measure { Sample, Spot, measure, passes }
import ./palette { Palette }

// `words` has each word on each background so far, in the report's order. `firsts` has just the
// colors that were new there, for that color of text and ratio.
pub type Trail {
  seen: Map<(Rgba, Ratio), Palette> = Map(),
  firsts: List<Sample?> = [],
  pub readonly words: ProofOnly<List<Sample>> = proof_only([]),
}

pub fn Trail.new() -> Trail { Trail {} }

pub fn Trail.add(edit self, sample: Sample) {
  Sample { pixels, ink, required } = sample
  fresh = @seen.get_or_insert_by((ink, required), () => Palette.new(ink, required)).add_new(pixels)
  @firsts.push(if fresh.is_empty() { none } else { Sample { pixels: fresh, ink, required } })
  @words = proof_only(@words + [sample])
}

// Which of the words, counting from the first background's, is the first to fail under the overlay.
pub fn Trail.first_failing(self, overlay: Rgba) -> Size? {
  @firsts.find_where(fresh => fresh is some(sample) and measure(sample, overlay).failing > 0)
}
