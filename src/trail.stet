// Remembers which background and word each color was first seen under, on one screen. Whatever the
// overlay, the first word to fail is the first that had a failing color. So it can be found without
// keeping the backgrounds' pixels, or reading them again.
import ./color { Rgba }
import ./contrast { Ratio }
import ./measure { Sample, Spot, measure, passes, ratio_at }
import ./palette { Palette }

part proofs/trail

// `words` has each word on each background so far, in the report's order. `firsts` has just the
// colors that were new there, for that color of text and ratio.
pub type Trail {
  seen: Map<(Rgba, Ratio), Palette> = Map(),
  firsts: List<Sample?> = [],
  pub readonly words: ProofOnly<List<Sample>> = proof_only([]),
}
  claim @firsts.size == @words.size
  claim every kind, colors in @seen { kind == (colors.ink, colors.required) }
  claim every spot: Spot {
    if is_in(@seen, spot) { is_among(@firsts, @firsts.size, spot) }
  }
  claim every i, word in @words {
    every spot: Spot {
      (if has(@firsts[i], spot) { word.has(spot) })
        and (if word.has(spot) { is_among(@firsts, i + 1, spot) })
    }
  }

spec fn is_in(seen: Map<(Rgba, Ratio), Palette>, spot: Spot) -> Bool {
  seen.get((spot.ink, spot.required)) is some(colors) and colors.has(spot)
}

spec fn has(fresh: Sample?, spot: Spot) -> Bool { fresh is some(sample) and sample.has(spot) }

spec fn is_among(firsts: [Sample?], count: Int, spot: Spot) -> Bool {
  any i, fresh in firsts { i < count and has(fresh, spot) }
}

pub fn Trail.new() -> Trail {
  claim result.words.is_empty()

  Trail {}
}

pub fn Trail.add(edit self, sample: Sample) {
  claim @words == old @words + [sample]

  Sample { pixels, ink, required } = sample
  fresh = @seen.get_or_insert_by((ink, required), () => Palette.new(ink, required)).add_new(pixels)
  @firsts.push(if fresh.is_empty() { none } else { Sample { pixels: fresh, ink, required } })
  @words = proof_only(@words + [sample])
}

// Which of the words, counting from the first background's, is the first to fail under the overlay.
pub fn Trail.first_failing(self, overlay: Rgba) -> Size? {
  claim if result is some(i) { i < @words.size and not passes(@words[i], overlay) }
  claim every i in 0..(result else @words.size) { passes(@words[i], overlay) }

  for i, fresh in @firsts {
    // Each color under an earlier word was new at or before it, and so has been measured.
    invariant every word in @words[..i] { passes(word, overlay) }

    if fresh is some(sample) and measure(sample, overlay).failing > 0 {
      proof fewer_colors_pass(sample, @words[i], overlay)
      return i
    }

    proof first_colors_decide(@firsts, i + 1, @words[i], overlay)
  }

  none
}
