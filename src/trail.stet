// Remembers which background and word each color was first seen under, on one screen. Whatever the
// overlay, the first word to fail is the first that had a failing color. So it can be found without
// keeping the backgrounds' pixels, or reading them again.
import ./color { Rgba }
import ./contrast { Ratio }
import ./measure { Sample, Spot, measure, passes, ratio_at }
import ./palette { Palette }

part proofs/trail

// One word on one background, by their indexes.
pub data WordOn { background: Size, word: Size }

// The report goes through the backgrounds, and through the words on each.
spec fn comes_before(background: Int, word: Int, later_background: Int, later_word: Int) -> Bool {
  background < later_background or (background == later_background and word < later_word)
}

// `backgrounds` has the words on each background so far. For each of those, `firsts` has just the
// colors that were new there, for that color of text and ratio.
pub type Trail {
  seen: Map<(Rgba, Ratio), Palette> = Map(),
  firsts: List<List<Sample?>> = [],
  pub readonly backgrounds: ProofOnly<List<List<Sample>>> = proof_only([]),
}
  claim @firsts.size == @backgrounds.size
    and every b, words in @backgrounds { @firsts[b].size == words.size }
  claim are_keyed(@seen)
  claim every spot: Spot {
    if is_in(@seen, spot) { is_among(@firsts, @firsts.size, 0, spot) }
  }
  claim every b, words in @backgrounds {
    every w, word in words {
      every spot: Spot {
        (if has(@firsts[b][w], spot) { word.has(spot) })
          and (if word.has(spot) { is_among(@firsts, b, w + 1, spot) })
      }
    }
  }

spec fn are_keyed(seen: Map<(Rgba, Ratio), Palette>) -> Bool {
  every kind, colors in seen { kind == (colors.ink, colors.required) }
}

spec fn is_in(seen: Map<(Rgba, Ratio), Palette>, spot: Spot) -> Bool {
  seen.get((spot.ink, spot.required)) is some(colors) and colors.has(spot)
}

spec fn has(fresh: Sample?, spot: Spot) -> Bool { fresh is some(sample) and sample.has(spot) }

// Whether the spot's color was new under some word that comes before this one.
spec fn is_among(firsts: [List<Sample?>], background: Int, word: Int, spot: Spot) -> Bool {
  any b, words in firsts {
    any w, fresh in words { comes_before(b, w, background, word) and has(fresh, spot) }
  }
}

pub fn Trail.new() -> Trail {
  claim result.backgrounds.is_empty()

  Trail {}
}

// Adds the words on the next background.
pub fn Trail.add(edit self, samples: [Sample]) {
  claim @backgrounds == old @backgrounds + [samples]

  @firsts.push(new_colors(edit @seen, samples))
  @backgrounds = proof_only(@backgrounds + [samples])
}

// Adds each word's colors to those `seen`, and returns the ones that weren't there yet.
fn new_colors(edit seen: Map<(Rgba, Ratio), Palette>, samples: [Sample]) -> List<Sample?> {
  proved require are_keyed(seen)
  claim are_keyed(seen) and result.size == samples.size
  claim every spot: Spot {
    if is_in(seen, spot) {
      is_in(old seen, spot) or any fresh in result { has(fresh, spot) }
    }
  }

  claim every w, word in samples {
    every spot: Spot {
      (if has(result[w], spot) { word.has(spot) })
        and (if word.has(spot) {
          is_in(old seen, spot) or any fresh in result[..=w] { has(fresh, spot) }
        })
    }
  }

  var firsts = List<Sample?>()
  firsts.reserve_exact(samples.size)
  for sample in samples {
    Sample { pixels, ink, required } = sample
    fresh = seen.get_or_insert_by((ink, required), () => Palette.new(ink, required)).add_new(pixels)
    firsts.push(if fresh.is_empty() { none } else { Sample { pixels: fresh, ink, required } })
  }

  firsts
}

// Whether every word that comes before this one passes under the overlay.
spec fn Trail.passes_before(self, background: Int, word: Int, overlay: Rgba) -> Bool {
  every b, words in @backgrounds {
    every w, sample in words {
      if comes_before(b, w, background, word) { passes(sample, overlay) }
    }
  }
}

pub spec fn Trail.fails_first(self, at: WordOn, overlay: Rgba) -> Bool {
  at.background < @backgrounds.size
    and at.word < @backgrounds[at.background].size
    and not passes(@backgrounds[at.background][at.word], overlay)
    and @passes_before(at.background, at.word, overlay)
}

// The first word in the report that fails under the overlay.
pub fn Trail.first_failing(self, overlay: Rgba) -> WordOn? {
  claim if result is some(at) {
    @fails_first(at, overlay)
  } else {
    @passes_before(@backgrounds.size, 0, overlay)
  }

  for background, words in @firsts {
    for word, fresh in words {
      // Each color under an earlier word was new at or before it, and so has been measured.
      invariant @passes_before(background, word, overlay)

      spec whole = @backgrounds[background][word]
      if fresh is some(sample) and measure(sample, overlay).failing > 0 {
        proof fewer_colors_pass(sample, whole, overlay)
        return WordOn { background, word }
      }

      proof first_colors_decide(@firsts, background, word + 1, whole, overlay)
    }
  }

  none
}
