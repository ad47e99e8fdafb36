// Why only the colors that were new under each word need to be measured.
part of trail

proof fn color_passes(sample: Sample, spot: Spot, overlay: Rgba) {
  claim if sample.has(spot) and passes(sample, overlay) { spot.ratio(overlay) >= spot.required }
}

proof fn fewer_colors_pass(fresh: Sample, word: Sample, overlay: Rgba) {
  require every spot: Spot {
    if fresh.has(spot) { word.has(spot) }
  }

  claim if passes(word, overlay) { passes(fresh, overlay) }

  prove every pixel in fresh.pixels {
    if passes(word, overlay) { ratio_at(pixel, overlay, fresh.ink) >= fresh.required }
  } by {
    spot = Spot { pixel, ink: fresh.ink, required: fresh.required }
    prove fresh.has(spot) and word.has(spot)
  }
}

proof fn first_colors_decide(
  firsts: [List<Sample?>],
  background: Int,
  next: Int,
  word: Sample,
  overlay: Rgba,
) {
  require every spot: Spot {
    if word.has(spot) { is_among(firsts, background, next, spot) }
  }

  require every b, words in firsts {
    every w, fresh in words {
      if comes_before(b, w, background, next) and fresh is some(sample) { passes(sample, overlay) }
    }
  }

  claim passes(word, overlay)

  prove every pixel in word.pixels { ratio_at(pixel, overlay, word.ink) >= word.required } by {
    spot = Spot { pixel, ink: word.ink, required: word.required }
    prove every b, words in firsts {
      every w, fresh in words {
        if comes_before(b, w, background, next) and has(fresh, spot) {
          spot.ratio(overlay) >= spot.required
        }
      }
    } by {
      if fresh is some(sample) { color_passes(sample, spot, overlay) }
    }
  }
}
