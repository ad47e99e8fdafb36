// Why the worst color of each page decides for every pixel.
part of overlay

proof fn some_pixel_matches(pixels: [Rgba], shade: Rgba, overlay: Rgba, ink: Rgba) {
  require has_color(pixels, shade)
  claim any pixel in pixels {
    ratio_at(pixel, overlay, ink) == ratio_at(shade, overlay, ink)
  }
}

proof fn one_spot_decides(backgrounds: [List<Sample>], spot: Spot, overlay: Rgba) {
  require was_seen(backgrounds, spot)
  claim if spot.ratio(overlay) < spot.required { not all_pass(backgrounds, overlay) }
  claim not reaches(backgrounds, overlay, spot.ratio(overlay) + 1)
}

proof fn worst_spots_decide(
  backgrounds: [List<Sample>],
  pages: [Page],
  worsts: [Spot],
  overlay: Rgba,
  lowest: Int,
) {
  require every spot: Spot { on_pages(pages, spot) == was_seen(backgrounds, spot) }
  require worsts.size == pages.size,
    every i, page in pages { is_worst_on(page, worsts[i], overlay) }
  require every worst in worsts { worst.ratio(overlay) >= max(worst.required, lowest) }
  claim all_pass(backgrounds, overlay) and reaches(backgrounds, overlay, lowest)

  prove every samples in backgrounds {
    every sample in samples {
      every pixel in sample.pixels {
        ratio_at(pixel, overlay, sample.ink) >= max(sample.required, lowest)
      }
    }
  } by {
    spot = Spot { pixel, ink: sample.ink, required: sample.required }
    prove sample.has(spot) and was_seen(backgrounds, spot) and on_pages(pages, spot)
  }
}
