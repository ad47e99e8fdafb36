import random
import ./color { black, white }
import ./palette { Palette }

fn opacity_for(samples: [Sample], shade: Shade, step: StepSize? = none) -> u8? {
  palettes = samples.map(sample => {
    var colors = Palette.new(sample.ink, sample.required)
    colors.add(sample.pixels)
    colors
  })

  faintest(palette.pages(palettes), shade, step, proof_only([samples]))?.opacity
}

// The plain version tries every opacity on every pixel.
fn plain_opacity_for(samples: [Sample], shade: Shade) -> u8? {
  for opacity in 0..=255 {
    overlay = with_alpha(shade.tint, u8(opacity))
    if samples.all(s => s.pixels.all(pixel => ratio_at(pixel, overlay, s.ink) >= s.required)) {
      return u8(opacity)
    }
  }

  none
}

fn on(pixel: Rgba, ink: Rgba, required: Ratio) -> Sample {
  Sample { pixels: [pixel], ink, required }
}

expect opacity_for([on(white, white, 450)], :dark) == 137  // It leaves #767676.
expect opacity_for([on(white, white, 450)], :light) is none
expect opacity_for([on(black, black, 450)], :light) == 117  // It leaves #757575.
expect opacity_for([on(white, white, 2100)], :dark) == 255
expect opacity_for([on(black, white, 450)], :dark) == 0

test "the only opacity that suits both white and black words is found" {
  samples = [on(white, white, 454), on(white, black, 462)]
  expect opacity_for(samples, :dark) == 137
  expect opacity_for([on(white, white, 455), on(white, black, 462)], :dark) is none
}

test "an overlay that fixes one background has to keep the others passing" {
  gray: Rgba = 0x808080ff
  expect opacity_for([on(white, gray, 300)], :dark) == 0
  expect opacity_for([on(0x404040ff, gray, 300)], :dark) == 34
  expect opacity_for([on(white, gray, 300), on(0x404040ff, gray, 300)], :dark) == 200
}

test "the next step up is passed over if it breaks a word" {
  narrow = [on(white, white, 454), on(white, black, 462)]
  expect opacity_for(narrow, :dark, 1) is none

  // Darkening fixes the white word at 107, and breaks the gray one from 129 to 222.
  samples = [on(white, white, 300), on(white, 0x505050ff, 200)]
  expect opacity_for(samples, :dark) == 107
  expect opacity_for(samples, :dark, 5) == 115
  expect opacity_for(samples, :dark, 20) == 255
}

type Modest = Int where 100 <= it <= 500

test "generated words get the plain version's overlay" (seed: u32, shade: Shade, required: Modest) {
  var rng = random.new(seed), samples = List<Sample>()
  for _ in 0..=rng.below(3) {
    pixels = List.filled_by(rng.below(40) + 1, _ => u32(rng.below(1 << 32)))
    samples.push(Sample { pixels, ink: u32(rng.below(1 << 32)) | 0xc0, required })
  }

  expect opacity_for(samples, shade) == plain_opacity_for(samples, shade)
}

test "the fainter overlay is chosen, and the first wins a tie" {
  dark = Fix { shade: :dark, opacity: 9, lowest: 450 }
  expect fainter(dark, Fix { shade: :light, opacity: 9, lowest: 450 })?.shade == :dark
  expect fainter(dark, Fix { shade: :light, opacity: 8, lowest: 450 })?.shade == :light
  expect fainter(none, dark) == dark
}
