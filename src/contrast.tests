import ./color { black, white }

fn between(a: Rgba, b: Rgba) -> Ratio { ratio(light(a), light(b)) }

expect light(black) == 0 and light(white) == full_light
expect between(black, white) == 2100 and between(white, black) == 2100
expect between(0x808080ff, 0x808080ff) == 100
expect between(0x767676ff, white) == 454
expect ratio_text(405) == "4.05" and ratio_text(2100) == "21.00"

test "ratios that other tools round up to a pass stay below it" {
  expect between(0x777777ff, white) == 447  // 4.478
  expect between(0x959595ff, white) == 299  // 2.995
  expect between(0xff0000ff, white) == 399  // 3.998
}

// WCAG's own words, in floats.
fn wcag_linear(level: u8) -> F64 {
  c = F64(level) / 255.0
  if c <= 0.04045 { c / 12.92 } else { ((c + 0.055) / 1.055).pow(2.4) }
}

fn wcag_light(pixel: Rgba) -> F64 {
  0.2126 * wcag_linear(red(pixel))
    + 0.7152 * wcag_linear(green(pixel))
    + 0.0722 * wcag_linear(blue(pixel))
}

test "every entry of the tables is WCAG's value, as far as floats can tell" {
  for level in 0..256 {
    for shift in [8, 16, 24] {
      pixel = u32(level) << shift
      expect (F64(light(pixel)) - wcag_light(pixel) * 1e15).abs() < 2.0
      expect (light(pixel) == 0) == (level == 0)
    }
  }
}

test "a ratio is WCAG's, rounded down" (a: Rgba, b: Rgba) {
  (x, y) = (wcag_light(a) + 0.05, wcag_light(b) + 0.05)
  exact = 100.0 * max(x, y) / min(x, y)
  expect exact - 1.0 < F64(between(a, b)) <= exact + 1e-11
}

test "the tables add up to what 40-digit decimals give, with each entry rounded down" {
  expect red_light.sum() == 16_927_095_589_716_305
  expect green_light.sum() == 56_943_832_388_359_187
  expect blue_light.sum() == 5_748_524_466_498_118
}
