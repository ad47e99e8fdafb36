// WCAG 2's contrast ratio, in whole numbers, with every rounding made against passing.
import big { Nat }
import ./color { Rgba, blue, green, red }

// Linear brightness (WCAG's relative luminance), where white is `full_light`.
pub const full_light = 1_000_000_000_000_000
pub type Light = Int where 0 <= it <= full_light

// WCAG adds 0.05 to both sides of a ratio, for the light that a screen reflects.
pub const flare = full_light / 20

// A contrast ratio in hundredths, so 4.5:1 is 450.
pub type Ratio = Int where 100 <= it <= 2100

// What each level of a channel adds to a pixel's brightness.
const red_light = light_table(2126)
const green_light = light_table(7152)
const blue_light = light_table(722)

// The weight is in ten-thousandths.
fn light_table(weight: Int) -> [Light; 256] {
  var lights: [Light; 256] = [0; 256]
  for level in 0..256 {
    lights[level] = linear(level, weight * (full_light / 10_000))
  }

  lights
}

// Converts an sRGB level to linear light out of `share`, and rounds down. It uses no floats, so the
// rounding is exact.
fn linear(level: Int, share: Int) -> Int {
  if level <= 10 { return share * level * 5 / 16_473 }  // That's level / 255 / 12.92.

  // ((level / 255 + 0.055) / 1.055) ^ 2.4 is the fifth root of this fraction's twelfth power.
  scaled = power(share, 5).mul(power(1000 * level + 14_025, 12))
  divisor = power(269_025, 12)
  var root = 0
  for bit in reverse 0..share.bit_width() {
    guess = root + (1 << bit)
    if power(guess, 5).mul(divisor).compare(scaled) <= 0 { root = guess }
  }

  root
}

fn power(base: Int, exponent: Size) -> Nat { Nat.from_u64(u64(base)).pow(exponent) }

// A pixel's brightness, rounded down.
pub inline fn light(pixel: Rgba) -> Light {
  red_light[red(pixel)] + green_light[green(pixel)] + blue_light[blue(pixel)]
}

// The most that the true brightness can be. Each of three channels lost less than 1 to rounding,
// but black lost nothing, and has to reach 21:1 against white.
pub inline fn at_most(rounded: Light) -> Int {
  if rounded == 0 { 0 } else { rounded + 3 }
}

// The contrast between two brightnesses, rounded down.
pub fn ratio(a: Light, b: Light) -> Ratio {
  max(100, 100 * (max(a, b) + flare) / (at_most(min(a, b)) + flare))
}

// Whether the contrast is under `limit`, with no division.
pub inline fn is_below(a: Light, b: Light, limit: Ratio) -> Bool {
  claim result == (ratio(a, b) < limit)

  (limit > 100) & (100 * (max(a, b) + flare) < limit * (at_most(min(a, b)) + flare))
}

// Whether `exact / parts` is a brightness that `light` could have rounded down to `rounded`.
spec fn rounds_to(exact: Int, parts: Int, rounded: Int) -> Bool {
  rounded * parts <= exact <= (rounded + 3) * parts and (rounded > 0 or exact == 0)
}

// Whatever the true brightnesses were, their ratio is at least the one that's reported.
pub proof fn never_rounds_up(a: Light, b: Light, exact_a: Int, exact_b: Int, parts: Int) {
  require parts > 0, rounds_to(exact_a, parts, a), rounds_to(exact_b, parts, b)

  // WCAG's 0.05 is written out as a twentieth of white, so that a wrong `flare` can't meet this.
  claim ratio(a, b) * (20 * min(exact_a, exact_b) + full_light * parts)
    <= 100 * (20 * max(exact_a, exact_b) + full_light * parts)

  if ratio(a, b) > 100 {
    scaled(
      ratio(a, b),
      at_most(min(a, b)) + flare,
      max(a, b) + flare,
      min(exact_a, exact_b) + flare * parts,
      parts,
    )
  }
}

proof fn scaled(limit: Int, darker: Int, lighter: Int, exact_darker: Int, parts: Int) {
  require limit > 0, parts > 0, limit * darker <= 100 * lighter, exact_darker <= darker * parts
  claim limit * exact_darker <= 100 * lighter * parts
}

// Nor is it needlessly low: a ratio that clears a limit by the tables' error is reported to meet
// it.
pub proof fn reaches_the_limit(lighter: Light, darker: Light, limit: Ratio) {
  require 100 * (lighter + flare) >= limit * (darker + 3 + flare)
  claim ratio(lighter, darker) >= limit and ratio(darker, lighter) >= limit
}

// Writes a ratio as in 4.50.
pub fn ratio_text(hundredths: Ratio) -> Text {
  "{hundredths / 100}.{(hundredths % 100).zero_pad(2)}"
}
