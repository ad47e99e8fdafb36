import random
import ./measure { ratio_at }

test "an estimate is never wrong, even about a pixel's own ratio" (
  seed: u32,
  ink: Rgba,
  is_opaque: Bool,
) {
  var rng = random.new(seed)
  (shade, spread) = (if is_opaque { ink | 0xff } else { ink }, 1 << rng.below(9))
  pixels = List.filled_by(
    64,
    _ => color.rgba(u8(rng.below(spread)), u8(rng.below(spread)), u8(rng.below(spread)), 255),
  )
  estimate = Estimate.of(lanes.split(pixels).0, shade)
  for k, pixel in pixels {
    ratio = ratio_at(pixel, color.clear, shade)
    expect ((estimate.surely_below(Limit.of(ratio)) >> k) & 1) == 0
    if ratio < 2100 {
      expect ((estimate.maybe_below(Limit.of(ratio + 1)) >> k) & 1) == 1
    }
  }
}

test "a pixel that's a percent from the limit isn't in doubt" {
  estimate = Estimate.of(Group.filled(0x767676ff), color.white)  // That's 4.54:1.
  expect estimate.maybe_below(Limit.of(450)) == 0
  expect estimate.surely_below(Limit.of(459)) == ~u64(0)
}
