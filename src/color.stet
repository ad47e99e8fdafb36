// Whole-number sRGB colors, and how a translucent one is laid over another.

// A color or a pixel, as 0xRRGGBBAA. The channels aren't multiplied by the alpha.
pub type Rgba = u32

pub const black: Rgba = 0x000000ff
pub const white: Rgba = 0xffffffff
pub const clear: Rgba = 0

pub inline fn red(color: Rgba) -> u8 { u8(color >> 24) }
pub inline fn green(color: Rgba) -> u8 { u8((color >> 16) & 0xff) }
pub inline fn blue(color: Rgba) -> u8 { u8((color >> 8) & 0xff) }
pub inline fn alpha(color: Rgba) -> u8 { u8(color & 0xff) }

pub inline fn rgba(r: u8, g: u8, b: u8, a: u8) -> Rgba {
  claim red(result) == r and green(result) == g and blue(result) == b and alpha(result) == a

  (u32(r) << 24) | (u32(g) << 16) | (u32(b) << 8) | u32(a)
}

pub inline fn with_alpha(color: Rgba, opacity: u8) -> Rgba {
  claim result == rgba(red(color), green(color), blue(color), opacity)

  (color & 0xffffff00) | u32(opacity)
}

// The whole number that's nearest to the weighted mean. There are no ties, since 255 is odd.
pub spec fn nearest_mix(under: Int, over: Int, opacity: Int) -> Int {
  (under * (255 - opacity) + over * opacity + 127) / 255
}

// Lays `over` on an opaque pixel. The channels are mixed as they're stored, as browsers mix them.
pub inline fn blend(under: Rgba, over: Rgba) -> Rgba {
  claim red(result) == nearest_mix(red(under), red(over), alpha(over))
  claim green(result) == nearest_mix(green(under), green(over), alpha(over))
  claim blue(result) == nearest_mix(blue(under), blue(over), alpha(over))
  claim alpha(result) == 255

  opacity = alpha(over)
  rgba(
    mix(red(under), red(over), opacity),
    mix(green(under), green(over), opacity),
    mix(blue(under), blue(over), opacity),
    255,
  )
}

pub inline fn mix(under: u8, over: u8, opacity: u8) -> u8 {
  claim result == nearest_mix(under, over, opacity)

  u8(mix_wide(under, over, opacity))
}

// Everything here fits in 16 bits, and the division by 255 is the high half of a product.
pub inline fn mix_wide(under: u16, over: u16, opacity: u16) -> u16 {
  require under <= 255, over <= 255, opacity <= 255
  claim result == nearest_mix(under, over, opacity)

  sum = under *% (255 -% opacity) +% over *% opacity +% 128
  u16.wrap((u32(sum) * 257) >> 16)
}
