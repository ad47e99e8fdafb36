// Brightness in 16 bits, for 64 pixels at once. That settles whether nearly every pixel is under a
// ratio, and says which few are too close to call.
import masks
import ./color { Rgba }
import ./contrast { Ratio, flare, full_light, light }
import ./lanes { Group, Lanes, Table }

// White's brightness, which leaves room for the flare.
const scale = 60_000
const scaled_flare = scale / (full_light / flare)

// What each level of a channel adds, rounded down, as its two bytes.
type Channel { low: Table, high: Table }

fn Channel.of(shift: Int) -> Channel {
  lights = List.filled_by(256, level => Int(i128(light(u32(level) << shift)) * scale / full_light))
  Channel {
    low: Table.of(level => u8(lights[level] % 256)),
    high: Table.of(level => u8(lights[level] / 256)),
  }
}

const red = Channel.of(24)
const green = Channel.of(16)
const blue = Channel.of(8)

type Lights = [u16; 64]

inline fn Channel.lights(self, levels: Lanes) -> Lights {
  (low, high) = (@low.look_up(levels), @high.look_up(levels))
  var out = [u16(0); 64]
  for k in 0..64 { out[k] = u16(low[k]) | (u16(high[k]) << 8) }
  out
}

// Each has the flare added, and is short of the truth by less than 3.
inline fn lights(group: Group) -> Lights {
  (reds, greens, blues) =
    (red.lights(group.red), green.lights(group.green), blue.lights(group.blue))
  var out = [u16(0); 64]
  for k in 0..64 { out[k] = reds[k] +% greens[k] +% blues[k] +% scaled_flare }
  out
}

// The two sides of each pixel's ratio.
pub type Estimate { lighter: Lights, darker: Lights }

pub inline fn Estimate.of(ground: Group, ink: Rgba) -> Estimate {
  grounds = lights(ground)

  // Only translucent text takes on the color of what's under it.
  inks = if color.alpha(ink) == 255 {
    [u16(light(ink) / (full_light / scale + 1) + scaled_flare); 64]
  } else {
    lights(ground.tinted(ink))
  }

  var out = Estimate { lighter: [0; 64], darker: [0; 64] }
  for k in 0..64 {
    (out.lighter[k], out.darker[k]) = (max(grounds[k], inks[k]), min(grounds[k], inks[k]))
  }

  out
}

// One over a ratio, in 16 bits.
pub type Limit { inverse: u16 }

pub inline fn Limit.of(ratio: Ratio) -> Limit {
  Limit { inverse: u16(min(100 * 65_536 / u32(ratio), 65_535)) }
}

// How bright the darker side may be. It's short of the truth by less than 5.
inline fn Estimate.allowed(self, limit: Limit, k: Int) -> u16 {
  u16.wrap((u32(@lighter[k]) * u32(limit.inverse)) >> 16)
}

// A bit for each pixel that isn't certain to meet the limit.
pub inline fn Estimate.maybe_below(self, limit: Limit) -> u64 {
  masks.bitmask_x64(k => @allowed(limit, k) < @darker[k] +% 4)
}

pub inline fn Estimate.surely_below(self, limit: Limit) -> u64 {
  masks.bitmask_x64(k => @allowed(limit, k) +% 5 < @darker[k])
}
