// Brightness in 16 bits, for 64 pixels at once. That settles whether nearly every pixel is under a
// ratio, and says which few are too close to call.
import masks { Lane64 }
import ./color { Rgba, blend }
import ./contrast { Light, Ratio, flare, full_light, light }
import ./lanes { Group, Lanes, Table }

part proofs/estimate

// White's brightness, which leaves room for the flare.
const scale = 60_000
const scaled_flare = scale / (full_light / flare)

// What each level of a channel adds, rounded down, as its two bytes.
type Channel { low: Table, high: Table }

fn Channel.of(shift: Int) -> Channel {
  lights = List.filled_by(256, level => Int(i128(light(u32(level) << shift)) * scale / full_light))
  Channel {
    low: Table.of(level => u8(lights[level] % 256)),
    high: Table.of(level => u8(lights[level] / 256)),
  }
}

const red = Channel.of(24)
const green = Channel.of(16)
const blue = Channel.of(8)

inline fn Channel.get(self, level: u8) -> u16 {
  u16(@low.get(level)) | (u16(@high.get(level)) << 8)
}

// The build tries every entry of the tables.
const are_tables_right: Bool = every level in 0..256 {
  is_entry(red.get(u8(level)), light(color.rgba(u8(level), 0, 0, 255)))
    and is_entry(green.get(u8(level)), light(color.rgba(0, u8(level), 0, 255)))
    and is_entry(blue.get(u8(level)), light(color.rgba(0, 0, u8(level), 255)))
}

fn is_entry(entry: u16, exact: Light) -> Bool {
  i128(entry) * full_light <= i128(exact) * scale < (i128(entry) + 1) * full_light
}

// Whether this is a brightness with the flare added, and short of the truth by less than 3.
spec fn is_near(estimate: Int, exact: Int) -> Bool {
  estimate * full_light <= (exact + flare) * scale < (estimate + 3) * full_light
}

type Lights = [u16; 64]

inline fn Channel.lights(self, levels: Lanes) -> Lights {
  claim every k in 0..64 { result[k] == @get(levels[k]) }

  (low, high) = (@low.look_up(levels), @high.look_up(levels))
  var out = [u16(0); 64]
  for k in 0..64 { out[k] = u16(low[k]) | (u16(high[k]) << 8) }
  out
}

inline fn lights(group: Group) -> Lights {
  claim every k in 0..64 { is_near(result[k], light(group.pixel(k))) } by {
    entries_add_up(group.red[k], group.green[k], group.blue[k])
  }

  (reds, greens, blues) =
    (red.lights(group.red), green.lights(group.green), blue.lights(group.blue))
  var out = [u16(0); 64]
  for k in 0..64 { out[k] = reds[k] +% greens[k] +% blues[k] +% scaled_flare }
  out
}

// The two sides of each pixel's ratio, for text of the color `ink` on `ground`.
pub type Estimate {
  lighter: Lights,
  darker: Lights,
  pub readonly ground: ProofOnly<Group>,
  pub readonly ink: ProofOnly<Rgba>,
}
  claim every k in 0..64 {
    (a, b) = (light(@ground.pixel(k)), light(blend(@ground.pixel(k), @ink)))
    is_near(@lighter[k], max(a, b)) and is_near(@darker[k], min(a, b))
  }

// The exact ratio at one of the pixels.
pub spec fn Estimate.ratio(self, k: Lane64) -> Ratio {
  contrast.ratio(light(@ground.pixel(k)), light(blend(@ground.pixel(k), @ink)))
}

pub inline fn Estimate.of(ground: Group, ink: Rgba) -> Estimate {
  claim result.ground == ground and result.ink == ink

  grounds = lights(ground)

  // Only translucent text takes on the color of what's under it.
  inks = if color.alpha(ink) == 255 {
    [u16(light(ink) / (full_light / scale + 1) + scaled_flare); 64]
  } else {
    lights(ground.tinted(ink))
  }

  prove every k in 0..64 { is_near(inks[k], light(blend(ground.pixel(k), ink))) }
  var lighter = [u16(0); 64], darker = [u16(0); 64]
  for k in 0..64 {
    (lighter[k], darker[k]) = (max(grounds[k], inks[k]), min(grounds[k], inks[k]))
  }

  Estimate { lighter, darker, ground: proof_only(ground), ink: proof_only(ink) }
}

// One over a ratio, in 16 bits.
pub type Limit { inverse: u16, pub readonly ratio: ProofOnly<Ratio> }
  claim @inverse * @ratio <= 100 * 65_536 <= (@inverse + 1) * @ratio

pub inline fn Limit.of(ratio: Ratio) -> Limit {
  claim result.ratio == ratio

  Limit { inverse: u16(min(100 * 65_536 / u32(ratio), 65_535)), ratio: proof_only(ratio) }
}

// How bright the darker side may be. It's short of the truth by less than 2.
inline fn Limit.allowed(self, lighter: u16) -> u16 {
  claim result <= lighter
  claim result * @ratio <= 100 * lighter < (result + 2) * @ratio by {
    inverse_is_close(lighter, @inverse, @ratio, result)
  }

  u16.wrap((u32(lighter) * u32(@inverse)) >> 16)
}

// A bit for each pixel that isn't certain to meet the limit.
pub inline fn Estimate.maybe_below(self, limit: Limit) -> u64 {
  claim every k in 0..64 {
    if @ratio(k) < limit.ratio { has_bit(result, k) }
  } by {
    @margins_hold(limit, k)
  }

  masks.bitmask_x64(k => limit.allowed(@lighter[k]) < @darker[k] +% 4)
}

pub inline fn Estimate.surely_below(self, limit: Limit) -> u64 {
  claim every k in 0..64 {
    if has_bit(result, k) { @ratio(k) < limit.ratio }
  } by {
    @margins_hold(limit, k)
  }

  masks.bitmask_x64(k => limit.allowed(@lighter[k]) +% 5 < @darker[k])
}
