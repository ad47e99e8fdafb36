// Opaque pixels in groups of 64, with a vector for each channel. A row is a list of groups.
import ./color { Rgba, alpha, blend, blue, green, mix_wide, nearest_mix, red, rgba }

pub const group_size = 64

pub type Lanes = [u8; group_size]

pub data Group { red: Lanes, green: Lanes, blue: Lanes }

pub inline fn Group.filled(shade: Rgba) -> Group {
  Group { red: [red(shade); 64], green: [green(shade); 64], blue: [blue(shade); 64] }
}

pub fn new_row(width: Size) -> List<Group> {
  List.filled(width.ceil_div(group_size), Group.filled(color.clear))
}

// Returns the colors of the pixels, and their opacities.
pub inline fn split(pixels: [Rgba]) -> (Group, Lanes) {
  require pixels.size == group_size
  claim every k in 0..group_size {
    result.0.pixel(k) == color.with_alpha(pixels[k], 255) and result.1[k] == alpha(pixels[k])
  }

  var group = Group.filled(color.clear), opacity = [u8(0); 64]
  for k in 0..64 {
    pixel = pixels[k]
    (group.red[k], group.green[k], group.blue[k]) = (red(pixel), green(pixel), blue(pixel))
    opacity[k] = alpha(pixel)
  }

  (group, opacity)
}

pub inline fn Group.pixel(self, k: Int) -> Rgba {
  require 0 <= k < group_size
  claim never panics

  rgba(@red[k], @green[k], @blue[k], 255)
}

pub inline fn Group.set(edit self, k: Int, shade: Rgba) {
  (@red[k], @green[k], @blue[k]) = (red(shade), green(shade), blue(shade))
}

pub inline fn Group.pixels(self) -> [Rgba; group_size] {
  claim every k in 0..group_size { result[k] == @pixel(k) }

  var bytes = [u8(0); 256], pixels = [color.clear; 64]
  for k in 0..64 {
    (bytes[4 * k], bytes[4 * k + 1]) = (255, @blue[k])
    (bytes[4 * k + 2], bytes[4 * k + 3]) = (@green[k], @red[k])
  }

  for k in 0..64 { pixels[k] = bytes.load_le32(4 * k) }
  pixels
}

// Mixes each lane as `color.blend` mixes a channel. Taking the even and the odd ones apart needs no
// shuffles.
pub inline fn mixed(under: Lanes, over: Lanes, opacity: Lanes) -> Lanes {
  claim every k in 0..group_size { result[k] == nearest_mix(under[k], over[k], opacity[k]) }

  var pairs = [u16(0); 32], out = [u8(0); 64]
  for k in 0..32 {
    (unders, overs, opacities) =
      (under.load_le16(2 * k), over.load_le16(2 * k), opacity.load_le16(2 * k))
    pairs[k] = mix_wide(unders & 0xff, overs & 0xff, opacities & 0xff)
      | (mix_wide(unders >> 8, overs >> 8, opacities >> 8) <<% 8)
  }

  for k in 0..32 { out.store_le16(2 * k, pairs[k]) }
  out
}

pub inline fn Group.under(self, over: Group, opacity: Lanes) -> Group {
  claim every k in 0..group_size {
    result.pixel(k) == blend(@pixel(k), color.with_alpha(over.pixel(k), opacity[k]))
  }

  Group {
    red: mixed(@red, over.red, opacity),
    green: mixed(@green, over.green, opacity),
    blue: mixed(@blue, over.blue, opacity),
  }
}

pub inline fn Group.tinted(self, tint: Rgba) -> Group {
  claim every k in 0..group_size { result.pixel(k) == blend(@pixel(k), tint) }

  @under(Group.filled(tint), [alpha(tint); 64])
}

// Adds the first `width` pixels of a row to a list.
pub simd fn append_pixels(row: [Group], width: Size, edit pixels: List<Rgba>) {
  for i, group in row {
    pixels.extend(group.pixels().first_items(width - i * group_size))
  }
}

// A byte for each byte, in the halves that one shuffle can read.
pub type Table { halves: [[u8; 128]; 2] }

pub fn Table.of(entry: fn(Int) -> u8) -> Table {
  var built = Table { halves: [[0; 128]; 2] }
  for i in 0..256 { built.halves[i / 128][i % 128] = entry(i) }
  built
}

pub inline fn Table.get(self, byte: u8) -> u8 { @halves[byte >> 7][byte & 127] }

pub inline fn Table.look_up(self, row: Lanes) -> Lanes {
  claim every k in 0..group_size { result[k] == @get(row[k]) }

  (below, above) = (look_up_low_bits(@halves[0], row), look_up_low_bits(@halves[1], row))
  var found = [u8(0); 64]
  for k in 0..64 {
    found[k] = if row[k] < 128 { below[k] } else { above[k] }
  }

  found
}

inline fn look_up_low_bits(entries: [u8; 128], row: Lanes) -> Lanes {
  var found = [u8(0); 64]
  for k in 0..64 { found[k] = entries[Int(row[k] & 127)] }
  found
}
