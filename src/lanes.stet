// Opaque pixels in groups of 64, with a vector for each channel. A row is a list of groups.
import ./color { Rgba, alpha, blue, green, mix, red, rgba }

pub const group_size = 64

pub type Lanes = [u8; group_size]

pub data Group { red: Lanes, green: Lanes, blue: Lanes }

pub inline fn Group.filled(shade: Rgba) -> Group {
  Group { red: [red(shade); 64], green: [green(shade); 64], blue: [blue(shade); 64] }
}

pub fn new_row(width: Size) -> List<Group> {
  List.filled(width.ceil_div(group_size), Group.filled(color.clear))
}

// Returns the colors of the pixels, and their opacities.
pub inline fn split(pixels: [Rgba]) -> (Group, Lanes) {
  require pixels.size == group_size

  var group = Group.filled(color.clear), opacity = [u8(0); 64]
  for k in 0..64 {
    pixel = pixels[k]
    (group.red[k], group.green[k], group.blue[k]) = (red(pixel), green(pixel), blue(pixel))
    opacity[k] = alpha(pixel)
  }

  (group, opacity)
}

pub inline fn Group.pixel(self, k: Int) -> Rgba { rgba(@red[k], @green[k], @blue[k], 255) }

pub inline fn Group.set(edit self, k: Int, shade: Rgba) {
  (@red[k], @green[k], @blue[k]) = (red(shade), green(shade), blue(shade))
}

pub inline fn Group.pixels(self) -> [Rgba; group_size] {
  var bytes = [u8(0); 256], pixels = [color.clear; 64]
  for k in 0..64 {
    (bytes[4 * k], bytes[4 * k + 1]) = (255, @blue[k])
    (bytes[4 * k + 2], bytes[4 * k + 3]) = (@green[k], @red[k])
  }

  for k in 0..64 { pixels[k] = bytes.load_le32(4 * k) }
  pixels
}

// Mixes each lane as `color.blend` mixes a channel.
pub inline fn mixed(under: Lanes, over: Lanes, opacity: Lanes) -> Lanes {
  var out = [u8(0); 64]
  for k in 0..64 { out[k] = mix(under[k], over[k], opacity[k]) }
  out
}

pub inline fn Group.under(self, over: Group, opacity: Lanes) -> Group {
  Group {
    red: mixed(@red, over.red, opacity),
    green: mixed(@green, over.green, opacity),
    blue: mixed(@blue, over.blue, opacity),
  }
}

pub inline fn Group.tinted(self, tint: Rgba) -> Group {
  @under(Group.filled(tint), [alpha(tint); 64])
}

// Adds the first `width` pixels of a row to a list.
pub simd fn append_pixels(row: [Group], width: Size, edit pixels: List<Rgba>) {
  for i, group in row {
    pixels.extend(group.pixels().first_items(width - i * group_size))
  }
}

// A byte for each byte, in the halves that one shuffle can read.
pub type Table { below: [u8; 128], above: [u8; 128] }

pub fn Table.of(entry: fn(Int) -> u8) -> Table {
  var built = Table { below: [0; 128], above: [0; 128] }
  for i in 0..128 {
    (built.below[i], built.above[i]) = (entry(i), entry(128 + i))
  }

  built
}

pub inline fn Table.get(self, byte: u8) -> u8 {
  if byte < 128 { @below[byte] } else { @above[byte - 128] }
}

pub inline fn Table.look_up(self, row: Lanes) -> Lanes {
  var below = [u8(0); 64], above = [u8(0); 64], found = [u8(0); 64]
  for k in 0..64 { below[k] = @below[Int(row[k] & 127)] }
  for k in 0..64 { above[k] = @above[Int(row[k] & 127)] }
  for k in 0..64 {
    found[k] = if row[k] < 128 { below[k] } else { above[k] }
  }

  found
}
