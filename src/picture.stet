// A decoded picture, whatever its file's format was.
import ./color { Rgba }

// PNG allows the longest sides.
pub type Side = Int where 1 <= it <= 0x7fff_ffff

// The pixels are in rows, from the top.
pub data Picture { width: Side, height: Side, pixels: List<Rgba> }
  where pixels.size == width * height

// A file that's damaged, or of a kind that can't be decoded.
pub data Unreadable { why: Text }

pub fn Picture.row(self, y: Int) -> [Rgba] {
  require 0 <= y < @height
  claim result.size == @width and every x, pixel in result { pixel == @pixels[y * @width + x] }

  @pixels[y * @width..(y + 1) * @width]
}

pub fn Picture.is_opaque(self) -> Bool { are_opaque(@pixels) }

pub simd fn are_opaque(pixels: [Rgba]) -> Bool {
  claim result == every pixel in pixels { color.alpha(pixel) == 255 }

  var bits: u32 = 0xffff_ffff
  for pixel in pixels { bits &= pixel }

  color.alpha(bits) == 255
}
