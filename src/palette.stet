// The colors that have been seen under words of one color and ratio. An overlay only has to suit
// each color once, wherever it was, so the search needs none of the backgrounds' pixels.
import masks
import cpu/simd
import cpu/simd512
import ./color { Rgba }
import ./contrast { Ratio }
import ./measure { Sample }

// The colors are cut into cubes of 8 levels each way. A cube has a bit for each of its colors, in
// one cache line.
const cube_count = 32 * 32 * 32
const cube_words = 16

// `places` says where each cube's words are in `bits`. Those that have no colors share the first
// place, and `corners` has the darkest color of each of the others.
pub type Palette {
  pub readonly ink: Rgba,
  pub readonly required: Ratio,
  places: List<u32>,
  bits: List<u32>,
  corners: List<Rgba> = [],
}

pub fn Palette.new(ink: Rgba, required: Ratio) -> Palette {
  Palette { ink, required, places: List.filled(cube_count, 0), bits: List.filled(cube_words, 0) }
}

inline fn cube_of(pixel: Rgba) -> u32 {
  ((pixel >> 17) & 0x7c00) | ((pixel >> 14) & 0x3e0) | ((pixel >> 11) & 0x1f)
}

inline fn word_of(pixel: Rgba) -> u32 { ((pixel >> 23) & 0xe) | ((pixel >> 18) & 1) }
inline fn bit_of(pixel: Rgba) -> u32 { u32(1) << Int(((pixel >> 13) & 0x18) | ((pixel >> 8) & 7)) }

// What a bit's color adds to its cube's corner.
inline fn offset_of(bit: u32) -> Rgba {
  ((bit >> 6) <<% 24) | ((bit & 0x38) << 13) | ((bit & 7) << 8)
}

// Nearly every color has been seen before, so the pixels are looked up in vectors first.
pub simd fn Palette.add(edit self, pixels: [Rgba]) {
  simd512.enable()
  simd.enable_gathers()
  for group in 0..pixels.size / 64 {
    (part, places, bits) = (pixels.chunk(group, 64), @places[..cube_count], @bits[..])
    var found = [u32(0); 64]
    for k in 0..64 { found[k] = places[Int(cube_of(part[k]))] | word_of(part[k]) }
    for k in 0..64 { found[k] = bits[Int(found[k])] & bit_of(part[k]) }
    var unseen = masks.bitmask_x64(k => found[k] == 0)
    while unseen != 0 {
      @add_one(part[masks.first_set_bit(unseen)])
      unseen = masks.clear_first_set_bit(unseen)
    }
  }

  for pixel in pixels.last_items(pixels.size % 64) { @add_one(pixel) }
}

inline fn Palette.add_one(edit self, pixel: Rgba) {
  edit place = @places[cube_of(pixel)]
  if place == 0 {
    place = u32(@bits.size)
    @bits.grow_by(cube_words, 0)
    @corners.push((pixel & 0xf8f8f800) | 0xff)
  }

  @bits[place | word_of(pixel)] |= bit_of(pixel)
}

const page_cubes = 64

// Some of a palette's colors, which are few enough to write out.
pub type Page { palette: read Palette, first_cube: Size }

pub fn pages(palettes: [Palette]) -> List<Page> {
  var found = List<Page>()
  for palette in palettes {
    for first_cube in 0..palette.corners.size by page_cubes {
      found.push(Page { palette, first_cube })
    }
  }

  found
}

pub fn Page.ink(self) -> Rgba { @palette.ink }
pub fn Page.required(self) -> Ratio { @palette.required }

pub fn Page.sample(self) -> Sample {
  corners = @palette.corners[@first_cube..].first_items(page_cubes)
  words = @palette.bits[(@first_cube + 1) * cube_words..][..corners.size * cube_words]
  var pixels = List.filled(words.sum(word => word.count_ones()), color.clear), at = 0
  for i in 0..words.size / 2 {
    var left = u64(words[2 * i]) | (u64(words[2 * i + 1]) << 32)
    start = corners[i / 8] | offset_of(u32(i % 8) * 64)
    while left != 0 {
      pixels[at] = start | offset_of(u32(masks.first_set_bit(left)))
      at += 1
      left = masks.clear_first_set_bit(left)
    }
  }

  Sample { pixels, ink: @ink(), required: @required() }
}
