// The colors that have been seen under words of one color and ratio. An overlay only has to suit
// each color once, wherever it was, so the search needs none of the backgrounds' pixels.
import masks
import cpu/simd
import cpu/simd512
import ./color { Rgba }
import ./contrast { Ratio }
import ./measure { Sample, Spot, has_color }

part proofs/palette

// The colors are cut into cubes of 8 levels each way. A cube has a bit for each of its colors, in
// one cache line.
const cube_count = 32 * 32 * 32
const cube_words = 16

// `places` says where each cube's words are in `bits`. Those that have no colors share the first
// place, and `corners` has the darkest color of each of the others.
pub type Palette {
  pub readonly ink: Rgba,
  pub readonly required: Ratio,
  places: List<u32>,
  bits: List<u32>,
  corners: List<Rgba> = [],
}
  claim is_laid_out(@places, @bits, @corners)

// Each cube that has any colors has a place of its own, and a corner that leads back to it.
spec fn is_laid_out(places: [u32], bits: [u32], corners: [Rgba]) -> Bool {
  places.size == cube_count
    and bits.size == (corners.size + 1) * cube_words
    and (every i in 0..cube_words { bits[i] == 0 })
    and (every cube, place in places {
      place % cube_words == 0
        and place < bits.size
        and (place == 0 or cube_of(corners[place / cube_words - 1]) == cube)
    })
    and every i, corner in corners {
      corner & 0x070707ff == 0xff and places[cube_of(corner)] == (i + 1) * cube_words
    }
}

spec fn Palette.has_color(self, shade: Rgba) -> Bool {
  @bits[@places[cube_of(shade)] + word_of(shade)] & bit_of(shade) != 0
}

pub spec fn Palette.has(self, spot: Spot) -> Bool {
  @ink == spot.ink and @required == spot.required and @has_color(spot.pixel)
}

pub fn Palette.new(ink: Rgba, required: Ratio) -> Palette {
  claim result.ink == ink and result.required == required
  claim every shade: Rgba { not result.has_color(shade) }

  Palette { ink, required, places: List.filled(cube_count, 0), bits: List.filled(cube_words, 0) }
}

inline fn cube_of(pixel: Rgba) -> u32 {
  claim result < cube_count

  ((pixel >> 17) & 0x7c00) | ((pixel >> 14) & 0x3e0) | ((pixel >> 11) & 0x1f)
}

inline fn word_of(pixel: Rgba) -> u32 { ((pixel >> 23) & 0xe) | ((pixel >> 18) & 1) }
inline fn bit_of(pixel: Rgba) -> u32 { u32(1) << Int(((pixel >> 13) & 0x18) | ((pixel >> 8) & 7)) }

// What a bit's color adds to its cube's corner.
inline fn offset_of(bit: u32) -> Rgba {
  ((bit >> 6) <<% 24) | ((bit & 0x38) << 13) | ((bit & 7) << 8)
}

// Nearly every color has been seen before, so the pixels are looked up in vectors first.
pub simd fn Palette.add(edit self, pixels: [Rgba]) {
  claim @ink == old @ink and @required == old @required
  claim every shade: Rgba {
    @has_color(shade) == ((old self).has_color(shade) or has_color(pixels, shade))
  }

  simd512.enable()
  simd.enable_gathers()
  for group in 0..pixels.size / 64 {
    invariant @is_between(old self, pixels)

    (part, places, bits) = (pixels.chunk(group, 64), @places[..cube_count], @bits[..])
    var found = [u32(0); 64]
    for k in 0..64 { found[k] = places[Int(cube_of(part[k]))] | word_of(part[k]) }
    for k in 0..64 { found[k] = bits[Int(found[k])] & bit_of(part[k]) }
    var unseen = masks.bitmask_x64(k => found[k] == 0)
    prove every k in 0..64 { (found[k] != 0) == @has_color(part[k]) } by {
      word_is_in_cube(places[cube_of(part[k])], part[k])
    }

    while unseen != 0 {
      invariant every i in 0..64 * group { @has_color(pixels[i]) }
      invariant every k in 0..64 { has_bit(unseen, k) or @has_color(part[k]) }

      @add_one(part[masks.first_set_bit(unseen)])
      unseen = masks.clear_first_set_bit(unseen)
    }
  }

  for at in pixels.size.round_down(64)..pixels.size {
    invariant every i in 0..at { @has_color(pixels[i]) }
    invariant @is_between(old self, pixels)

    @add_one(pixels[at])
  }

  prove every shade: Rgba {
    if has_color(pixels, shade) { @has_color(shade) }
  } by {
    prove every pixel in pixels {
      if pixel >> 8 == shade >> 8 { @has_color(shade) }
    } by {
      bits_name_one_color(pixel, shade)
    }
  }
}

// Like `add`, but slower, and returns one pixel of each color that it didn't have.
pub fn Palette.add_new(edit self, pixels: [Rgba]) -> List<Rgba> {
  claim @ink == old @ink and @required == old @required
  claim every shade: Rgba {
    @has_color(shade) == ((old self).has_color(shade) or has_color(pixels, shade))
      and has_color(result, shade) == (has_color(pixels, shade) and not (old self).has_color(shade))
  }

  var fresh = List<Rgba>()
  for pixel in pixels {
    prove every shade: Rgba {
      if shade >> 8 == pixel >> 8 { @has_color(shade) == @has_color(pixel) }
    } by {
      bits_name_one_color(pixel, shade)
    }

    if @bits[@places[cube_of(pixel)] + word_of(pixel)] & bit_of(pixel) == 0 {
      @add_one(pixel)
      fresh.push(pixel)
    }
  }

  fresh
}

// Whether it has all that `before` had, and nothing more that isn't among the pixels.
spec fn Palette.is_between(self, before: Palette, pixels: [Rgba]) -> Bool {
  every shade: Rgba {
    if before.has_color(shade) {
      @has_color(shade)
    } else if @has_color(shade) {
      has_color(pixels, shade)
    } else {
      true
    }
  }
}

inline fn Palette.add_one(edit self, pixel: Rgba) {
  claim @ink == old @ink and @required == old @required
  claim every shade: Rgba {
    @has_color(shade) == ((old self).has_color(shade) or shade >> 8 == pixel >> 8)
  } by {
    bits_name_one_color(pixel, shade)
  }

  edit place = @places[cube_of(pixel)]
  if place == 0 {
    place = u32(@bits.size)
    @bits.grow_by(cube_words, 0)
    @corners.push((pixel & 0xf8f8f800) | 0xff)
  }

  proof word_is_in_cube(place, pixel)
  @bits[place | word_of(pixel)] |= bit_of(pixel)
}

const page_cubes = 64

// Some of a palette's colors, which are few enough to write out.
pub type Page { palette: read Palette, first_cube: Size }

// Where a color's cube is among the corners, or -1.
spec fn Palette.corner_of(self, shade: Rgba) -> Int {
  Int(@places[cube_of(shade)]) / cube_words - 1
}

spec fn Page.has_color(self, shade: Rgba) -> Bool {
  @palette.has_color(shade) and @first_cube <= @palette.corner_of(shade) < @first_cube + page_cubes
}

pub spec fn Page.has(self, spot: Spot) -> Bool {
  @ink() == spot.ink and @required() == spot.required and @has_color(spot.pixel)
}

pub spec fn on_pages(all: [Page], spot: Spot) -> Bool {
  any page in all { page.has(spot) }
}

pub spec fn in_palettes(all: [Palette], spot: Spot) -> Bool {
  any palette in all { palette.has(spot) }
}

pub fn pages(palettes: [Palette]) -> List<Page> {
  claim every spot: Spot { on_pages(result, spot) == in_palettes(palettes, spot) }

  var found = List<Page>()
  for i, palette in palettes {
    for page in 0..palette.corners.size.ceil_div(page_cubes) {
      invariant every spot: Spot {
        on_pages(found, spot)
          == (in_palettes(palettes[..i], spot)
            or (palette.has(spot) and palette.corner_of(spot.pixel) < page * page_cubes))
      }

      found.push(Page { palette, first_cube: page * page_cubes })
    }
  }

  found
}

pub fn Page.ink(self) -> Rgba { @palette.ink }
pub fn Page.required(self) -> Ratio { @palette.required }

pub fn Page.sample(self) -> Sample {
  claim result.ink == @ink() and result.required == @required()
  claim every shade: Rgba { has_color(result.pixels, shade) == @has_color(shade) }

  corners = @palette.corners[@first_cube..].first_items(page_cubes)
  words = @palette.bits[(@first_cube + 1) * cube_words..][..corners.size * cube_words]
  pixels = listed(corners, words)
  prove every shade: Rgba { is_listed(corners, words, shade) == @has_color(shade) } by {
    @lists_its_colors(corners, words, shade)
  }

  Sample { pixels, ink: @ink(), required: @required() }
}

// The bits are read 64 at a time.
inline fn pair_at(words: [u32], i: Int) -> u64 {
  require 0 <= i < words.size / 2

  u64(words[2 * i]) | (u64(words[2 * i + 1]) << 32)
}

spec fn color_at(corner: Rgba, pair: Int, k: Int) -> Rgba {
  require 0 <= pair < 8, 0 <= k < 64

  corner | offset_of(u32(pair) * 64) | offset_of(u32(k))
}

spec fn is_listed(corners: [Rgba], words: [u32], shade: Rgba) -> Bool {
  words.size == corners.size * cube_words and any i in 0..words.size / 2 {
    any k in 0..64 {
      has_bit(pair_at(words, i), k) and color_at(corners[i / 8], i % 8, k) >> 8 == shade >> 8
    }
  }
}

// The color of each bit that's set in these cubes.
fn listed(corners: [Rgba], words: [u32]) -> List<Rgba> {
  require words.size == corners.size * cube_words
  claim every shade: Rgba { has_color(result, shade) == is_listed(corners, words, shade) }

  var pixels = List.filled(words.sum(word => word.count_ones()), color.clear), at = 0
  for i in 0..words.size / 2 {
    invariant pixels.size == words.sum(word => word.count_ones())
    invariant at == words[..2 * i].sum(word => word.count_ones()) and 0 <= at <= pixels.size
    invariant every n in 0..at { is_listed(corners, words, pixels[n]) }
    invariant every j in 0..i {
      every k in 0..64 {
        if has_bit(pair_at(words, j), k) { pixels[..at].has(color_at(corners[j / 8], j % 8, k)) }
      }
    }

    var left = pair_at(words, i)
    proof ones_of_pair(words[2 * i], words[2 * i + 1])
    start = corners[i / 8] | offset_of(u32(i % 8) * 64)
    while left != 0 {
      invariant pixels.size == words.sum(word => word.count_ones())
      invariant at + left.count_ones() == words[..2 * i + 2].sum(word => word.count_ones())
        and 0 <= at <= pixels.size
      invariant every n in 0..at { is_listed(corners, words, pixels[n]) }
      invariant every j in 0..i {
        every k in 0..64 {
          if has_bit(pair_at(words, j), k) { pixels[..at].has(color_at(corners[j / 8], j % 8, k)) }
        }
      }

      invariant every k in 0..64 {
        if has_bit(left, k) {
          has_bit(pair_at(words, i), k)
        } else {
          not has_bit(pair_at(words, i), k) or pixels[..at].has(color_at(corners[i / 8], i % 8, k))
        }
      }

      proof one_fewer(left)
      pixels[at] = start | offset_of(u32(masks.first_set_bit(left)))
      at += 1
      left = masks.clear_first_set_bit(left)
    }
  }

  pixels
}
