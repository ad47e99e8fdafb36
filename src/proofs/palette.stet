// Why a palette's bits and its colors stand for each other.
part of palette

proof fn word_is_in_cube(place: u32, pixel: Rgba) {
  require place % cube_words == 0
  claim word_of(pixel) < cube_words and place | word_of(pixel) == place + word_of(pixel)
}

proof fn bits_name_one_color(a: Rgba, b: Rgba) {
  claim (a >> 8 == b >> 8)
    == (cube_of(a) == cube_of(b) and word_of(a) == word_of(b) and bit_of(a) == bit_of(b))
  claim every word: u32 {
    ((word | bit_of(a)) & bit_of(b) != 0) == (word & bit_of(b) != 0 or bit_of(a) == bit_of(b))
  }
}

proof fn ones_of_pair(low: u32, high: u32) {
  claim (u64(low) | (u64(high) << 32)).count_ones() == low.count_ones() + high.count_ones()
}

proof fn one_fewer(mask: u64) {
  require mask != 0
  claim masks.clear_first_set_bit(mask).count_ones() == mask.count_ones() - 1
}

// A bit's color leads back to that bit.
proof fn color_of_bit(corner: Rgba, pair: Int, k: Int, low: u32, high: u32) {
  require corner & 0x070707ff == 0xff, 0 <= pair < 8, 0 <= k < 64
  claim cube_of(color_at(corner, pair, k)) == cube_of(corner)
  claim word_of(color_at(corner, pair, k)) == 2 * pair + k / 32
  claim has_bit(u64(low) | (u64(high) << 32), k)
    == ((if k < 32 { low } else { high }) & bit_of(color_at(corner, pair, k)) != 0)
}

spec fn lane_of(shade: Rgba) -> Int { Int(((shade >> 13) & 0x38) | ((shade >> 8) & 7)) }

// And a color's bit leads back to that color.
proof fn bit_of_color(corner: Rgba, shade: Rgba) {
  require corner & 0x070707ff == 0xff, cube_of(corner) == cube_of(shade)
  claim color_at(corner, word_of(shade) / 2, lane_of(shade)) >> 8 == shade >> 8
}

proof fn Page.lists_its_colors(self, corners: [Rgba], words: [u32], shade: Rgba) {
  require @first_cube <= @palette.corners.size
  require corners == @palette.corners[@first_cube..].first_items(page_cubes)
  require words == @palette.bits[(@first_cube + 1) * cube_words..][..corners.size * cube_words]
  claim is_listed(corners, words, shade) == @has_color(shade)

  prove every i in 0..words.size / 2 {
    every k in 0..64 {
      if color_at(corners[i / 8], i % 8, k) >> 8 == shade >> 8 {
        has_bit(pair_at(words, i), k) == @has_color(shade)
      }
    }
  } by {
    color_of_bit(corners[i / 8], i % 8, k, words[2 * i], words[2 * i + 1])
    bits_name_one_color(color_at(corners[i / 8], i % 8, k), shade)
  }

  if @has_color(shade) {
    i = 8 * (@palette.corner_of(shade) - @first_cube) + word_of(shade) / 2
    bit_of_color(corners[i / 8], shade)
  }
}
