// The inverse cosine transform, which rounds as libjpeg's does by default.
import masks
import cpu/simd512

// The coefficients of 8 by 8 samples, in zigzag order.
pub type Block = [i16; 64]

// Where each coefficient goes in a block, in the order that they're stored.
pub const zigzag = zigzag_order()

fn zigzag_order() -> [u8; 64] {
  var order = [u8(0); 64]
  for i in 0..64 { order[i] = u8(i) }
  order.sort_by(at => {
    (x, y) = (at % 8, at / 8)
    (x + y, if (x + y) % 2 == 0 { x } else { y })
  })

  order
}

// Where each place in a block is in that order.
const unzigzag = inverse(zigzag)

fn inverse(order: [u8; 64]) -> [u8; 64] {
  var places = [u8(0); 64]
  for k, at in order { places[at] = u8(k) }
  places
}

// While no scaled coefficient is larger than this, every sum between the two passes fits in 16
// bits. A picture's are at most 1,024, before they're rounded.
const narrow_limit = 1090

// `in_rows` has the quantizers themselves. The others are in zigzag order, and `limits` has the
// largest coefficients that are within `narrow_limit`.
pub type Quantizers { in_rows: [u16; 64], factors: [i16; 64], limits: [u16; 64] }

pub fn Quantizers.of(in_rows: [u16; 64]) -> Quantizers {
  var built = Quantizers { in_rows, factors: [0; 64], limits: [0; 64] }
  for k, at in zigzag {
    (built.factors[k], built.limits[k]) =
      (i16.wrap(in_rows[at]), narrow_limit / max(in_rows[at], 1))
  }

  built
}

const batch_size = 16

// Writes the samples of an even number of blocks, side by side in rows that are `stride` apart.
pub simd fn transform(blocks: [Block], quantizers: Quantizers, stride: Size, edit out: [u8]) {
  simd512.enable()
  var factors = copy quantizers.factors, largest = [u16(0); 64]
  var halfway = [[i16(0); 64]; batch_size]
  for start in 0..blocks.size by batch_size {
    // The passes are in separate loops, since the processor can't see far enough to overlap them.
    batch = blocks[start..].first_items(batch_size)
    for i, block in batch {
      for k in 0..64 { largest[k] = max(largest[k], block[k].abs()) }
      halfway[i] = first_pass(block, factors)
    }

    for pair in 0..batch.size / 2 {
      (lefts, rights) = (second_pass(halfway[2 * pair]), second_pass(halfway[2 * pair + 1]))
      var samples = [u8(0); 128]
      for i in 0..128 {
        samples[i] = if i % 16 < 8 {
          lefts[place(i / 16, i % 8)]
        } else {
          rights[place(i / 16, i % 8)]
        }
      }

      for y in 0..8 {
        edit line = out[y * stride + 8 * start + 16 * pair..][..16]
        for x in 0..16 { line[x] = samples[16 * y + x] }
      }
    }
  }

  if masks.bitmask_x64(k => largest[k] > quantizers.limits[k]) != 0 {
    transform_wide(blocks, quantizers.in_rows, stride, edit out)
  }
}

// Where `second_pass` has the sample in this row and column.
inline fn place(y: Int, x: Int) -> Int { 8 * pass_row(x) + y }

// A pass gives the first four of its rows in order, and then the others backward.
inline fn pass_row(row: Int) -> Int {
  if row < 4 { row } else { 11 - row }
}

inline fn first_pass(block: Block, factors: [i16; 64]) -> [i16; 64] {
  var scaled = [i16(0); 64]
  for k in 0..64 { scaled[k] = block[k] *% factors[k] }
  narrow_pass((row, column) => scaled[unzigzag[8 * row + column]], 1 << 10, 11)
}

inline fn second_pass(columns: [i16; 64]) -> [u8; 64] {
  var samples = [u8(0); 64]
  levels =
    narrow_pass((column, row) => columns[8 * pass_row(row) + column], (1 << 17) + (128 << 18), 18)
  for k in 0..64 { samples[k] = u8(levels[k].clamp(0, 255)) }
  samples
}

// `transform_columns` with its sums multiplied out. Each row has what the frequencies add to one of
// the first four samples, and the last four mirror those.
const cosines: [[i16; 8]; 4] = [
  [8192, 11_363, 10_703, 9633, 8192, 6437, 4433, 2260],
  [8192, 9633, 4433, -2259, -8192, -11_362, -10_704, -6436],
  [8192, 6437, -4433, -11_362, -8192, 2261, 10_704, 9633],
  [8192, 2260, -10_703, -6436, 8192, 9633, -4433, -11_363],
]

// `input` has each frequency of each of eight lines.
inline fn narrow_pass(input: fn(Int, Int) -> i16, rounding: i32, shift: Int) -> [i16; 64] {
  var sums = [[i32(0); 16]; 4], out = [i16(0); 64]
  for half in 0..2 {
    even = add_products(add_products([rounding; 16], input, half, 0, 4), input, half, 2, 6)
    odd = add_products(add_products([0; 16], input, half, 1, 3), input, half, 5, 7)
    for k in 0..16 {
      (sums[half][k], sums[2 + half][k]) =
        ((even[k] +% odd[k]) >> shift, (even[k] -% odd[k]) >> shift)
    }
  }

  for k in 0..64 { out[k] = i16.wrap(sums[k / 16][k % 16]) }
  out
}

// Adds what two frequencies give to two samples of each line.
inline fn add_products(
  sums: [i32; 16],
  input: fn(Int, Int) -> i16,
  half: Int,
  first: Int,
  second: Int,
) -> [i32; 16] {
  var pairs = [i16(0); 32], factors = [i16(0); 32], out = [i32(0); 16]
  for k in 0..32 {
    pairs[k] = input(if k % 2 == 0 { first } else { second }, k / 2 % 8)
  }

  for k in 0..32 {
    factors[k] = cosines[2 * half + k / 16][if k % 2 == 0 { first } else { second }]
  }

  for k in 0..16 {
    out[k] = sums[k] +% (
      i32(pairs[2 * k]) * i32(factors[2 * k]) +% i32(pairs[2 * k + 1]) * i32(factors[2 * k + 1])
    )
  }

  out
}

type Rows = [[i32; 8]; 8]

// The same in 32 bits, for any coefficients. Nothing here wraps for those that came from a picture.
simd fn transform_wide(blocks: [Block], quantizers: [u16; 64], stride: Size, edit out: [u8]) {
  for i, block in blocks {
    var rows: Rows = [[0; 8]; 8]
    for y in 0..8 {
      for x in 0..8 {
        rows[y][x] = i32(block[unzigzag[8 * y + x]]) *% i32(quantizers[8 * y + x])
      }
    }

    levels = transposed(transform_columns(transposed(transform_columns(rows, 11)), 18))
    for y in 0..8 {
      edit line = out[y * stride + 8 * i..][..8]
      for x in 0..8 { line[x] = u8((levels[y][x] +% 128).clamp(0, 255)) }
    }
  }
}

inline fn transposed(rows: Rows) -> Rows {
  var out: Rows = [[0; 8]; 8]
  for y in 0..8 {
    for x in 0..8 { out[y][x] = rows[x][y] }
  }

  out
}

// Loeffler, Ligtenberg and Moschytz's transform, with its cosines in 13 bits and a column in each
// lane.
inline fn transform_columns(rows: Rows, shift: Int) -> Rows {
  var out: Rows = [[0; 8]; 8]
  for x in 0..8 {
    half = i32(1) << (shift - 1)
    sum = ((rows[0][x] +% rows[4][x]) <<% 13) +% half
    difference = ((rows[0][x] -% rows[4][x]) <<% 13) +% half
    turn = (rows[2][x] +% rows[6][x]) *% 4433
    (outer, inner) = (turn +% rows[2][x] *% 6270, turn -% rows[6][x] *% 15_137)
    (even0, even1, even2, even3) =
      (sum +% outer, difference +% inner, difference -% inner, sum -% outer)

    (c1, c3, c5, c7) = (rows[1][x], rows[3][x], rows[5][x], rows[7][x])
    common = (c1 +% c3 +% c5 +% c7) *% 9633
    (p17, p35) = ((c1 +% c7) *% 7373, (c3 +% c5) *% 20_995)
    (p37, p15) = (common -% (c3 +% c7) *% 16_069, common -% (c1 +% c5) *% 3196)
    (odd0, odd1) = (c1 *% 12_299 -% p17 +% p15, c3 *% 25_172 -% p35 +% p37)
    (odd2, odd3) = (c5 *% 16_819 -% p35 +% p15, c7 *% 2446 -% p17 +% p37)

    (out[0][x], out[7][x]) = ((even0 +% odd0) >> shift, (even0 -% odd0) >> shift)
    (out[1][x], out[6][x]) = ((even1 +% odd1) >> shift, (even1 -% odd1) >> shift)
    (out[2][x], out[5][x]) = ((even2 +% odd2) >> shift, (even2 -% odd2) >> shift)
    (out[3][x], out[4][x]) = ((even3 +% odd3) >> shift, (even3 -% odd3) >> shift)
  }

  out
}
