// Turns a JPEG's coefficients into pixels. It rounds as libjpeg does by default, since that's what
// browsers show, and one level can be the difference between a pass and a failure.
import ./color { Rgba, rgba }
import ./picture { Picture, Side }

// The coefficients of 8 by 8 samples, in rows.
pub type Block = [i16; 64]

// One channel of a picture, with a sample for every `x_step` by `y_step` pixels. Its rows are
// `stride` apart, and may be padded to the right and below.
pub data Plane { samples: List<u8>, stride: Size, x_step: Int, y_step: Int }

pub type Channels = gray(Plane) | rgb(Plane, Plane, Plane) | ycbcr(Plane, Plane, Plane)

// Returns the samples of rows of `across` blocks.
pub fn to_samples(blocks: [Block], across: Size, quantizers: [u16; 64]) -> List<u8> {
  var samples = List.filled(blocks.size * 64, u8(0))
  samples.parallel_chunks(across * 64, (start, edit band) => {
    transform_band(blocks[start / 64..start / 64 + across], quantizers, edit band)
  })

  samples
}

type Rows = [[i32; 8]; 8]

// The inverse cosine transform. Nothing here wraps for coefficients that came from a picture.
simd fn transform_band(blocks: [Block], quantizers: [u16; 64], edit band: [u8]) {
  require band.size == blocks.size * 64

  for i, block in blocks {
    var rows: Rows = [[0; 8]; 8]
    for y in 0..8 {
      for x in 0..8 {
        rows[y][x] = i32(block[8 * y + x]) *% i32(quantizers[8 * y + x])
      }
    }

    levels = transposed(transform_columns(transposed(transform_columns(rows, 11)), 18))
    for y in 0..8 {
      edit out = band[(y * blocks.size + i) * 8..][..8]
      for x in 0..8 { out[x] = clamped(levels[y][x] +% 128) }
    }
  }
}

inline fn transposed(rows: Rows) -> Rows {
  var out: Rows = [[0; 8]; 8]
  for y in 0..8 {
    for x in 0..8 { out[y][x] = rows[x][y] }
  }

  out
}

// Loeffler, Ligtenberg and Moschytz's transform, with its cosines in 13 bits and a column in each
// lane.
inline fn transform_columns(rows: Rows, shift: Int) -> Rows {
  var out: Rows = [[0; 8]; 8]
  for x in 0..8 {
    half = i32(1) << (shift - 1)
    sum = ((rows[0][x] +% rows[4][x]) <<% 13) +% half
    difference = ((rows[0][x] -% rows[4][x]) <<% 13) +% half
    turn = (rows[2][x] +% rows[6][x]) *% 4433
    (outer, inner) = (turn +% rows[2][x] *% 6270, turn -% rows[6][x] *% 15_137)
    (even0, even1, even2, even3) =
      (sum +% outer, difference +% inner, difference -% inner, sum -% outer)

    (c1, c3, c5, c7) = (rows[1][x], rows[3][x], rows[5][x], rows[7][x])
    common = (c1 +% c3 +% c5 +% c7) *% 9633
    (p17, p35) = ((c1 +% c7) *% 7373, (c3 +% c5) *% 20_995)
    (p37, p15) = (common -% (c3 +% c7) *% 16_069, common -% (c1 +% c5) *% 3196)
    (odd0, odd1) = (c1 *% 12_299 -% p17 +% p15, c3 *% 25_172 -% p35 +% p37)
    (odd2, odd3) = (c5 *% 16_819 -% p35 +% p15, c7 *% 2446 -% p17 +% p37)

    (out[0][x], out[7][x]) = ((even0 +% odd0) >> shift, (even0 -% odd0) >> shift)
    (out[1][x], out[6][x]) = ((even1 +% odd1) >> shift, (even1 -% odd1) >> shift)
    (out[2][x], out[5][x]) = ((even2 +% odd2) >> shift, (even2 -% odd2) >> shift)
    (out[3][x], out[4][x]) = ((even3 +% odd3) >> shift, (even3 -% odd3) >> shift)
  }

  out
}

inline fn clamped(level: i32) -> u8 { u8(level.clamp(0, 255)) }

pub fn to_picture(channels: Channels, width: Side, height: Side) -> Picture {
  var pixels = List.filled(width * height, color.clear)
  pixels.parallel_chunks(width, (start, edit out) => {
    y = start / width
    match channels {
      :gray(plane) => {
        row = plane.row(y, width, height)
        from_rgb(row, row, row, edit out)
      }
      :rgb(r, g, b) => from_rgb(
        r.row(y, width, height),
        g.row(y, width, height),
        b.row(y, width, height),
        edit out,
      )
      :ycbcr(luma, cb, cr) => from_ycbcr(
        luma.row(y, width, height),
        cb.row(y, width, height),
        cr.row(y, width, height),
        edit out,
      )
    }
  })

  Picture { width, height, pixels }
}

// Returns a sample for each pixel in a row of the picture. A plane of half the size is
// interpolated, and any other is repeated.
fn Plane.row(self, y: Int, width: Side, height: Side) -> List<u8> {
  columns = width.ceil_div(@x_step)
  near = @samples[y / @y_step * @stride..][..columns]
  if @x_step == 1 and @y_step == 1 { return copy near }
  if @x_step > 2 or @y_step > 2 or (@x_step == 2 and columns <= 2) {
    return List.filled_by(width, x => near[x / @x_step])
  }

  far_y = if @y_step == 1 { y } else { (y / 2 + y % 2 * 2 - 1).clamp(0, (height - 1) / 2) }
  far = @samples[far_y * @stride..][..columns]
  if @x_step == 1 {
    return List.filled_by(width, x => u8((3 * Int(near[x]) + far[x] + 1 + y % 2) >> 2))
  }

  var row = if @y_step == 1 { doubled(near, far, 4, 8) } else { doubled(near, far, 8, 7) }
  row.truncate(width)
  row
}

// Each new sample is three parts of its nearest and one of the next, both down and across.
simd fn doubled(near: [u8], far: [u8], even_rounding: u8, odd_rounding: u8) -> List<u8> {
  require near.size > 0, far.size == near.size, even_rounding <= 8, odd_rounding <= 8

  var sums = List.filled(near.size + 2, u16(0)), out = List.filled(2 * near.size, u8(0))
  for x in 0..near.size { sums[x + 1] = 3 * u16(near[x]) + u16(far[x]) }
  (sums[0], sums[near.size + 1]) = (sums[1], sums[near.size])
  for x in 0..near.size {
    out[2 * x] = u8.wrap((3 *% sums[x + 1] +% sums[x] +% u16(even_rounding)) >> 4)
    out[2 * x + 1] = u8.wrap((3 *% sums[x + 1] +% sums[x + 2] +% u16(odd_rounding)) >> 4)
  }

  out
}

simd fn from_rgb(r: [u8], g: [u8], b: [u8], edit out: [Rgba]) {
  require r.size == out.size, g.size == out.size, b.size == out.size

  for x in 0..out.size { out[x] = rgba(r[x], g[x], b[x], 255) }
}

// JFIF's factors, in 16 bits.
simd fn from_ycbcr(luma: [u8], cb: [u8], cr: [u8], edit out: [Rgba]) {
  require luma.size == out.size, cb.size == out.size, cr.size == out.size

  for x in 0..out.size {
    (base, blue, red) = ((i32(luma[x]) << 16) + 32_768, i32(cb[x]) - 128, i32(cr[x]) - 128)
    out[x] = rgba(
      clamped((base + 91_881 * red) >> 16),
      clamped((base - 22_554 * blue - 46_802 * red) >> 16),
      clamped((base + 116_130 * blue) >> 16),
      255,
    )
  }
}
