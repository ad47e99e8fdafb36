// Turns a JPEG's coefficients into pixels. It rounds as libjpeg does by default, since that's what
// browsers show, and one level can be the difference between a pass and a failure.
import cpu/simd512
import ./area { Span }
import ./jpeg_transform { Block, Quantizers, transform }
import ./lanes { Group, group_size }
import ./picture { Side }

// One channel of a picture, with a sample for every `x_step` by `y_step` pixels. It has the rows of
// one strip, `stride` apart, after the last row of the strip before. `top` is that one's number.
pub type Plane {
  x_step: Int,
  y_step: Int,
  columns: Size,
  last_row: Size,
  quantizers: Quantizers,
  stride: Size,
  samples: List<u8>,
  top: Int,
  sums: List<u16>,
  stretched: List<u8>,
}

// A strip has `tall` rows of blocks. The quantizers are in rows.
pub fn Plane.new(
  width: Side,
  height: Side,
  x_step: Int,
  y_step: Int,
  tall: Int,
  quantizers: [u16; 64],
) -> Plane {
  padded = width.round_up(group_size)
  stride = padded.ceil_div(x_step).round_up(group_size)
  Plane {
    x_step,
    y_step,
    columns: width.ceil_div(x_step),
    last_row: (height - 1) / y_step,
    quantizers: Quantizers.of(quantizers),
    stride,
    samples: List.filled(stride * (8 * tall + 1), 0),
    top: -1 - 8 * tall,
    sums: List.filled(if x_step == 2 { stride + 2 } else { 0 }, 0),
    stretched: List.filled(if x_step * y_step > 1 { padded } else { 0 }, 0),
  }
}

// Moves on to the next strip. `blocks` has an even number in each row, and `wanted` says which of
// each row to transform.
pub fn Plane.advance(edit self, blocks: [Block], wanted: [List<Span>]) {
  @samples.copy_items(@samples.size - @stride, 0, @stride)
  @top += 8 * wanted.size
  for y, spans in wanted {
    for span in spans {
      (start, end) = (span.start.round_down(2), span.end.round_up(2))
      row = blocks.chunk(y, blocks.size / wanted.size)
      transform(
        row[start..end],
        @quantizers,
        @stride,
        edit @samples[(8 * y + 1) * @stride + 8 * start..],
      )
    }
  }
}

fn Plane.samples_in(self, row: Int) -> [u8] { @samples.chunk(row - @top, @stride) }

// Gets some groups of a row of the picture ready for `row`. A plane of half the size is
// interpolated, and any other is repeated.
pub fn Plane.stretch(edit self, y: Int, groups: Span) {
  if @x_step == 1 and @y_step == 1 { return }
  near = @samples.chunk(y / @y_step - @top, @stride)
  (start, end) = (groups.start * group_size, groups.end * group_size)
  if @x_step > 2 or @y_step > 2 or (@x_step == 2 and @columns <= 2) {
    for x in start..end { @stretched[x] = near[x / @x_step] }
    return
  }

  far_y = if @y_step == 1 { y } else { (y / 2 + y % 2 * 2 - 1).clamp(0, @last_row) }
  far = @samples.chunk(far_y - @top, @stride)
  if @x_step == 1 {
    return between(near[start..end], far[start..end], u8(1 + y % 2), edit @stretched[start..end])
  }

  rounding: (u16, u16) = if @y_step == 1 { (4, 8) } else { (8, 7) }
  doubled(near, far, @columns, rounding, groups, edit @sums, edit @stretched)
}

// A sample for each pixel in a row of the picture.
pub fn Plane.row(self, y: Int) -> [u8] {
  if @x_step == 1 and @y_step == 1 { @samples_in(y) } else { @stretched }
}

simd fn between(near: [u8], far: [u8], rounding: u8, edit out: [u8]) {
  require near.size == out.size, far.size == out.size

  for x in 0..out.size {
    out[x] = u8.wrap((3 * u16(near[x]) + u16(far[x]) + u16(rounding)) >> 2)
  }
}

// Each new sample is three parts of its nearest and one of the next, both down and across. The
// `sums` down are moved along by one, to leave room for the first one's neighbor.
simd fn doubled(
  near: [u8],
  far: [u8],
  columns: Size,
  rounding: (u16, u16),
  groups: Span,
  edit sums: [u16],
  edit out: [u8],
) {
  simd512.enable()
  for i in max(groups.start - 1, 0)..min(groups.end + 1, near.size / 32) {
    (nears, fars) = (near.chunk(i, 32), far.chunk(i, 32))
    edit part = sums[32 * i + 1..][..32]
    for k in 0..32 { part[k] = 3 * u16(nears[k]) + u16(fars[k]) }
  }

  (sums[0], sums[columns + 1]) = (sums[1], sums[columns])
  (even_rounding, odd_rounding) = rounding
  for i in groups.start..groups.end {
    part = sums[32 * i..][..34]
    var pairs = [u16(0); 32]
    for k in 0..32 {
      middle = 3 *% part[k + 1]
      (even, odd) = (middle +% part[k] +% even_rounding, middle +% part[k + 2] +% odd_rounding)
      pairs[k] = (even >> 4) | ((odd <<% 4) & 0xff00)
    }

    edit bytes = out.chunk(i, 64)
    for k in 0..32 { bytes.store_le16(2 * k, pairs[k]) }
  }
}

pub simd fn from_rgb(r: [u8], g: [u8], b: [u8], groups: Span, edit out: [Group]) {
  for i in groups.start..groups.end {
    out[i].red.copy_from(r.chunk(i, group_size))
    out[i].green.copy_from(g.chunk(i, group_size))
    out[i].blue.copy_from(b.chunk(i, group_size))
  }
}

// JFIF's factors. They're split into a whole part and a fraction that fits in 16 bits, and give
// what libjpeg's do for every sample.
pub simd fn from_ycbcr(luma: [u8], cb: [u8], cr: [u8], groups: Span, edit out: [Group]) {
  simd512.enable()
  for i in groups.start..groups.end {
    (lumas, cbs, crs) = (luma.chunk(i, 64), cb.chunk(i, 64), cr.chunk(i, 64))
    var reds = [[i16(0); 32]; 2], greens = [[i16(0); 32]; 2], blues = [[i16(0); 32]; 2]
    for side in 0..2 {
      var base = [i16(0); 32], blue = [i16(0); 32], red = [i16(0); 32]
      for k in 0..32 {
        base[k] = i16((lumas.load_le16(2 * k) >> (8 * side)) & 0xff)
        blue[k] = i16((cbs.load_le16(2 * k) >> (8 * side)) & 0xff) - 128
        red[k] = i16((crs.load_le16(2 * k) >> (8 * side)) & 0xff) - 128
      }

      for k in 0..32 {
        reds[side][k] = base[k] +% red[k] +% scaled(red[k], 13_173)
        blues[side][k] = base[k] +% blue[k] +% blue[k] +% scaled(blue[k], -7471)
        greens[side][k] = base[k] -% red[k] +% green_fraction(blue[k], red[k])
      }
    }

    out[i] = Group { red: woven(reds), green: woven(greens), blue: woven(blues) }
  }
}

inline fn scaled(level: i16, factor: i32) -> i16 { i16.wrap((i32(level) * factor + 16_384) >> 15) }

// That's (-22,554 blue + 18,734 red + 32,768) >> 16. Each factor is split into its bytes, so that
// no sum needs more than 16 bits.
inline fn green_fraction(blue: i16, red: i16) -> i16 {
  (blue *% -88 +% red *% 73 +% 128 +% ((blue *% -26 +% red *% 46) >> 8)) >> 8
}

// Joins the levels of the even and the odd pixels.
inline fn woven(sides: [[i16; 32]; 2]) -> [u8; 64] {
  var out = [u8(0); 64]
  for k in 0..32 {
    (out[2 * k], out[2 * k + 1]) = (u8(sides[0][k].clamp(0, 255)), u8(sides[1][k].clamp(0, 255)))
  }

  out
}
