// Scales a photograph until it just covers a screen, and cuts off what overhangs.
import cpu/simd512
import ./color { Rgba }
import ./percent { Percent }
import ./picture { Picture, Side }

part proofs/crop

// How much of the overhang is cut from the left, and from the top.
pub type Position = (Percent, Percent)

// A picture that's opaque all over, even where it will be cut off. Its crops share its pixels.
pub type Photo { pub readonly picture: Frozen<Picture> }
  claim @picture.is_opaque()

pub fn Photo.of(take picture: Picture) -> Photo? {
  claim (result is some(photo) and photo.picture == old picture) == (old picture).is_opaque()

  if picture.is_opaque() { Photo { picture: Frozen.of(picture) } } else { none }
}

// One direction of a crop. The picture's `length` pixels are stretched to `scaled`, of which the
// first `cut` are cut off, and the next `shown` are on the screen.
type Axis { length: Side, scaled: Int, cut: Int, shown: Side }
  claim 0 <= @cut <= @scaled - @shown

// How much of the screen's pixel `n` is made of the picture's pixel `i`. This counts in units that
// make one of the screen's `length` long, and one of the picture's `scaled`.
spec fn Axis.share(self, n: Int, i: Int) -> Int {
  max(min((@cut + n + 1) * @length, (i + 1) * @scaled) - max((@cut + n) * @length, i * @scaled), 0)
}

// The other direction is given too, since it may be the one that sets the scale.
fn Axis.of(length: Side, shown: Side, other_length: Side, other_shown: Side, at: Percent) -> Axis {
  scaled = max(shown, (length * other_shown).ceil_div(other_length))
  Axis { length, scaled, cut: Int(i128(scaled - shown) * at / 100), shown }
}

// The picture's pixels that one of the screen's covers, in one direction, from the `first` on.
// Their shares add up to the axis's length.
data Reach { first: Size, shares: List<u32> }

spec fn Axis.reaches(self, n: Int, reach: Reach) -> Bool {
  reach.first + reach.shares.size <= @length
    and @share_before(n, reach.first) == 0
    and @share_before(n, reach.first + reach.shares.size) == @length
    and every i, share in reach.shares { share == @share(n, reach.first + i) }
}

fn Axis.reach(self, n: Int) -> Reach {
  require 0 <= n < @shown
  claim @reaches(n, result)

  start = i128(@cut + n) * @length
  first = Int(start / @scaled)
  var shares = List<u32>(), left: Int = @length, room = @scaled - Int(start % @scaled)
  while left > 0 {
    invariant left == @length - @share_before(n, first + shares.size)

    taken = min(left, room)
    shares.push(u32(taken))
    (left, room) = (left - taken, @scaled)
  }

  Reach { first, shares }
}

// What a screen shows of a photograph.
pub type Crop { photo: Photo, across: Axis, down: Axis, columns: List<Reach> }
  claim @across.length == @photo.picture.width and @down.length == @photo.picture.height
  claim @columns.size == @across.shown
    and every x, column in @columns { @across.reaches(x, column) }

pub fn Crop.of(photo: Photo, width: Side, height: Side, position: Position) -> Crop {
  claim result.photo.picture == photo.picture and result.size() == (width, height)

  // The picture keeps its shape and just covers the screen, and the other side is rounded up.
  spec wide = photo.picture.width
  spec tall = photo.picture.height
  claim (result.across.scaled, result.down.scaled)
    == if wide * height >= width * tall {
      ((wide * height).ceil_div(tall), height)
    } else {
      (width, (tall * width).ceil_div(wide))
    }

  claim result.across.cut == (result.across.scaled - width) * position.0 / 100
  claim result.down.cut == (result.down.scaled - height) * position.1 / 100

  picture = photo.picture
  across = Axis.of(picture.width, width, picture.height, height, position.0)
  down = Axis.of(picture.height, height, picture.width, width, position.1)
  Crop { photo, across, down, columns: List.filled_by(width, x => across.reach(x)) }
}

pub fn Crop.size(self) -> (Side, Side) { (@across.shown, @down.shown) }

// One of a pixel's four channels.
spec fn level(pixel: Rgba, k: Int) -> Int {
  claim 0 <= result <= 255

  if 0 <= k < 4 { Int((pixel >> (8 * k)) & 0xff) } else { 0 }
}

// A channel of the first `rows` pixels in the picture's column `i`, each times its share of the
// screen's row `y`.
spec fn Crop.column_total(self, i: Int, y: Int, k: Int, rows: Int) -> Int {
  if rows <= 0 { return 0 }
  pixel = @photo.picture.pixels.get((rows - 1) * @across.length + i) else color.clear
  @column_total(i, y, k, rows - 1) + @down.share(y, rows - 1) * level(pixel, k)
}

// The picture's first `columns` columns, each times its share of the screen's column `x`.
spec fn Crop.total(self, x: Int, y: Int, k: Int, columns: Int) -> Int {
  if columns <= 0 { return 0 }
  @total(x, y, k, columns - 1)
    + @across.share(x, columns - 1) * @column_total(columns - 1, y, k, @down.length)
}

// Whether each channel is the average, by area, of all that the screen's pixel (x, y) covers,
// rounded to the nearest with halves up.
spec fn Crop.shows(self, x: Int, y: Int, pixel: Rgba) -> Bool {
  area = @across.length * @down.length
  every k in 0..4 {
    level(pixel, k) == (2 * @total(x, y, k, @across.length) + area) / (2 * area)
  }
}

// Writes the screen's pixels from (left, y) rightward. The picture's columns are added up first,
// and nothing is rounded until the end.
pub fn Crop.fill(self, left: Size, y: Int, edit out: [Rgba]) {
  claim every x, pixel in out { @shows(left + x, y, pixel) }

  columns = @columns[left..left + out.size]
  last = columns.last() else return
  start = columns[0].first
  @average(left, y, start, @column_sums(start, last.first + last.shares.size, y), edit out)
}

spec fn Crop.are_sums(self, sums: [[u64; 4]], start: Int, y: Int, rows: Int) -> Bool {
  every i, sum in sums {
    every k in 0..4 { sum[k] == @column_total(start + i, y, k, rows) }
  }
}

fn Crop.column_sums(self, start: Size, end: Size, y: Int) -> List<[u64; 4]> {
  claim @are_sums(result, start, y, @down.length)

  rows = @down.reach(y)
  var sums = List.filled(end - start, [u64(0); 4])
  for j, share in rows.shares {
    invariant sums.size == end - start and @are_sums(sums, start, y, rows.first + j)

    proof all_columns_are_bounded(self, y, rows.first + j + 1)
    add_row(@photo.picture.row(rows.first + j)[start..end], share, edit sums)
  }

  prove every i in 0..sums.size {
    every k in 0..4 {
      @column_total(start + i, y, k, rows.first + rows.shares.size)
        == @column_total(start + i, y, k, @down.length)
    }
  } by {
    later_rows_add_nothing(self, start + i, y, k, rows.first + rows.shares.size, @down.length)
  }

  sums
}

simd fn add_row(pixels: [Rgba], share: u32, edit sums: [[u64; 4]]) {
  require sums.size == pixels.size
  claim every i, pixel in pixels {
    every k in 0..4 {
      sums[i][k] == ((old sums)[i][k] + share * level(pixel, k)) % (1 << 64)
    }
  }

  for i, pixel in pixels {
    for k in 0..4 { sums[i][k] +%= u64(share) * u64((pixel >> (8 * k)) & 0xff) }
  }
}

simd fn Crop.average(self, left: Size, y: Int, start: Size, sums: [[u64; 4]], edit out: [Rgba]) {
  proved require @are_sums(sums, start, y, @down.length)
  claim every x, pixel in out { @shows(left + x, y, pixel) }

  simd512.enable()
  (columns, area) = (@columns[left..][..out.size], u64(@photo.picture.pixels.size))
  reciprocal = (u64(1) << 56) / area
  for x, column in columns {
    var totals = [area / 2; 4]
    part = sums[column.first - start..][..column.shares.size]
    for i, share in column.shares {
      invariant every k in 0..4 {
        totals[k] == area / 2 + @total(left + x, y, k, column.first + i)
      }

      proof totals_are_bounded(self, left + x, y, column.first + i + 1)
      for k in 0..4 { totals[k] +%= u64(share) *% part[i][k] }
    }

    spec end = column.first + column.shares.size
    prove every k in 0..4 {
      @total(left + x, y, k, end) == @total(left + x, y, k, @across.length)
    } by {
      later_columns_add_nothing(self, left + x, y, k, end, @across.length)
    }

    out[x] = divided(totals, area, reciprocal)
    prove @shows(left + x, y, out[x]) by {
      prove every k in 0..4 {
        totals[k] / area == (2 * @total(left + x, y, k, end) + area) / (2 * area)
      } by {
        halves_go_up(@total(left + x, y, k, end), area)
      }
    }
  }
}

inline fn divided(totals: [u64; 4], area: u64, reciprocal: u64) -> Rgba {
  proved require 0 < area <= 1 << 48 and reciprocal == (1 << 56) / area
  proved require every total in totals { total < 256 * area }
  claim every k in 0..4 { level(result, k) == totals[k] / area }

  var wide = [u64(0); 4], levels = [u8(0); 4]
  for k in 0..4 { wide[k] = quotient(totals[k], area, reciprocal) }
  for k in 0..4 { levels[k] = u8.wrap(wide[k]) }
  levels.load_le32(0)
}

// Vectors can't divide. The guess is the quotient, or one less.
inline fn quotient(total: u64, area: u64, reciprocal: u64) -> u64 {
  proved require 0 < area <= 1 << 48 and reciprocal == (1 << 56) / area and total < 256 * area
  claim result == total / area and result < 256

  guess = (total *% reciprocal) >> 56
  guess +% u64(total -% guess *% area >= area)
}
