// Scales a photograph until it just covers a screen, and cuts off what overhangs.
import cpu/simd512
import ./color { Rgba }
import ./picture { Picture, Side }

pub type Percent = Int where 0 <= it <= 100

// How much of the overhang is cut from the left, and from the top.
pub type Position = (Percent, Percent)

// A picture that's opaque all over, even where it will be cut off. Its crops share its pixels.
pub type Photo { pub readonly picture: Frozen<Picture> }

pub fn Photo.of(take picture: Picture) -> Photo? {
  if picture.is_opaque() { Photo { picture: Frozen.of(picture) } } else { none }
}

// One direction of a crop. The picture's `length` pixels are stretched to `scaled`, of which the
// first `cut` are cut off, and the next `shown` are on the screen.
data Axis { length: Side, scaled: Int, cut: Int, shown: Side }

// The other direction is given too, since it may be the one that sets the scale.
fn Axis.of(length: Side, shown: Side, other_length: Side, other_shown: Side, at: Percent) -> Axis {
  scaled = max(shown, (length * other_shown).ceil_div(other_length))
  Axis { length, scaled, cut: Int(i128(scaled - shown) * at / 100), shown }
}

// The picture's pixels that one of the screen's covers, in one direction, from the `first` on.
// Their shares add up to the axis's length.
data Reach { first: Size, shares: List<u32> }

// This counts in units that make a pixel of the screen `length` long, and one of the picture
// `scaled`.
fn Axis.reach(self, n: Int) -> Reach {
  start = i128(@cut + n) * @length
  var shares = List<u32>(), left: Int = @length, room = @scaled - Int(start % @scaled)
  while left > 0 {
    taken = min(left, room)
    shares.push(u32(taken))
    (left, room) = (left - taken, @scaled)
  }

  Reach { first: Int(start / @scaled), shares }
}

// What a screen shows of a photograph.
pub type Crop { photo: Photo, across: Axis, down: Axis, columns: List<Reach> }

pub fn Crop.of(photo: Photo, width: Side, height: Side, position: Position) -> Crop {
  picture = photo.picture
  across = Axis.of(picture.width, width, picture.height, height, position.0)
  down = Axis.of(picture.height, height, picture.width, width, position.1)
  Crop { photo, across, down, columns: List.filled_by(width, x => across.reach(x)) }
}

pub fn Crop.size(self) -> (Side, Side) { (@across.shown, @down.shown) }

// Writes the screen's pixels from (left, y) rightward. The picture's columns are added up first,
// and nothing is rounded until the end.
pub fn Crop.fill(self, left: Size, y: Int, edit out: [Rgba]) {
  (picture, columns) = (@photo.picture, @columns[left..left + out.size])
  last = columns.last() else return
  (start, end) = (columns[0].first, last.first + last.shares.size)
  rows = @down.reach(y)
  var sums = List.filled(end - start, [u64(0); 4])
  for j, share in rows.shares {
    add_row(picture.row(rows.first + j)[start..end], share, edit sums)
  }

  average(columns, start, sums, u64(picture.pixels.size), edit out)
}

simd fn add_row(pixels: [Rgba], share: u32, edit sums: [[u64; 4]]) {
  require sums.size == pixels.size

  for i, pixel in pixels {
    for k in 0..4 { sums[i][k] +%= u64(share) * u64((pixel >> (8 * k)) & 0xff) }
  }
}

simd fn average(columns: [Reach], start: Size, sums: [[u64; 4]], area: u64, edit out: [Rgba]) {
  require out.size == columns.size

  simd512.enable()
  reciprocal = (u64(1) << 56) / area
  for x, column in columns {
    var totals = [area / 2; 4], levels = [u8(0); 4]
    part = sums[column.first - start..][..column.shares.size]
    for i, share in column.shares {
      for k in 0..4 { totals[k] +%= u64(share) *% part[i][k] }
    }

    for k in 0..4 { totals[k] = quotient(totals[k], area, reciprocal) }
    for k in 0..4 { levels[k] = u8.wrap(totals[k]) }
    out[x] = levels.load_le32(0)
  }
}

// Vectors can't divide. The guess is the quotient, or one less.
inline fn quotient(total: u64, area: u64, reciprocal: u64) -> u64 {
  guess = (total *% reciprocal) >> 56
  guess +% u64(total -% guess *% area >= area)
}
