// Undoes the filters of a PNG's rows.
//
// A byte is predicted from its left, upper and corner neighbors, so a row can't be done in vectors.
// But 64 rows can, if each lags a pixel behind the one above. They're stored on that slant, and are
// turned so that each vector has a byte of every row.
import cpu/simd512
import ./lanes { Lanes }

const batch_rows = 64

// The rows of a smaller batch are done one by one.
const min_slanted_rows = 16

// Columns are turned this many at a time.
const tile = 16

// Chooses the neighbor that's nearest to left + up - corner, with no number wider than a byte.
pub inline fn paeth(left: u8, up: u8, corner: u8) -> u8 {
  (low, high) = (min(left, up), max(left, up))
  (from_high, from_low) = (corner.saturating_sub(low), high.saturating_sub(corner))
  other = if from_low <= from_high.saturating_sub(from_low) { low } else { corner }
  if from_high <= from_low.saturating_sub(from_high) { high } else { other }
}

inline fn average(left: u8, up: u8) -> u8 {
  u8((u16(left) + u16(up) + 1) >> 1) -% ((left ^ up) & 1)
}

pub data UnknownFilter {}

// `step` is the distance to the same byte of the pixel on the left. `rows` has a batch, in which
// `count` rows are whole and `arrived` bytes of the next have come, counting its filter.
pub type Unfilterer {
  row_bytes: Size,
  step: Size,
  rows_left: Size,
  stride: Size,
  rows: List<u8>,
  above: List<u8>,
  filters: Lanes = [0; batch_rows],
  count: Size = 0,
  arrived: Size = 0,
}

// A row that's passed on is followed by this many bytes, which mean nothing.
pub const padding = 192

pub fn Unfilterer.new(row_bytes: Size, step: Size, height: Size) -> Unfilterer {
  // An odd number of cache lines keeps the rows from competing for a few places in the cache.
  stride = (row_bytes + batch_rows * step + padding).round_up(128) + 64
  Unfilterer {
    row_bytes,
    step,
    rows_left: height,
    stride,
    rows: List.filled(stride * if height < min_slanted_rows { height } else { batch_rows }, 0),
    above: List.filled(stride, 0),
  }
}

pub fn Unfilterer.is_done(self) -> Bool { @rows_left == 0 }

fn Unfilterer.start(self, row: Size) -> Size { row * (@stride + @step) }

// Takes as many of the filtered bytes as its rows need, and returns how many that was. It passes
// `visit` each row in turn, though maybe only in a later call.
pub fn Unfilterer.add<E>(edit self, bytes: [u8], visit: fn([u8]) fails E) -> Size {
  var used = 0
  while used < bytes.size and not @is_done() {
    if @arrived == 0 {
      @filters[@count] = bytes[used]
      (used, @arrived) = (used + 1, 1)
    }

    piece = bytes[used..].first_items(@row_bytes + 1 - @arrived)
    @rows[@start(@count) + @arrived - 1..][..piece.size].copy_from(piece)
    (used, @arrived) = (used + piece.size, @arrived + piece.size)
    if @arrived > @row_bytes {
      (@count, @rows_left, @arrived) = (@count + 1, @rows_left - 1, 0)
      if @count == batch_rows or @is_done() { @finish_batch(visit) }
    }
  }

  used
}

fn Unfilterer.finish_batch<E>(edit self, visit: fn([u8]) fails E) {
  is_slanted = @count >= min_slanted_rows
    and @step is 1 | 3 | 4
    and @filters[..@count].any(filter => filter is 1 | 3 | 4)
  if is_slanted {
    columns = (@row_bytes + (@count - 1) * @step).round_up(tile)
    match @step {
      1 => unfilter_slanted<1>(@filters, @above, columns, @stride, edit @rows)
      3 => unfilter_slanted<3>(@filters, @above, columns, @stride, edit @rows)
      else => unfilter_slanted<4>(@filters, @above, columns, @stride, edit @rows)
    }
  }

  for i, filter in @filters[..@count] {
    if filter > 4 { fail UnknownFilter {} }
    edit row = @rows[@start(i)..][..@row_bytes + padding]
    if not is_slanted {
      unfilter(filter, edit row[..@row_bytes], @above[..@row_bytes], @step)
    }

    if not is_slanted or i == @count - 1 { @above[..@row_bytes].copy_from(row[..@row_bytes]) }
    visit(row)
  }

  @count = 0
}

simd fn unfilter(filter: u8, edit row: [u8], above: [u8], step: Size) {
  require above.size == row.size, 1 <= step <= row.size, filter <= 4

  match filter {
    0 => {}
    1 => predict(edit row, above, step, (left, _, _) => left)
    2 => for i in 0..row.size { row[i] = row[i] +% above[i] }
    3 => predict(edit row, above, step, (left, up, _) => u8((Int(left) + up) >> 1))
    else => predict(edit row, above, step, paeth)
  }
}

inline fn predict(edit row: [u8], above: [u8], step: Size, guess: fn(u8, u8, u8) -> u8) {
  require above.size == row.size, 1 <= step <= row.size

  for i in 0..step { row[i] = row[i] +% guess(0, above[i], 0) }
  for i in step..row.size {
    row[i] = row[i] +% guess(row[i - step], above[i], above[i - step])
  }
}

// The zeros before each row's start stay zero, and are the neighbors of its first pixel.
simd fn unfilter_slanted<step>(
  filters: Lanes,
  above: [u8],
  columns: Size,
  stride: Size,
  edit rows: [u8],
) {
  simd512.enable()
  var kinds = copy filters
  var lefts: [Lanes; step] = [[0; 64]; step], corners: [Lanes; step] = [[0; 64]; step]
  for x in 0..columns by tile {
    var vectors: [Lanes; tile] = [[0; 64]; tile]
    for i in 0..tile {
      (a, b) = (rows[i * stride + x..][..tile], rows[(tile + i) * stride + x..][..tile])
      (c, d) =
        (rows[(2 * tile + i) * stride + x..][..tile], rows[(3 * tile + i) * stride + x..][..tile])
      for k in 0..64 {
        vectors[i][k] = if k < 16 {
          a[k]
        } else if k < 32 {
          b[k - 16]
        } else if k < 48 {
          c[k - 32]
        } else {
          d[k - 48]
        }
      }
    }

    vectors = turned(vectors)
    top = above[x..][..tile]
    for i in 0..tile {
      (left, corner) = (lefts[0], corners[0])
      var up = [u8(0); 64]
      for k in 0..64 {
        up[k] = if k == 0 { top[i] } else { left[k - 1] }
      }

      for k in 0..64 {
        simple = if kinds[k] == 1 { left[k] } else if kinds[k] == 2 { up[k] } else { 0 }
        other = if kinds[k] == 3 { average(left[k], up[k]) } else { simple }
        guess = if kinds[k] == 4 { paeth(left[k], up[k], corner[k]) } else { other }
        vectors[i][k] = vectors[i][k] +% guess
      }

      for j in 1..step { (lefts[j - 1], corners[j - 1]) = (lefts[j], corners[j]) }
      (lefts[step - 1], corners[step - 1]) = (vectors[i], up)
    }

    vectors = turned(vectors)
    for i in 0..tile {
      for quarter in 0..4 {
        edit out = rows[(quarter * tile + i) * stride + x..][..tile]
        for k in 0..tile { out[k] = vectors[i][quarter * tile + k] }
      }
    }
  }
}

// Transposes each of the four squares of 16 by 16 bytes.
inline fn turned(vectors: [Lanes; tile]) -> [Lanes; tile] {
  riffled(riffled(riffled(riffled(vectors))))
}

inline fn riffled(vectors: [Lanes; tile]) -> [Lanes; tile] {
  var out: [Lanes; tile] = [[0; 64]; tile]
  for i in 0..tile {
    for k in 0..64 {
      out[i][k] = vectors[i / 2 + k % 2 * 8][k / 16 * 16 + i % 2 * 8 + k % 16 / 2]
    }
  }

  out
}
