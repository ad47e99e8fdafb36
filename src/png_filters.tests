import random

// The standard's own words.
fn plain_paeth(left: Int, up: Int, corner: Int) -> Int {
  guess = left + up - corner
  (from_left, from_up, from_corner) =
    ((guess - left).abs(), (guess - up).abs(), (guess - corner).abs())
  if from_left <= from_up and from_left <= from_corner { return left }
  if from_up <= from_corner { up } else { corner }
}

fn plain_unfiltered(filtered: [u8], row_bytes: Size, step: Size) -> List<u8> {
  var out = List<u8>()
  for line in filtered.chunks(1 + row_bytes) {
    for x, byte in line[1..] {
      left = if x < step { 0 } else { Int(out[out.size - step]) }
      up = Int(out.get(out.size - row_bytes) else 0)
      corner = if x < step { 0 } else { Int(out.get(out.size - row_bytes - step) else 0) }
      out.push(
        u8.wrap(byte + [0, left, up, (left + up) / 2, plain_paeth(left, up, corner)][line[0]])
      )
    }
  }

  out
}

test "Paeth's neighbor is the standard's" (left: u8, up: u8) {
  for corner in 0..=255 {
    expect paeth(left, up, u8(corner)) == plain_paeth(left, up, corner)
  }
}

test "rows with any filters, in any pieces, come out as in the plain version" (seed: u32) {
  var rng = random.new(seed), filtered = List<u8>(), out = List<u8>()
  step = [1, 2, 3, 4, 6, 8][rng.below(6)]
  (row_bytes, height) = (step * (rng.below(20) + 1), rng.below(150) + 1)
  for _ in 0..height {
    filtered.push(u8(rng.below(5)))
    for _ in 0..row_bytes { filtered.push(u8(rng.below(256))) }
  }

  var rows = Unfilterer.new(row_bytes, step, height)
  for piece in filtered.chunks(rng.below(300) + 1) {
    expect rows.add(piece, row => out.extend(row[..row_bytes])) == piece.size
  }

  expect rows.is_done() and out == plain_unfiltered(filtered, row_bytes, step)
}

test "an unknown filter is refused" {
  height = each(1, 40)
  var filtered = List.filled(2 * height, u8(1)), rows = Unfilterer.new(1, 1, height)
  filtered[2 * height - 2] = 5
  expect rows.add(filtered, _ => {}) fails UnknownFilter {}
}
