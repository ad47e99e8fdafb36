import random

test "a picture reads back the same" (seed: u32, columns: u8, rows: u8) {
  var rng = random.new(seed)
  (width, height) = (Int(columns % 40) + 1, Int(rows % 5) + 1)
  picture = Picture {
    width,
    height,
    pixels: List.filled_by(width * height, _ => u32(rng.below(1 << 32)) | 0xff),
  }

  expect png.decode(encode(picture)) == picture
}
