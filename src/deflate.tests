import ./inflate { inflate }

test "runs of any length read back, in blocks of any size" (runs: List<(u8, u16)>, block: u16) {
  var bytes = List<u8>()
  for (byte, length) in runs.first_items(8) { bytes.grow_by(length % 600, byte) }
  expect inflate(deflate(bytes, Int(block) + 64), bytes.size) == bytes
}

test "any bytes read back" (bytes: List<u8>) { expect inflate(deflate(bytes), bytes.size) == bytes }

test "counts that would make codes too long" {
  var bytes = List<u8>()
  for byte in 0..17 {
    for _ in 0..1 << byte { bytes.extend([u8(byte), 255]) }
  }

  expect inflate(deflate(bytes), bytes.size) == bytes
}

expect deflate(List.filled(100_000, u8(7))).size < 400
