import random
import ./helpers { deflate, inflate }

test "runs of any length read back, in blocks of any size" (runs: List<(u8, u16)>, block: u16) {
  var bytes = List<u8>()
  for (byte, length) in runs.first_items(8) { bytes.grow_by(length % 600, byte) }
  expect inflate(deflate(bytes, Int(block) + 64), bytes.size) == bytes
}

test "any bytes read back" (bytes: List<u8>) { expect inflate(deflate(bytes), bytes.size) == bytes }

test "counts that would make codes too long" {
  var bytes = List<u8>()
  for byte in 0..17 {
    for _ in 0..1 << byte { bytes.extend([u8(byte), 255]) }
  }

  expect inflate(deflate(bytes), bytes.size) == bytes
}

expect deflate(List.filled(100_000, u8(7))).size < 400

test "noise reads back, as it changes from faint to loud or flat" (seed: u32, piece: u8) {
  var rng = random.new(seed), bytes = List<u8>()
  for _ in 0..3 {
    spread = 1 << rng.below(9)
    for _ in 0..rng.below(12_000) {
      bytes.push(
        u8.wrap(if rng.below(200) == 0 { rng.below(256) } else { rng.below(spread) - spread / 2 })
      )
    }
  }

  expect inflate(deflate(bytes, min_sampled_size + piece), bytes.size) == bytes
}

test "seven values take three bits each, with the eighth code left for any others" {
  var rng = random.new(1)
  bytes = List.filled_by(100_000, _ => u8.wrap(rng.below(7) - 3))
  expect deflate(bytes).size < bytes.size * 3 / 8 + 200
}
