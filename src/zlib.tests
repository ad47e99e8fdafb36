import random

fn plain_adler32(bytes: [u8]) -> u32 {
  var low = 1, high = 0
  for byte in bytes {
    low = (low + byte) % 65_521
    high = (high + low) % 65_521
  }

  u32(high * 65_536 + low)
}

expect adler32("Wikipedia") == 0x11e6_0398

test "the checksum is the plain version's, however it's split" (seed: u32, size: u16, cut: u16) {
  var rng = random.new(seed)
  bytes = List.filled_by(Int(size) % 20_000, _ => u8(rng.below(256)))
  at = Int(cut) % (bytes.size + 1)
  expect adler32(bytes[at..], adler32(bytes[..at])) == plain_adler32(bytes)
}

test "the largest sums don't wrap" {
  bytes = List.filled(70_000, u8(255))
  expect adler32(bytes) == plain_adler32(bytes)
}
