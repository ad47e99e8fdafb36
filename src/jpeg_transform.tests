import math { pi }
import random

fn samples_of(block: Block, quantizers: [u16; 64]) -> List<u8> {
  var both = List.filled(128, u8(0))
  transform([block, [0; 64]], Quantizers.of(quantizers), 16, edit both)
  List.filled_by(64, at => both[at / 8 * 16 + at % 8])
}

fn wide_samples_of(block: Block, quantizers: [u16; 64]) -> List<u8> {
  var samples = List.filled(64, u8(0))
  transform_wide([block], quantizers, 8, edit samples)
  samples
}

fn wave(frequency: Int, at: Int) -> F64 {
  if frequency == 0 { F64(0.5).sqrt() } else { (F64((2 * at + 1) * frequency) * pi / 16.0).cos() }
}

test "the transform is within a level of the standard's formula" (coefficients: [i8; 64]) {
  var block: Block = [0; 64]
  for k in 0..64 { block[k] = coefficients[k] / 4 }
  for at, sample in samples_of(block, [2; 64]) {
    var exact = 128.0
    for i in 0..64 {
      exact += 2.0 * F64(block[unzigzag[i]]) * wave(i % 8, at % 8) * wave(i / 8, at / 8) / 4.0
    }

    expect (F64(sample) - exact.clamp(0.0, 255.0)).abs() < 1.0
  }
}

test "16 bits give what 32 do, on either side of their limit" (seed: u32, quantizer: u8) {
  var rng = random.new(seed), block: Block = [0; 64]
  (reach, factor) = (1 << rng.below(13), u16(quantizer % 8))
  for k in 0..64 { block[k] = i16(rng.below(2 * reach + 1) - reach) }
  expect samples_of(block, [factor; 64]) == wide_samples_of(block, [factor; 64])
}

test "the largest sums that 16 bits are trusted with" {
  (x, y, sign) = (each(0..8), each(0..8), each(-1.0, 1.0))
  var block: Block = [0; 64]
  for k, at in zigzag {
    block[k] = if sign * wave(at % 8, x) * wave(at / 8, y) > 0.0 {
      narrow_limit
    } else {
      -narrow_limit
    }
  }

  expect samples_of(block, [1; 64]) == wide_samples_of(block, [1; 64])
}
