import math { pi }

fn wave(frequency: Int, at: Int) -> F64 {
  if frequency == 0 { F64(0.5).sqrt() } else { (F64((2 * at + 1) * frequency) * pi / 16.0).cos() }
}

test "the transform is within a level of the standard's formula" (coefficients: [i8; 64]) {
  var block: Block = [0; 64]
  for i in 0..64 { block[i] = coefficients[i] / 4 }
  for at, sample in to_samples([block], 1, [2; 64]) {
    var exact = 128.0
    for i in 0..64 {
      exact += 2.0 * F64(block[i]) * wave(i % 8, at % 8) * wave(i / 8, at / 8) / 4.0
    }

    expect (F64(sample) - exact.clamp(0.0, 255.0)).abs() < 1.0
  }
}

test "a half-size plane is interpolated, without its padding" {
  plane = Plane { samples: [0, 40, 80, 255, 255, 255, 255, 255], stride: 4, x_step: 2, y_step: 2 }
  expect plane.row(1, 6, 2) == [0, 10, 30, 50, 70, 80]
}

test "JFIF's red" {
  var out = [color.clear]
  from_ycbcr([76], [85], [255], edit out)
  expect out == [0xfe0000ff]
}
