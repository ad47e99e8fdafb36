import ./helpers { sketch }

test "white on black, with its soft edges" {
  mask = Mask.of(sketch(["....", "#+.#", ".#.."]), 10, 20)
  expect mask.runs == [
    Run { x: 10, y: 21, length: 2 },
    Run { x: 13, y: 21, length: 1 },
    Run { x: 11, y: 22, length: 1 },
  ]
  expect mask.coverage == [255, 128, 255, 255]
  expect mask.bounds == Bounds { left: 10, top: 21, right: 14, bottom: 23 }
}

expect Mask.of(sketch([" .o#"]), 0, 0).coverage == [255, 128, 255]
expect Mask.of(sketch(["##", "##"]), 0, 0).coverage.size == 4
expect Mask.of(sketch(["#.#", "###", "#.#"]), 0, 0).coverage.size == 7
expect Mask.of(sketch([".."]), 0, 0) fails Problem.empty
expect Mask.of(sketch(["  "]), 0, 0) fails Problem.empty
expect Mask.of(sketch(["###", "#.#", "###"]), 0, 0) fails Problem.inverted

test "a mask is only inverted if its white border goes all the way around" {
  (x, y) = each((1, 0), (0, 1), (2, 1), (1, 2))
  var ring = sketch(["###", "#.#", "###"])
  ring.pixels[3 * y + x] = color.black
  expect Mask.of(ring, 0, 0).coverage.size == 7
}

test "only the letters have to be on the background" {
  dot = sketch(["...", ".#.", "..."])
  expect Mask.of(dot, -1, -1).fits(1, 1)
  expect not Mask.of(dot, each(-2, 0), -1).fits(1, 1)
  expect not Mask.of(dot, -1, each(-2, 0)).fits(1, 1)
}

test "every pixel that's touched is in the mask once, in order" (
  levels: [u8; 24],
  left: i32,
  top: i32,
) {
  pixels = levels.map(level => u32(level % 3))
  var expected = List<(Int, Int)>()
  for i, pixel in pixels {
    if pixel != 0 { expected.push((i % 6 + left, i / 6 + top)) }
  }

  if expected.is_empty() { return }
  mask = Mask.of(Picture { width: 6, height: 4, pixels }, left, top)
  expect List.filled_by(mask.coverage.size, i => mask.position(i)) == expected
}
