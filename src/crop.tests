import random
import ./helpers { sketch }
import ./plain_drawing { noise, plain_crop }

fn crop_of(picture: Picture, width: Side, height: Side, position: Position) -> Crop {
  Crop.of(Photo.of(picture) else panic("it's opaque"), width, height, position)
}

fn shown(picture: Picture, width: Side, height: Side, position: Position = (50, 50)) -> List<Rgba> {
  crop = crop_of(picture, width, height, position)
  var pixels = List.filled(width * height, color.clear)
  for y in 0..height { crop.fill(0, y, edit pixels.chunk(y, width)) }
  pixels
}

fn grays(width: Side, levels: [u8]) -> Picture {
  pixels = levels.map(level => color.rgba(level, level, level, 255))
  Picture { width, height: levels.size / width, pixels }
}

expect Photo.of(sketch(["##o"])) is none

test "an average is rounded to the nearest, with halves up" {
  (levels, mean) = each(([u8(0), 0, 0, 1], u8(0)), ([0, 0, 1, 1], 1), ([254, 255, 255, 254], 255))
  expect shown(grays(2, levels), 1, 1) == grays(1, [mean]).pixels
}

test "an average is only rounded once" {
  // Rounding each row first, or each column, would give 1.
  expect shown(grays(2, [1, 0, 0, 0]), 1, 1) == [color.black]
}

test "a pixel that's partly covered counts by its area" {
  expect shown(grays(3, [90, 0, 0, 0, 0, 0, 0, 0, 0]), 2, 2) == grays(2, [40, 0, 0, 0]).pixels
  expect shown(grays(2, [90, 0, 0, 0]), 3, 3) == grays(3, [90, 45, 0, 45, 23, 0, 0, 0, 0]).pixels
}

test "the position's share of the overhang is rounded down, and cut from the left or top" {
  (percent, level) = each((0, u8(0)), (33, 0), (34, 1), (50, 1), (99, 2), (100, 3))
  at = Percent.of(percent) else panic("it's a percentage")
  expect shown(grays(4, [0, 1, 2, 3]), 1, 1, (at, 0)) == grays(1, [level]).pixels
  expect shown(grays(1, [0, 1, 2, 3]), 1, 1, (0, at)) == grays(1, [level]).pixels
}

test "the side that overhangs is rounded up, and the whole picture is stretched to that" {
  // At half the size, five columns would make two and a half. They make three.
  stripes = grays(5, [0, 0, 0, 0, 250, 0, 0, 0, 0, 250])
  expect shown(stripes, 2, 1, (100, 50)) == grays(2, [0, 150]).pixels
}

test "a picture of the screen's size is left as it is" (seed: u32, position: Position) {
  var rng = random.new(seed)
  picture = noise(edit rng, rng.below(100) + 1, rng.below(10) + 1)
  expect shown(picture, picture.width, picture.height, position) == picture.pixels
}

test "any part of a row has the plain version's pixels" (seed: u32, position: Position) {
  var rng = random.new(seed)
  picture = noise(edit rng, rng.below(90) + 1, rng.below(12) + 1)
  (width, height) = (rng.below(90) + 1, rng.below(12) + 1)
  expected = plain_crop(picture, width, height, position)
  expect shown(picture, width, height, position) == expected.pixels

  (left, y) = (rng.below(width), rng.below(height))
  var part = List.filled(rng.below(width - left + 1), color.clear)
  crop_of(picture, width, height, position).fill(left, y, edit part)
  expect part == expected.row(y)[left..left + part.size]
}

test "the guess at a quotient is put right, on each side of a multiple" {
  area = each(u64(1), 2, 3, 2560 * 1440, 65_535 * 65_535, (1 << 48) - 1)
  reciprocal = (u64(1) << 56) / area
  for level in u64(1)..=255 {
    expect quotient(level * area, area, reciprocal) == level
    expect quotient(level * area - 1, area, reciprocal) == level - 1
  }
}

test "the longest and thinnest picture reaches the end of the largest screen" {
  axis = Axis.of(0x7fff_ffff, 65_535, 1, 65_535, 100)
  expect axis.reach(0) == Reach { first: 0x7fff_fffe, shares: [0x7fff_ffff] }
  expect axis.reach(65_534) == axis.reach(0)
}
