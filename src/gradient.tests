import random

fn drawn(arguments: Str, width: Size, height: Size) -> List<Rgba> {
  gradient = parse(arguments) else panic("it should parse")
  var pixels = List.filled(width * height, color.clear)
  for y in 0..height {
    gradient.fill(width, height, 0, y, edit pixels[y * width..(y + 1) * width])
  }

  pixels
}

fn reds(arguments: Str, width: Size, height: Size) -> List<u8> {
  drawn(arguments, width, height).map(pixel => color.red(pixel))
}

// Each pixel takes the color at its center.
expect reds("black, white", 1, 4) == [32, 96, 159, 223]
expect reds("to top, black, white", 1, 4) == [223, 159, 96, 32]
expect reds("90deg, black, white", 4, 1) == [32, 96, 159, 223]
expect reds("-90deg, rgb(0, 0, 0), rgb(255 255 255)", 4, 1) == [223, 159, 96, 32]
expect reds("to bottom right, #000, #c80000", 4, 2) == [38, 63, 88, 113, 88, 113, 138, 163]
expect reds("45deg, #000, #f00000", 4, 2) == [80, 120, 160, 200, 40, 80, 120, 160]

expect reds("to right, black 25%, white 75%", 4, 1) == [0, 64, 191, 255]
expect reds("to right, black, white, black", 4, 1) == [64, 191, 191, 64]
expect reds("to right, black 0% 50%, white 10%", 4, 1) == [0, 0, 255, 255]
expect drawn("transparent, white", 1, 2) == [0xffffff40, 0xffffffbf]

test "what isn't understood is refused" {
  expect parse(
    each(
      "",
      "red",
      "to right, red",
      "to left right, red, blue",
      "red 10px, blue",
      "red, 30%, blue",
      "red,, blue",
      "in oklab, red, blue",
      "1e300deg, red, blue",
      "red nan%, blue",
    )
  ) is none
}

test "a part of a row is drawn as it is in the whole row" (angle: i16, start: u8) {
  arguments = "{angle}deg, red, #00ff0040 30%, blue"
  var part = List.filled(256 - Int(start), color.clear)
  (parse(arguments) else panic("it should parse")).fill(256, 2, start, 1, edit part)
  expect part == drawn(arguments, 256, 2)[256 + Int(start)..]
}

// CSS mixes these in Oklab, where the middle is #636363 and not #808080.
expect parse("oklch(0 0 0), oklch(1 0 0)") is none

test "a gradient is read just if CSS mixes its colors in sRGB, as they're written" {
  (shade, is_plain) = each(
    (each("Red", "transparent", "#f008", "rgb(9 0 0)", "RGBA(9, 0, 0, 0.5)"), true),
    (each("hsl(9 50% 50%)", "hsla(9, 50%, 50%, 0.5)", "hwb(9 0% 0%)"), true),
    (each("lab(50 9 9)", "lch(50 9 9)", "oklab(0.5 0 0)", "OKLCH(0.5 0 0)"), false),
    (each("color(srgb 1 0 0)", "color(display-p3 1 0 0)"), false),
    (each("rgb(none 0 0)", "hsl(9 50% 50% / NONE)"), false),
  )
  expect colors.parse(shade) is not none
  arguments = each("{shade}, red", "to top, red, {shade} 10% 20%, blue", "red, {shade}")
  expect (parse(arguments) is not none) == is_plain
}

// Every direction that whole numbers can describe, as steps to the right and down.
fn exact_directions(width: Int, height: Int) -> List<(Text, Int, Int)> {
  [
    ("to top", 0, -1),
    ("to right", 1, 0),
    ("to bottom", 0, 1),
    ("to left", -1, 0),
    ("to top right", height, -width),
    ("to bottom right", height, width),
    ("to bottom left", -height, width),
    ("to top left", -height, -width),
    ("0deg", 0, -1),
    ("45deg", 1, -1),
    ("90deg", 1, 0),
    ("135deg", 1, 1),
    ("180deg", 0, 1),
    ("225deg", -1, 1),
    ("270deg", -1, 0),
    ("315deg", -1, -1),
  ]
}

test "a hard stop splits the pixels as whole numbers do" {
  (width, height) = each((25, 25), (10, 30), (50, 5), (7, 13))
  (direction, right, down) = exact_directions(width, height)[each(0..16)]
  length = width * right.abs() + height * down.abs()
  for percent in 0..=100 {
    expected = List.filled_by(width * height, i => {
      twice_along = (2 * (i % width) + 1 - width) * right + (2 * (i / width) + 1 - height) * down
      if 50 * (twice_along + length) >= percent * length { u8(255) } else { 0 }
    })

    expect reds("{direction}, black {percent}%, white {percent}%", width, height) == expected
  }
}

test "stripes of any width each get their own pixels, in any direction" (seed: u32) {
  var rng = random.new(seed)
  (width, height) = (rng.below(60) + 1, rng.below(8) + 1)
  (direction, right, down) = exact_directions(width, height)[rng.below(16)]
  length = width * right.abs() + height * down.abs()

  // Each stripe's red is its number. Some are thinner than a pixel, or have no width at all.
  ends = List.filled_by(rng.below(30) + 1, _ => rng.below(101)).sorted()
  stops = List.filled_by(ends.size, i => "rgb({i} 0 0) {ends[i]}%, rgb({i + 1} 0 0) {ends[i]}%")
  expected = List.filled_by(width * height, i => {
    twice_along = (2 * (i % width) + 1 - width) * right + (2 * (i / width) + 1 - height) * down
    u8(ends.count(percent => 50 * (twice_along + length) >= percent * length))
  })

  expect reds("{direction}, {stops.join(", ")}", width, height) == expected
}

test "at any angle and size, a pixel at a hard stop has the color after it" (
  tenths: i16,
  seed: u32,
) {
  var rng = random.new(seed)
  (width, height) = (rng.below(1 << rng.below(17)) + 1, rng.below(1 << rng.below(17)) + 1)
  (x, y, degrees) = (rng.below(width), rng.below(height), F64(tenths) / 10.0)
  (right, up) = (degrees.to_radians().sin(), degrees.to_radians().cos())
  length = F64(width) * right.abs() + F64(height) * up.abs()
  along = (F64(2 * x + 1 - width) * right - F64(2 * y + 1 - height) * up + length) / 2.0

  // Just over a millionth of a pixel is too far to count.
  for (gap, expected) in [(-1.01e-6, color.white), (0.0, color.white), (1.01e-6, color.black)] {
    stop = "{(100.0 * (along + gap) / length).to_fixed(15)}%"
    for stops in [
      "black {stop}, white {stop}",
      "red, black {stop}, blue {stop}, white {stop}, red",
    ] {
      var row = List.filled(width, color.clear)
      (parse("{degrees}deg, {stops}") else panic("it should parse")).fill(
        width,
        height,
        0,
        y,
        edit row,
      )
      expect row[x] == expected
    }
  }
}

// The pixel's middle is within a millionth of these stops, but only a hard stop may claim it.
expect reds("to right, black 50.00001%, white 50.00002%", 1, 1) == [0]
expect reds("to right, black 50.00001%, gray 50.00001%, white 50.00002%", 1, 1) == [128]

test "a quarter turn draws just what its side does, with identical rows or columns" (
  seed: u32,
  turns: i8,
) {
  var rng = random.new(seed)
  (width, height, quarter) = (rng.below(60) + 1, rng.below(60) + 1, rng.below(4))
  stops = List
    .filled_by(rng.below(3) + 2, _ => {
      shade = rng.choice(["black", "white", "#0008", "#{rng.below(1 << 32).hex(8)}"])
        else panic("there are some")
      if rng.below(2) == 0 { shade } else { "{shade} {5 * rng.below(21)}%" }
    })
    .join(", ")

  side = ["top", "right", "bottom", "left"][quarter]
  pixels = drawn("{90 * quarter + 360 * Int(turns)}deg, {stops}", width, height)
  expect pixels == drawn("to {side}, {stops}", width, height)
  for i, pixel in pixels {
    expect pixel == pixels[if side is "left" | "right" { i % width } else { i - i % width }]
  }
}
