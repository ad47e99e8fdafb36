fn drawn(arguments: Str, width: Size, height: Size) -> List<Rgba> {
  gradient = parse(arguments) else panic("it should parse")
  var pixels = List.filled(width * height, color.clear)
  for y in 0..height {
    gradient.fill(width, height, 0, y, edit pixels[y * width..(y + 1) * width])
  }

  pixels
}

fn reds(arguments: Str, width: Size, height: Size) -> List<u8> {
  drawn(arguments, width, height).map(pixel => color.red(pixel))
}

// Each pixel takes the color at its center.
expect reds("black, white", 1, 4) == [32, 96, 159, 223]
expect reds("to top, black, white", 1, 4) == [223, 159, 96, 32]
expect reds("90deg, black, white", 4, 1) == [32, 96, 159, 223]
expect reds("-90deg, rgb(0, 0, 0), rgb(255 255 255)", 4, 1) == [223, 159, 96, 32]
expect reds("to bottom right, #000, #c80000", 4, 2) == [38, 63, 88, 113, 88, 113, 138, 163]
expect reds("45deg, #000, #f00000", 4, 2) == [80, 120, 160, 200, 40, 80, 120, 160]

expect reds("to right, black 25%, white 75%", 4, 1) == [0, 64, 191, 255]
expect reds("to right, black, white, black", 4, 1) == [64, 191, 191, 64]
expect reds("to right, black 0% 50%, white 10%", 4, 1) == [0, 0, 255, 255]
expect drawn("transparent, white", 1, 2) == [0xffffff40, 0xffffffbf]

test "what isn't understood is refused" {
  expect parse(
    each(
      "",
      "red",
      "to right, red",
      "to left right, red, blue",
      "red 10px, blue",
      "red, 30%, blue",
      "red,, blue",
      "in oklab, red, blue",
      "1e300deg, red, blue",
      "red nan%, blue",
    )
  ) is none
}

test "a part of a row is drawn as it is in the whole row" (angle: i16, start: u8) {
  arguments = "{angle}deg, red, #00ff0040 30%, blue"
  var part = List.filled(256 - Int(start), color.clear)
  (parse(arguments) else panic("it should parse")).fill(256, 2, start, 1, edit part)
  expect part == drawn(arguments, 256, 2)[256 + Int(start)..]
}

// CSS mixes these in Oklab, where the middle is #636363 and not #808080.
expect parse("oklch(0 0 0), oklch(1 0 0)") is none

test "a gradient is read just if CSS mixes its colors in sRGB, as they're written" {
  (shade, is_plain) = each(
    (each("Red", "transparent", "#f008", "rgb(9 0 0)", "RGBA(9, 0, 0, 0.5)"), true),
    (each("hsl(9 50% 50%)", "hsla(9, 50%, 50%, 0.5)", "hwb(9 0% 0%)"), true),
    (each("lab(50 9 9)", "lch(50 9 9)", "oklab(0.5 0 0)", "OKLCH(0.5 0 0)"), false),
    (each("color(srgb 1 0 0)", "color(display-p3 1 0 0)"), false),
    (each("rgb(none 0 0)", "hsl(9 50% 50% / NONE)"), false),
  )
  expect colors.parse(shade) is not none
  arguments = each("{shade}, red", "to top, red, {shade} 10% 20%, blue", "red, {shade}")
  expect (parse(arguments) is not none) == is_plain
}
