import random
import ./helpers { deep_png, sketch }
import ./png

test "white on black, with its soft edges" {
  mask = Mask.of(sketch(["....", "#+.#", ".#.."]), 10, 20, :light)
  expect mask.runs == [
    Run { x: 10, y: 21, length: 2 },
    Run { x: 13, y: 21, length: 1 },
    Run { x: 11, y: 22, length: 1 },
  ]
  expect mask.coverage == [255, 128, 255, 255]
  expect mask.bounds == Bounds { left: 10, top: 21, right: 14, bottom: 23 }
}

expect Mask.of(sketch([" .o#"]), 0, 0).coverage == [255, 128, 255]
expect Mask.of(sketch(["##", "##"]), 0, 0, :light).coverage.size == 4
expect Mask.of(sketch(["..", ".."]), 0, 0, :dark).coverage.size == 4
expect Mask.of(sketch(["#.#", "###", "#.#"]), 0, 0, :light).coverage.size == 7
expect Mask.of(sketch([".+#"]), 0, 0, :dark).coverage == [255, 127]
expect Mask.of(sketch([".."]), 0, 0) fails Problem.empty
expect Mask.of(sketch(["  "]), 0, 0) fails Problem.empty
expect Mask.of(sketch([".."]), 0, 0, :light) fails Problem.empty
expect Mask.of(sketch(["##"]), 0, 0, :dark) fails Problem.empty
expect Mask.of(sketch(["###", "#.#", "###"]), 0, 0) fails Problem.unsure
expect Mask.of(sketch(["###", "#.#", "###"]), 0, 0, :light) fails Problem.looks_dark
expect Mask.of(sketch(["...", ".+.", "..."]), 0, 0, :dark) fails Problem.looks_light

test "a light mask is only refused if its white border goes all the way around" {
  (x, y) = each((1, 0), (0, 1), (2, 1), (1, 2))
  var ring = sketch(["###", "#.#", "###"])
  ring.pixels[3 * y + x] = color.black
  expect Mask.of(ring, 0, 0, :light).coverage.size == 7
}

test "if nothing is said, one pixel of the edge that isn't quite black gets a mask refused" {
  var dot = sketch(["...", ".#.", "..."])
  dot.pixels[each(0, 1, 2, 3, 5, 6, 7, 8)] = 0x000001ff
  expect Mask.of(dot, 0, 0) fails Problem.unsure
}

test "what's said makes no difference to a mask with any transparency" {
  picture = sketch(each(["###", "#o#", "###"], ["...", ". .", "..."]))
  expect Mask.of(picture, 0, 0, each(Tone.all)) == Mask.of(picture, 0, 0)
}

test "only the letters have to be on the background" {
  dot = sketch(["...", ".#.", "..."])
  expect Mask.of(dot, -1, -1).fits(1, 1)
  expect not Mask.of(dot, each(-2, 0), -1).fits(1, 1)
  expect not Mask.of(dot, -1, each(-2, 0)).fits(1, 1)
}

test "every pixel that's touched is in the mask once, in order" (
  levels: [u8; 24],
  left: i32,
  top: i32,
) {
  pixels = levels.map(level => u32(level % 3))
  var expected = List<(Int, Int)>()
  for i, pixel in pixels {
    if pixel != 0 { expected.push((i % 6 + left, i / 6 + top)) }
  }

  if expected.is_empty() { return }
  mask = Mask.of(Picture { width: 6, height: 4, pixels }, left, top)
  expect positions(mask) == expected
}

const shades: [Rgba; 7] = [
  color.black,
  0x000001ff,
  0x202020ff,
  0xff0000ff,
  0xfafafaff,
  0xfffeffff,
  color.white,
]

// Scatters ink of any shades on paper, and returns the picture and where the ink is. Some paper
// always shows at the edge, since a word that fills all of it looks like paper itself.
fn any_lettering(edit rng: random.Rng, paper: Rgba) -> (Picture, List<(Int, Int)>) {
  (width, height, margin) = (rng.below(5) + 1, rng.below(5) + 1, rng.below(2))
  var pixels = List<Rgba>(), inked = List<(Int, Int)>()
  bare = rng.below(width)
  for y in 0..height {
    for x in 0..width {
      is_inside = margin <= x < width - margin and margin <= y < height - margin
      has_ink = is_inside and (x, y) != (bare, 0) and rng.below(2) == 0
      pixel = if has_ink { shades[rng.below(shades.size)] } else { paper }
      pixels.push(pixel)
      if pixel != paper { inked.push((x, y)) }
    }
  }

  (Picture { width, height, pixels }, inked)
}

fn positions(mask: Mask) -> List<(Int, Int)> {
  List.filled_by(mask.coverage.size, i => mask.position(i))
}

test "whatever the ink and the paper, a mask is refused or has just the inked pixels" (seed: u32) {
  var rng = random.new(seed)
  paper = shades[rng.below(shades.size)]
  (picture, inked) = any_lettering(edit rng, paper)
  mask = Mask.of(picture, 0, 0) catch _ { return }
  expect positions(mask) == inked
}

test "a mask has just the inked pixels, whichever way round it's said to be" (
  seed: u32,
  tone: Tone,
) {
  var rng = random.new(seed)
  (picture, inked) = any_lettering(edit rng, if tone == :dark { color.white } else { color.black })
  if inked.is_empty() {
    expect Mask.of(picture, 0, 0, tone) fails Problem.empty
  } else {
    expect positions(Mask.of(picture, 0, 0, tone)) == inked
  }
}

test "a dark mask is the same as its negative is as a light one" (seed: u32) {
  var rng = random.new(seed)
  paper = shades[rng.below(shades.size)]
  (picture, _) = any_lettering(edit rng, paper)
  negative = Picture { ..picture, pixels: picture.pixels.map(pixel => pixel ^ 0xffffff00) }
  dark: Mask? = Mask.of(picture, 0, 0, :dark) catch _ { none }
  light: Mask? = Mask.of(negative, 0, 0, :light) catch _ { none }
  expect dark == light
}

const deep_levels: [u16; 9] = [0, 1, 0xff, 0x100, 0x8000, 0xfeff, 0xff00, 0xfffe, 0xffff]

// The mask is 3 by 3, and plain paper but for one sample, in its middle or on its edge.
test "a 16-bit mask is only pure black or white where all of its bits are" {
  (kind, colors, channels) = each((u8(0), 1, 1), (u8(2), 3, 3), (u8(4), 1, 2), (u8(6), 3, 4))
  (tone, paper, pixel) =
    (each(none, some(Tone.light), some(Tone.dark)), each(u16(0), 0xffff), each(1, 4))
  var samples =
    List.filled_by(9 * channels, i => if i % channels < colors { paper } else { 0xffff })
  level = deep_levels[each(0..deep_levels.size)]
  samples[pixel * channels + each(0..colors)] = level
  picture = png.decode(deep_png(kind, 3, 3, samples), is_mask: true)

  said_paper: u16 = if tone == some(:dark) { 0xffff } else { 0 }
  inks = samples.chunks(channels)
    .map(all => all[..colors].map(sample => Int(sample ^ said_paper)).max() else 0)
  coverage = inks.filter(ink => ink > 0).map(ink => u8(max(ink >> 8, 1)))
  if tone is none and (paper != 0 or (pixel == 1 and level != 0)) {
    expect Mask.of(picture, 0, 0, tone) fails Problem.unsure
  } else if paper != said_paper and pixel == 4 and level != paper {
    problem: Problem = if paper == 0 { :looks_light } else { :looks_dark }
    expect Mask.of(picture, 0, 0, tone) fails problem
  } else if coverage.is_empty() {
    expect Mask.of(picture, 0, 0, tone) fails Problem.empty
  } else {
    expect Mask.of(picture, 0, 0, tone).coverage == coverage
  }
}
