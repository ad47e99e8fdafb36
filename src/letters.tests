import random
import sim
import tasks
import ./background { Problem }
import ./gradient
import ./helpers { pixels_under, sketch }
import ./plain_drawing { any_mask, any_paint, plain_scene, plain_under }

fn drawing(rows: [Str]) -> Paint { :picture(sketch(rows)) }

test "the pixels under a word come from where it's placed" {
  word = Mask.of(sketch(["##.", ".##"]), 1, 1, :light)
  expect pixels_under([word], :paint(drawing(["....", ".#+.", "..#."])))
    == [[0xffffffff, 0x808080ff, 0xffffffff, 0x000000ff]]
}

test "layers are blended from the bottom up, and each is rounded" {
  word = Mask.of(sketch(["##"]), 0, 0, :light)
  layers: List<Paint> = [drawing(["o "]), :solid(0xff000080)]
  expect pixels_under([word], :paint(:solid(color.white)), layers, (2, 1))
    == [[0xbf3f3fff, 0xff7f7fff]]
}

test "a gradient spans the scene, and not the word" {
  word = Mask.of(sketch(["#"]), 2, 0, :light)
  fade = gradient.parse("to right, black, white") else panic("it should parse")
  expect pixels_under([word], :paint(:gradient(fade)), size: (4, 1)) == [[0x9f9f9fff]]
}

test "a scene that can't be measured is refused" {
  words = [Mask.of(sketch(["#"]), 0, 0, :light)]
  white = Background.paint(drawing(["##"]))
  expect pixels_under(words, :paint(:solid(color.white))) fails Problem.no_size
  expect pixels_under(words, white, size: (1, 2)) fails Problem.wrong_size
  expect pixels_under(words, white, [drawing(["o"])]) fails Problem.wrong_layer_size
  expect pixels_under(words, :paint(drawing(["#o"]))) fails Problem.translucent
  expect pixels_under(words, :paint(:solid(0xfffffffe)), size: (1, 1)) fails Problem.translucent
}

test "generated words get the plain version's pixels" (seed: u32) {
  var rng = random.new(seed)
  (width, height) = (rng.below(200) + 1, rng.below(24) + 1)
  paint = any_paint(edit rng, width, height, is_opaque: true)
  layers = List.filled_by(rng.below(3), _ => any_paint(edit rng, width, height, is_opaque: false))
  words = [any_mask(edit rng, width, height)]
  picture = plain_scene(paint, layers, width, height, color.clear)
  expect pixels_under(words, :paint(paint), layers, (width, height)) == plain_under(words, picture)
}

// Gathers a word that has a letter pixel in rows 1 and 3, from white rows with these numbers.
fn gathered_from(row_numbers: [Int]) -> List<Rgba> {
  colon = Mask.of(sketch([".", "#", ".", "#"]), 0, 0, :light)
  var masks = List<read Mask>()
  masks.push(colon)
  letters = Letters.of(masks, [], 1, 5)
  var gatherer = Gatherer.new(letters)
  for y in row_numbers { gatherer.add(y, [Group.filled(color.white)]) }
  gatherer.finish().flatten()
}

expect gathered_from([1, 3]) == [color.white, color.white]
expect gathered_from([0, 1, 2, 3, 4]) == [color.white, color.white]

test "nothing is measured if a row of letters is skipped, repeated or out of order" {
  sim.allow_panics(1)
  row_numbers = each(List<Int>(), [1], [3], [0, 2, 3], [1, 2, 4], [1, 1, 3], [3, 1])
  expect tasks.isolated(() => gathered_from(row_numbers)) fails tasks.StopReport { .. }
}
