import random
import sim
import tasks
import ./gradient
import ./helpers { sketch }
import ./plain_drawing { any_mask, any_paint, plain_scene }

fn drawing(rows: [Str]) -> Paint { :picture(sketch(rows)) }

fn under(mask: Mask, paint: Paint, layers: [Paint], size: (Side, Side)?) -> List<Rgba> {
  source = Background.paint(paint)
  (width, height) = source.size(layers, size)
  var masks = List<read Mask>()
  masks.push(mask)
  Letters.of(masks, layers, width, height).on(source).flatten()
}

test "the pixels under a word come from where it's placed" {
  expect under(
    Mask.of(sketch(["##.", ".##"]), 1, 1, :light),
    drawing(["....", ".#+.", "..#."]),
    [],
    none,
  ) == [0xffffffff, 0x808080ff, 0xffffffff, 0x000000ff]
}

test "layers are blended from the bottom up, and each is rounded" {
  layers: List<Paint> = [drawing(["o "]), :solid(0xff000080)]
  expect under(Mask.of(sketch(["##"]), 0, 0, :light), :solid(color.white), layers, (2, 1))
    == [0xbf3f3fff, 0xff7f7fff]
}

test "a gradient spans the scene, and not the word" {
  fade = gradient.parse("to right, black, white") else panic("it should parse")
  expect under(Mask.of(sketch(["#"]), 2, 0, :light), :gradient(fade), [], (4, 1)) == [0x9f9f9fff]
}

test "a scene that can't be measured is refused" {
  dot = Mask.of(sketch(["#"]), 0, 0, :light)
  expect under(dot, :solid(color.white), [], none) fails background.Problem.no_size
  expect under(dot, drawing(["##"]), [], (1, 2)) fails background.Problem.wrong_size
  expect under(
    dot,
    drawing(["##"]),
    [drawing(["o"])],
    none,
  ) fails background.Problem.wrong_layer_size
  expect under(dot, drawing(["#o"]), [], none) fails background.Problem.translucent
  expect under(dot, :solid(0xfffffffe), [], (1, 1)) fails background.Problem.translucent
}

test "generated words get the plain version's pixels" (seed: u32) {
  var rng = random.new(seed)
  (width, height) = (rng.below(200) + 1, rng.below(24) + 1)
  paint = any_paint(edit rng, width, height, is_opaque: true)
  layers = List.filled_by(rng.below(3), _ => any_paint(edit rng, width, height, is_opaque: false))
  mask = any_mask(edit rng, width, height)
  picture = plain_scene(paint, layers, width, height, color.clear)
  expect under(mask, paint, layers, (width, height))
    == mask.runs.flat_map(run => copy picture.row(run.y)[run.x..run.x + run.length])
}

// Gathers a word that has a letter pixel in rows 1 and 3, from white rows with these numbers.
fn gathered_from(row_numbers: [Int]) -> List<Rgba> {
  colon = Mask.of(sketch([".", "#", ".", "#"]), 0, 0, :light)
  var masks = List<read Mask>()
  masks.push(colon)
  letters = Letters.of(masks, [], 1, 5)
  var gatherer = Gatherer.new(letters)
  for y in row_numbers { gatherer.add(y, [Group.filled(color.white)]) }
  gatherer.finish().flatten()
}

expect gathered_from([1, 3]) == [color.white, color.white]
expect gathered_from([0, 1, 2, 3, 4]) == [color.white, color.white]

test "nothing is measured if a row of letters is skipped, repeated or out of order" {
  sim.allow_panics(1)
  row_numbers = each(List<Int>(), [1], [3], [0, 2, 3], [1, 2, 4], [1, 1, 3], [3, 1])
  expect tasks.isolated(() => gathered_from(row_numbers)) fails tasks.StopReport { .. }
}
