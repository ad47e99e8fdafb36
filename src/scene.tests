import ./helpers { sketch }

fn drawing(rows: [Str]) -> Paint { :picture(sketch(rows)) }

test "the pixels under a word come from where it's placed" {
  scene = Scene.of(drawing(["....", ".#+.", "..#."]), [], none)
  expect scene.under(Mask.of(sketch(["##.", ".##"]), 1, 1))
    == [0xffffffff, 0x808080ff, 0xffffffff, 0x000000ff]
}

test "layers are blended from the bottom up, and each is rounded" {
  layers: List<Paint> = [drawing(["o "]), :solid(0xff000080)]
  expect Scene.of(:solid(color.white), layers, (2, 1)).under(Mask.of(sketch(["##"]), 0, 0))
    == [0xbf3f3fff, 0xff7f7fff]
}

test "a gradient spans the scene, and not the word" {
  fade = gradient.parse("to right, black, white") else panic("it should parse")
  expect Scene.of(:gradient(fade), [], (4, 1)).under(Mask.of(sketch(["#"]), 2, 0)) == [0x9f9f9fff]
}

test "a scene that can't be measured is refused" {
  expect Scene.of(:solid(color.white), [], none) fails Problem.no_size
  expect Scene.of(drawing(["##"]), [], (1, 2)) fails Problem.wrong_size
  expect Scene.of(drawing(["##"]), [drawing(["o"])], none) fails Problem.wrong_layer_size
  expect Scene.of(drawing(["#o"]), [], none) fails Problem.translucent
  expect Scene.of(:solid(0xfffffffe), [], (1, 1)) fails Problem.translucent
}
