import ./helpers { sketch }
import ./mask { Mask }

fn white_word(rows: [Str], x: i32, y: i32) -> Word {
  Word { text: "word", mask: Mask.of(sketch(rows), x, y), ink: color.white, required: 450 }
}

test "only the failing pixels are marked, and soft edges are drawn soft" {
  scene = Scene.of(:picture(sketch(["..+#"])), [], none)
  expect draw(scene, [white_word(["#+#."], 0, 0)], color.clear).pixels
    == [color.white, 0x808080ff, marker, color.white]
}

test "a word isn't judged against another that it overlaps" {
  scene = Scene.of(:solid(color.black), [], (1, 1))
  word = white_word(["#"], 0, 0)
  expect draw(scene, [word, word], color.clear).pixels == [color.white]
}

test "a failing word gets a box, until an overlay fixes it" {
  scene = Scene.of(:solid(0xccccccff), [], (9, 1))
  words = [white_word(["#"], 0, 0)]
  gray: Rgba = 0xccccccff
  expect draw(scene, words, color.clear).pixels
    == [marker, gray, gray, color.black, marker, marker, color.white, gray, gray]
  expect not draw(scene, words, 0x000000c0).pixels.has(marker)
}
