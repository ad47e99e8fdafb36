import random
import ./area { Area }
import ./paint { Paint }
import ./picture { Picture }

fn encode(picture: Picture) -> List<u8> {
  var writer = Writer.new(picture.width, picture.height), file = List<u8>()
  _ = Paint.picture(picture)
    .each_row(picture.width, picture.height, Area.everything(picture.width), (_, edit row) => {
      writer.next_row().copy_from(row)
      writer.add_row(bytes => file.extend(bytes))
    })

  file
}

test "a picture reads back the same" (seed: u32, columns: u8, rows: u8) {
  var rng = random.new(seed)
  (width, height) = (Int(columns) + 1, Int(rows % 5) + 1)
  picture = Picture {
    width,
    height,
    pixels: List.filled_by(width * height, _ => u32(rng.below(1 << 32)) | 0xff),
  }

  expect png.decode(encode(picture)) == picture
}

test "a picture of several pieces and chunks reads back the same" {
  var rng = random.new(1)
  picture = Picture {
    width: 333,
    height: 300,
    pixels: List.filled_by(333 * 300, _ => u32(rng.below(1 << 32)) | 0xff),
  }

  expect png.decode(encode(picture)) == picture
}
