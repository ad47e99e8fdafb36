// Gathers the pixels under the words, as a background's rows go by.
import cpu/simd512
import ./area { Span }
import ./background { Background }
import ./color { Rgba }
import ./lanes { Group, group_size }
import ./mask { Mask }
import ./paint { Paint }
import ./picture { Side }
import ./scene { Scene }

// Runs are copied a whole vector at a time. A word's next piece overwrites any pixels too many.
const piece_size = 16

// A piece starts at `x` in its row, and at `to` among its word's pixels.
type Piece { word: u32, x: u32, to: Size }

// `rows` has the pieces in each row, down to the last that has any.
pub type Letters { pub readonly scene: Scene, rows: List<List<Piece>>, sizes: List<Size> }

// The masks have to fit on a picture of this size.
pub fn Letters.of(masks: [read Mask], layers: [Paint], width: Side, height: Side) -> Letters {
  var rows = List<List<Piece>>()
  for word, mask in masks {
    rows.grow_to(mask.bounds.bottom, [])
    var to = 0
    for run in mask.runs {
      for done in 0..run.length by piece_size {
        rows[run.y].push(Piece { word: u32(word), x: u32(run.x + done), to: to + done })
      }

      to += run.length
    }
  }

  Letters {
    scene: Scene.of(layers, width, height, area.Area.around(masks, width)),
    rows,
    sizes: masks.map(mask => mask.coverage.size),
  }
}

// Returns the pixels under each word, in its mask's order.
pub fn Letters.on(self, background: Background) -> List<List<Rgba>> {
  var words = @sizes.map(size => List.filled(size + piece_size, color.clear))
  var line = List.filled(@scene.width.round_up(group_size) + piece_size, color.clear)
  background.draw(@scene, (y, row) => {
    if @rows.get(y) is some(pieces) and not pieces.is_empty() {
      gather(row, @scene.area.at(y).groups, pieces, edit line, edit words)
    }
  })

  for i, size in @sizes { words[i].truncate(size) }
  words
}

simd fn gather(
  row: [Group],
  spans: [Span],
  pieces: [Piece],
  edit line: [Rgba],
  edit words: [List<Rgba>],
) {
  simd512.enable()
  for span in spans {
    for i in span.start..span.end { line.chunk(i, group_size).copy_from(row[i].pixels()) }
  }

  for piece in pieces {
    words[piece.word][piece.to..][..piece_size].copy_from(line[piece.x..][..piece_size])
  }
}
