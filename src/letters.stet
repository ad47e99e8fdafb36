// Gathers the pixels under the words, as a background's rows go by.
import cpu/simd512
import ./area { Area, Span, covers }
import ./background { Background }
import ./color { Rgba }
import ./lanes { Group, group_size }
import ./mask { Mask, Place, places_of }
import ./paint { Paint }
import ./picture { Side }
import ./scene { Scene }

part proofs/letters

// Runs are copied a whole vector at a time. A word's next piece overwrites any pixels too many.
const piece_size = 16

// A piece starts at `x` in its row, and at `to` among its word's pixels. The first `size` of its
// pixels are letter pixels.
type Piece { word: u32, x: u32, to: Size, size: ProofOnly<Int> }

// `rows` has the pieces in each row, down to the last that has any. `places` has each word's letter
// pixels.
pub type Letters {
  pub readonly scene: Scene,
  rows: List<List<Piece>>,
  sizes: List<Size>,
  pub readonly places: ProofOnly<List<List<Place>>>,
}
  claim @sizes.size == @places.size
    and every word, places in @places { @sizes[word] == places.size }
  claim every places in @places {
    go_down(places) and every place in places { @scene.area.has(place.x, place.y) }
  }
  claim are_cut(@rows, @places, @places.size, 0)

spec fn go_down(places: [Place]) -> Bool {
  every j, place in places {
    every i in 0..j { places[i].y <= place.y }
  }
}

spec fn Piece.is_in_row(self, y: Int, places: [List<Place>]) -> Bool {
  @word < places.size
    and 0 < @size <= piece_size
    and @to + @size <= places[@word].size
    and every n in @to..@to + @size { places[@word][n] == Place { x: @x + n - @to, y } }
}

spec fn Piece.has(self, word: Int, n: Int) -> Bool { @word == word and @to <= n < @to + @size }

spec fn are_in_order(pieces: [Piece]) -> Bool {
  every j, piece in pieces {
    every i in 0..j {
      pieces[i].word != piece.word or pieces[i].to + pieces[i].size <= piece.to
    }
  }
}

spec fn has_piece(rows: [List<Piece>], y: Int, word: Int, n: Int) -> Bool {
  0 <= y < rows.size and any piece in rows[y] { piece.has(word, n) }
}

// Whether the pieces are just those of the words before `next`, and of that one's first `count`
// pixels.
spec fn are_cut(rows: [List<Piece>], places: [List<Place>], next: Int, count: Int) -> Bool {
  (every y, pieces in rows {
    are_in_order(pieces) and every piece in pieces {
      piece.is_in_row(y, places)
        and (piece.word < next or (piece.word == next and piece.to + piece.size <= count))
    }
  })
    and every word, each in places {
      every n, place in each {
        if word < next or (word == next and n < count) { has_piece(rows, place.y, word, n) }
      }
    }
}

// The masks have to fit on a picture of this size.
// allow(slow-guard): it goes through the masks anyway.
pub fn Letters.of(masks: [read Mask], layers: [Paint], width: Side, height: Side) -> Letters {
  require masks.all(mask => mask.fits(width, height))
  claim result.places.size == masks.size
  claim every word, mask in masks { result.places[word] == mask.places() }

  spec places = masks.map(mask => mask.places())
  var rows = List<List<Piece>>()
  for word, mask in masks { add_word(edit rows, word, mask, proof_only(places)) }

  area = Area.around(masks, width)
  prove every mask in masks {
    go_down(mask.places()) and every place in mask.places() { area.has(place.x, place.y) }
  } by {
    places_follow_runs(mask.runs, area, width)
  }

  Letters {
    scene: Scene.of(layers, width, height, area),
    rows,
    sizes: masks.map(mask => mask.coverage.size),
    places: proof_only(places),
  }
}

fn add_word(
  edit rows: List<List<Piece>>,
  word: Size,
  shape: Mask,
  places: ProofOnly<List<List<Place>>>,
) {
  proved require word < places.size
    and places[word] == shape.places()
    and are_cut(rows, places, word, 0)
  claim are_cut(rows, places, word + 1, 0)

  rows.grow_to(shape.bounds.bottom, [])
  var to = 0
  for i, run in shape.runs {
    invariant to == places_of(shape.runs[..i]).size and are_cut(rows, places, word, to)

    proof mask.run_is_among_places(shape.runs, i)

    for number in 0..run.length.ceil_div(piece_size) {
      invariant are_cut(rows, places, word, to + min(number * piece_size, run.length))

      done = number * piece_size
      piece = Piece {
        word: u32(word),
        x: u32(run.x + done),
        to: to + done,
        size: proof_only(min(run.length - done, piece_size)),
      }

      add_piece(edit rows, run.y, piece, places)
    }

    to += run.length
  }
}

inline fn add_piece(
  edit rows: [List<Piece>],
  y: Int,
  piece: Piece,
  places: ProofOnly<List<List<Place>>>,
) {
  proved require piece.is_in_row(y, places) and are_cut(rows, places, piece.word, piece.to)
  claim are_cut(rows, places, piece.word, piece.to + piece.size)

  rows[y].push(piece)
}

// Returns the pixels under each word, in its mask's order.
pub fn Letters.on(self, background: Background) -> List<List<Rgba>> {
  claim if succeeds {
    result.size == @places.size
      and every word, pixels in result { pixels.size == @places[word].size }
  }

  var gatherer = Gatherer.new(self)
  background.draw(@scene, (y, row) => gatherer.add(y, row))
  gatherer.finish()
}

spec fn is_from(pixel: Rgba, row: [Group], x: Int) -> Bool {
  0 <= x < row.size * group_size and pixel == row[x / group_size].pixel(x % group_size)
}

spec fn is_drawn(pixel: Rgba, place: Place, drawn: SpecMap<Int, List<Group>>) -> Bool {
  drawn.get(place.y) is some(row) and is_from(pixel, row, place.x)
}

// The pixels under the words so far. `drawn` has the rows that it was given, by their numbers.
type Gatherer {
  letters: read Letters,
  words: List<List<Rgba>>,
  line: List<Rgba>,
  next_row: Size = 0,
  drawn: ProofOnly<SpecMap<Int, List<Group>>> = proof_only(SpecMap()),
}
  claim @words.size == @letters.places.size and every word, places in @letters.places {
    @words[word].size == places.size + piece_size and every n, place in places {
      if place.y < @next_row { is_drawn(@words[word][n], place, @drawn) }
    }
  }

fn Gatherer.new(letters: Letters) -> Gatherer {
  claim result.letters.places == letters.places and every y: Int { not result.drawn.has(y) }

  Gatherer {
    letters,
    words: letters.sizes.map(size => List.filled(size + piece_size, color.clear)),
    line: List.filled(letters.scene.width.round_up(group_size) + piece_size, color.clear),
  }
}

// The rows have to come from the top, and none that has letters may be skipped. Its pixels would be
// measured as black, and white text would pass on them.
// allow(slow-guard): each row is looked at once for each background.
fn Gatherer.add(edit self, y: Int, row: [Group]) {
  require y >= @next_row,
    every skipped in @next_row..min(y, @letters.rows.size) { @letters.rows[skipped].is_empty() }
  claim @drawn == (old @drawn).with_entry(y, row) and @letters.places == old @letters.places

  if @letters.rows.get(y) is some(pieces) and not pieces.is_empty() {
    gather(row, @letters.scene.area.at(y).groups, pieces, edit @line, edit @words)
  }

  (@next_row, @drawn) = (y + 1, proof_only(@drawn.with_entry(y, row)))
}

fn Gatherer.finish(take self) -> List<List<Rgba>> {
  require @next_row >= @letters.rows.size
  claim result.size == @letters.places.size
  claim every word, places in @letters.places {
    result[word].size == places.size
      and every n, place in places { is_drawn(result[word][n], place, @drawn) }
  }

  sizes = @letters.sizes
  var words = take @words
  for i, size in sizes { words[i].truncate(size) }
  words
}

simd fn gather(
  row: [Group],
  spans: [Span],
  pieces: [Piece],
  edit line: [Rgba],
  edit words: [List<Rgba>],
) {
  proved require are_in_order(pieces)
  proved require every piece in pieces {
    0 < piece.size <= piece_size
      and every x in Int(piece.x)..piece.x + piece.size { covers(spans, x / group_size) }
  }

  claim every word, pixels in words { pixels.size == (old words)[word].size }
  claim every piece in pieces {
    piece.word < words.size
      and piece.to + piece.size <= words[piece.word].size
      and every n in piece.to..piece.to + piece.size {
        is_from(words[piece.word][n], row, piece.x + n - piece.to)
      }
  }

  claim every word, pixels in words {
    every n, pixel in pixels {
      pixel == (old words)[word][n] or any piece in pieces { piece.word == word and piece.to <= n }
    }
  }

  simd512.enable()
  for j, span in spans {
    for i in span.start..span.end {
      invariant every x: Int {
        if x >= 0 and (covers(spans[..j], x / group_size) or span.start <= x / group_size < i) {
          x < line.size and is_from(line[x], row, x)
        }
      }

      line.chunk(i, group_size).copy_from(row[i].pixels())
    }
  }

  for j, piece in pieces {
    // A piece's extra pixels only land after it, so the earlier pieces stay as they were copied.
    invariant every done in pieces[..j] {
      done.word < words.size
        and done.to + done.size <= words[done.word].size
        and every n in done.to..done.to + done.size {
          words[done.word][n] == line[done.x + n - done.to]
        }
    }

    words[piece.word][piece.to..][..piece_size].copy_from(line[piece.x..][..piece_size])
  }
}
