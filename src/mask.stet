// Which pixels a word's letters touch.
import ./color { Rgba, alpha, blue, green, red }
import ./picture { Picture }

part proofs/mask

// Neighboring letter pixels in one row, in the background's coordinates.
pub data Run { x: Int, y: Int, length: Size }

// `right` and `bottom` are just outside the box.
pub data Bounds { left: Int, top: Int, right: Int, bottom: Int }

// Where a letter pixel is on the background.
pub spec data Place { x: Int, y: Int }

pub spec fn Run.places(self) -> [Place] {
  claim result.size == @length
  claim every i, place in result { place == Place { x: @x + i, y: @y } }

  range_list(0, @length).map(i => Place { x: @x + i, y: @y })
}

pub spec fn places_of(runs: [Run]) -> [Place] { runs.flat_map(run => run.places()) }

// `coverage` says how much of each letter pixel is inked, in the order of the runs.
pub type Mask {
  pub readonly runs: List<Run>,
  pub readonly coverage: List<u8>,
  pub readonly bounds: Bounds,
}
  claim @coverage.size == places_of(@runs).size and @coverage.size > 0
  claim go_down(@runs)
  claim is_box_of(@bounds, @runs)

// The letter pixels, in the order in which they're measured.
pub spec fn Mask.places(self) -> [Place] { places_of(@runs) }

pub spec fn go_down(runs: [Run]) -> Bool {
  every j, run in runs {
    run.length > 0 and every i in 0..j { runs[i].y <= run.y }
  }
}

// Whether this is the smallest box that holds the runs.
spec fn is_box_of(box: Bounds, runs: [Run]) -> Bool {
  (every run in runs {
    box.left <= run.x and run.x + run.length <= box.right and box.top <= run.y < box.bottom
  })
    and (any run in runs { run.x == box.left })
    and (any run in runs { run.x + run.length == box.right })
    and (any run in runs { run.y == box.top })
    and any run in runs { run.y + 1 == box.bottom }
}

pub table Problem | message: Str {
  empty           | "it has no letter pixels"
  unsure          | `its edge isn't all black, so set "letters" to "dark" or "light" to say which way round it is`
  looks_dark      | `it looks dark on white, but "letters" is "light"`
  looks_light     | `it looks light on black, but "letters" is "dark"`
}

// What an audit says of a mask's letters. The picture can't always show it.
pub type Tone = light | dark

// What the letters are drawn on.
type Paper = clear | black | white

spec fn paper_of(picture: Picture, tone: Tone?) -> Paper {
  if not picture.is_opaque() { :clear } else if tone is some(:dark) { :white } else { :black }
}

spec fn is_letter(pixel: Rgba, paper: Paper) -> Bool {
  match paper {
    :clear => alpha(pixel) != 0
    :black => pixel != color.black
    :white => pixel != color.white
  }
}

// The letter pixels in the first `end` of a row that starts at (left, y).
spec fn letters_in_row(row: [Rgba], end: Int, paper: Paper, left: Int, y: Int) -> [Place] {
  if not 0 < end <= row.size { return [] }
  before = letters_in_row(row, end - 1, paper, left, y)
  if is_letter(row[end - 1], paper) { before + [Place { x: left + end - 1, y }] } else { before }
}

// Each letter pixel in the first `rows` of the picture, once, in reading order.
spec fn letters_in(picture: Picture, rows: Int, paper: Paper, left: Int, top: Int) -> [Place] {
  if not 0 < rows <= picture.height { return [] }
  letters_in(picture, rows - 1, paper, left, top)
    + letters_in_row(picture.row(rows - 1), picture.width, paper, left, top + rows - 1)
}

// Whether the picture's whole outer edge has this color.
spec fn is_edged_with(picture: Picture, shade: Rgba) -> Bool {
  every y in 0..picture.height {
    every x, pixel in picture.row(y) {
      if x == 0 or x == picture.width - 1 or y == 0 or y == picture.height - 1 { pixel == shade }
    }
  }
}

// Whether the edge has this color, and something inside it has another.
spec fn is_framed_by(picture: Picture, shade: Rgba) -> Bool {
  is_edged_with(picture, shade) and any pixel in picture.pixels { pixel != shade }
}

// Whether the space around an opaque picture's letters might be measured in their place.
spec fn is_in_doubt(picture: Picture, tone: Tone?) -> Bool {
  match tone {
    none => not is_edged_with(picture, color.black)
    some(:light) => is_framed_by(picture, color.white)
    some(:dark) => is_framed_by(picture, color.black)
  }
}

// Whether this is known to be the color of the paper, and so no part of a letter.
spec fn is_paper(pixel: Rgba, picture: Picture, tone: Tone?) -> Bool {
  if not picture.is_opaque() { return alpha(pixel) == 0 }
  match tone {
    none => is_edged_with(picture, pixel)
    some(:light) => pixel == color.black
    some(:dark) => pixel == color.white
  }
}

// Places a picture of a word with its top left corner at (left, top).
pub fn Mask.of(picture: Picture, left: i32, top: i32, tone: Tone? = none) -> Mask {
  spec letters = letters_in(picture, picture.height, paper_of(picture, tone), left, top)
  claim if succeeds { result.places() == letters }
  claim fails == (letters.is_empty() or (picture.is_opaque() and is_in_doubt(picture, tone)))

  // No pixel that might be a letter's goes unmeasured.
  claim if succeeds {
    every y in 0..picture.height {
      every x, pixel in picture.row(y) {
        result.places().has(Place { x: left + x, y: top + y }) or is_paper(pixel, picture, tone)
      }
    }
  }

  paper = find_paper(picture, tone)
  var runs = List<Run>(), coverage = List<u8>(), levels = List.filled(picture.width, u8(0))
  for y in 0..picture.height {
    invariant places_of(runs) == letters_in(picture, y, paper, left, top)
    invariant coverage.size == places_of(runs).size

    row = picture.row(y)

    if not read_levels(row, paper, edit levels) {
      proof gap_adds_nothing(row, 0, row.size, paper, left, y + top)
      continue
    }

    var x = 0
    while levels[x..].find_where(level => level != 0) is some(gap) {
      invariant places_of(runs)
        == letters_in(picture, y, paper, left, top) + letters_in_row(row, x, paper, left, y + top)
      invariant coverage.size == places_of(runs).size
      invariant go_down(runs) and every run in runs { run.y <= y + top }

      proof gap_adds_nothing(row, x, x + gap, paper, left, y + top)
      x += gap
      length = levels[x..].find_or_end(0)
      proof run_adds_its_places(row, x, Run { x: x + left, y: y + top, length }, paper, left)
      runs.push(Run { x: x + left, y: y + top, length })
      coverage.extend(levels[x..x + length])
      x += length
    }

    proof gap_adds_nothing(row, x, row.size, paper, left, y + top)
  }

  if runs.is_empty() { fail Problem.empty }
  proof has_every_letter(picture, picture.height, paper, left, top)
  bounds = box_of(runs)
  Mask { runs, coverage, bounds }
}

fn box_of(runs: [Run]) -> Bounds {
  require runs.size > 0
  proved require go_down(runs)
  claim is_box_of(result, runs)

  first = runs[0]
  var bounds = Bounds {
    left: first.x,
    top: first.y,
    right: first.x + first.length,
    bottom: first.y + 1,
  }

  for run in runs {
    bounds.left = min(bounds.left, run.x)
    bounds.right = max(bounds.right, run.x + run.length)
    bounds.bottom = run.y + 1
  }

  bounds
}

// Returns whether the row has any letter pixels.
simd fn read_levels(row: [Rgba], paper: Paper, edit levels: [u8]) -> Bool {
  require levels.size == row.size
  proved require if paper != :clear {
    every pixel in row { alpha(pixel) == 255 }
  }

  claim every x, pixel in row { (levels[x] != 0) == is_letter(pixel, paper) }
  claim result == any pixel in row { is_letter(pixel, paper) }

  var most: u8 = 0
  for x, pixel in row {
    level = match paper {
      :clear => alpha(pixel)
      :black => max(red(pixel), max(green(pixel), blue(pixel)))
      :white => 255 - min(red(pixel), min(green(pixel), blue(pixel)))
    }

    levels[x] = level
    most = max(most, level)
  }

  most > 0
}

fn find_paper(picture: Picture, tone: Tone?) -> Paper {
  claim if succeeds { result == paper_of(picture, tone) }
  claim fails == (picture.is_opaque() and is_in_doubt(picture, tone))

  if not picture.is_opaque() { return :clear }
  match tone {
    none => if has_edge(picture, color.black) { :black } else { fail Problem.unsure }
    some(:light) => if has_frame(picture, color.white) { fail Problem.looks_dark } else { :black }
    some(:dark) => if has_frame(picture, color.black) { fail Problem.looks_light } else { :white }
  }
}

fn has_frame(picture: Picture, shade: Rgba) -> Bool {
  has_edge(picture, shade) and not are_all(picture.pixels, shade)
}

fn has_edge(picture: Picture, shade: Rgba) -> Bool {
  claim result == is_edged_with(picture, shade)

  for y in 0..picture.height {
    row = picture.row(y)
    if row[0] != shade or row[row.size - 1] != shade { return false }
  }

  are_all(picture.row(0), shade) and are_all(picture.row(picture.height - 1), shade)
}

fn are_all(pixels: [Rgba], shade: Rgba) -> Bool { pixels.all(pixel => pixel == shade) }

pub fn Mask.fits(self, width: Int, height: Int) -> Bool {
  claim result == every place in @places() { 0 <= place.x < width and 0 <= place.y < height } by {
    runs_fit(@runs, width, height)
  }

  @bounds.left >= 0 and @bounds.top >= 0 and @bounds.right <= width and @bounds.bottom <= height
}

// Where the letter pixel with this index is, as (x, y).
pub fn Mask.position(self, index: Size) -> (Int, Int) {
  require index < @coverage.size
  claim Place { x: result.0, y: result.1 } == @places()[index]
  claim never panics

  var left = index
  for i, run in @runs {
    invariant left >= 0 and left + places_of(@runs[..i]).size == index

    proof run_is_among_places(@runs, i)
    if left < run.length { return (run.x + left, run.y) }
    left -= run.length
  }

  panic("the runs hold every letter pixel")
}
