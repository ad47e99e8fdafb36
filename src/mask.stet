// Which pixels a word's letters touch.
import ./color { Rgba, alpha, blue, green, red }
import ./picture { Picture }

// Neighboring letter pixels in one row, in the background's coordinates.
pub data Run { x: Int, y: Int, length: Size }

// `right` and `bottom` are just outside the box.
pub data Bounds { left: Int, top: Int, right: Int, bottom: Int }

// `coverage` says how much of each letter pixel is inked, in the order of the runs.
pub type Mask {
  pub readonly runs: List<Run>,
  pub readonly coverage: List<u8>,
  pub readonly bounds: Bounds,
}

pub table Problem | message: Str {
  empty           | "it has no letter pixels"
  inverted        | "it looks dark on white, but a mask is white on black, or any color on transparent"
}

// Places a picture of a word with its top left corner at (left, top). If the picture has any
// transparency, the letters are whatever isn't fully clear. Otherwise they're whatever isn't black.
pub fn Mask.of(picture: Picture, left: i32, top: i32) -> Mask {
  is_opaque = picture.is_opaque()
  if is_opaque and is_dark_on_white(picture) { fail Problem.inverted }

  var runs = List<Run>(), coverage = List<u8>(), levels = List.filled(picture.width, u8(0))
  for y in 0..picture.height {
    if not read_levels(picture.row(y), is_opaque, edit levels) { continue }
    var x = 0
    while levels[x..].find_where(level => level != 0) is some(gap) {
      x += gap
      length = levels[x..].find_or_end(0)
      runs.push(Run { x: x + left, y: y + top, length })
      coverage.extend(levels[x..x + length])
      x += length
    }
  }

  first = runs.first() else fail Problem.empty
  var bounds = Bounds { left: first.x, top: first.y, right: first.x, bottom: first.y }
  for run in runs {
    bounds.left = min(bounds.left, run.x)
    bounds.right = max(bounds.right, run.x + run.length)
    bounds.bottom = run.y + 1
  }

  Mask { runs, coverage, bounds }
}

// Returns whether the row has any letter pixels.
simd fn read_levels(row: [Rgba], is_opaque: Bool, edit levels: [u8]) -> Bool {
  require levels.size == row.size

  var most: u8 = 0
  for x, pixel in row {
    level = if is_opaque { max(red(pixel), max(green(pixel), blue(pixel))) } else { alpha(pixel) }
    levels[x] = level
    most = max(most, level)
  }

  most > 0
}

// Such a mask would have the space around its letters measured, and not the letters.
fn is_dark_on_white(picture: Picture) -> Bool {
  is_white(picture.row(0))
    and is_white(picture.row(picture.height - 1))
    and picture.pixels.chunks(picture.width).all(row => is_white([row[0], row[row.size - 1]]))
    and not is_white(picture.pixels)
}

fn is_white(pixels: [Rgba]) -> Bool { pixels.all(pixel => pixel == color.white) }

pub fn Mask.fits(self, width: Int, height: Int) -> Bool {
  @bounds.left >= 0 and @bounds.top >= 0 and @bounds.right <= width and @bounds.bottom <= height
}

// Where the letter pixel with this index is, as (x, y).
pub fn Mask.position(self, index: Size) -> (Int, Int) {
  require index < @coverage.size

  var left = index
  for run in @runs {
    if left < run.length { return (run.x + left, run.y) }
    left -= run.length
  }

  panic("the runs hold every letter pixel")
}
