// The part of a picture that's needed. A report only looks under the letters, so the rest of a
// background is checked for damage but never turned into pixels.
import ./lanes { group_size }
import ./mask { Mask }
import ./picture { Side }

// An area is made of square tiles, as a JPEG is.
pub const tile_size = 8

// A JPEG's pixel takes some of its color from samples that are this far away.
const margin = 2

pub data Span { start: Size, end: Size }

// What's needed of one row of tiles: those tiles, and the groups of pixels that hold them.
pub data Band { tiles: List<Span> = [], groups: List<Span> = [] }

pub type Area { bands: List<Band>, below: Band }

pub fn Area.nothing() -> Area { Area { bands: [], below: Band {} } }

pub fn Area.everything(width: Side) -> Area {
  Area { bands: [], below: Band.of([Span { start: 0, end: width.ceil_div(tile_size) }]) }
}

// The masks have to fit on a picture of this width.
pub fn Area.around(masks: [read Mask], width: Side) -> Area {
  var found = List<List<Span>>()
  for mask in masks {
    found.grow_to((mask.bounds.bottom + margin).ceil_div(tile_size), [])
    for run in mask.runs {
      start = max(run.x - margin, 0) / tile_size
      end = min(run.x + run.length + margin, width).ceil_div(tile_size)
      for band in max(run.y - margin, 0) / tile_size..=(run.y + margin) / tile_size {
        found[band].push(Span { start, end })
      }
    }
  }

  Area { bands: found.map(tiles => Band.of(tiles)), below: Band {} }
}

// How many of a picture's rows, from the top, may be in the area.
pub fn Area.rows(self, height: Side) -> Size {
  if @below.tiles.is_empty() { min(@bands.size * tile_size, height) } else { height }
}

pub fn Area.tile_count(self, height: Side) -> Int {
  var count = 0
  for y in 0..@rows(height) by tile_size {
    count += @at(y).tiles.sum(span => span.end - span.start)
  }

  count
}

pub fn Area.at(self, y: Int) -> read Band { @bands.get(y / tile_size) else @below }

fn Band.of(tiles: [Span]) -> Band {
  joined = merged(tiles)
  tiles_in_group = group_size / tile_size
  groups = joined.map(span => Span {
    start: span.start / tiles_in_group,
    end: span.end.ceil_div(tiles_in_group),
  })

  Band { tiles: joined, groups: merged(groups) }
}

// Sorts the spans, and joins those that touch.
pub fn merged(take spans: List<Span>) -> List<Span> {
  spans.sort_by_int(span => span.start)
  var out = List<Span>()
  for span in spans {
    if edit out.last() is some(last) and span.start <= last.end {
      last.end = max(last.end, span.end)
    } else {
      out.push(span)
    }
  }

  out
}
