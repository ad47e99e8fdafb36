// The part of a picture that's needed. A report only looks under the letters, so the rest of a
// background is checked for damage but never turned into pixels.
import ./lanes { group_size }
import ./mask { Mask, Run }
import ./picture { Side }

// An area is made of square tiles, as a JPEG is.
pub const tile_size = 8

// A JPEG's pixel takes some of its color from samples that are this far away.
const margin = 2

pub data Span { start: Size, end: Size }

pub spec fn covers(spans: [Span], n: Int) -> Bool {
  any span in spans { span.start <= n < span.end }
}

// Whether the spans are in order, and none overlaps another.
pub spec fn are_apart(spans: [Span]) -> Bool {
  every j, span in spans {
    every i in 0..j { spans[i].end < span.start }
  }
}

const tiles_in_group = group_size / tile_size

// What's needed of one row of tiles: those tiles, and the groups of pixels that hold them.
pub type Band { pub readonly tiles: List<Span> = [], pub readonly groups: List<Span> = [] }
  claim every span in @tiles {
    every tile in span.start..span.end { covers(@groups, tile / tiles_in_group) }
  }
  // A group that was there twice would get each layer twice.
  claim are_apart(@groups)

pub type Area { bands: List<Band>, below: Band }

pub fn Area.nothing() -> Area { Area { bands: [], below: Band {} } }

// Whether a pixel is among those that get drawn.
pub spec fn Area.has(self, x: Int, y: Int) -> Bool {
  band = @bands.get(y / tile_size) else @below
  x >= 0 and y >= 0 and covers(band.tiles, x / tile_size) and covers(band.groups, x / group_size)
}

// Whether it has each pixel of a picture that's in the run, or within the margin of it.
pub spec fn Area.surrounds(self, run: Run, width: Int) -> Bool {
  every y in max(run.y - margin, 0)..run.y + margin + 1 {
    every x in max(run.x - margin, 0)..min(run.x + run.length + margin, width) { @has(x, y) }
  }
}

pub fn Area.everything(width: Side) -> Area {
  claim every y: Size {
    every x in 0..width { result.has(x, y) }
  }

  Area { bands: [], below: Band.of([Span { start: 0, end: width.ceil_div(tile_size) }]) }
}

// The masks have to fit on a picture of this width.
pub fn Area.around(masks: [read Mask], width: Side) -> Area {
  claim every mask in masks {
    every run in mask.runs { result.surrounds(run, width) }
  }

  var found = List<List<Span>>()
  for i, mask in masks {
    invariant every done in masks[..i] {
      every run in done.runs { has_tiles(found, run, width) }
    }

    found.grow_to((mask.bounds.bottom + margin).ceil_div(tile_size), [])
    for run in mask.runs { add_tiles(edit found, run, width) }
  }

  Area { bands: found.map(tiles => Band.of(tiles)), below: Band {} }
}

spec fn has_tiles(bands: [List<Span>], run: Run, width: Int) -> Bool {
  every y in max(run.y - margin, 0)..run.y + margin + 1 {
    every x in max(run.x - margin, 0)..min(run.x + run.length + margin, width) {
      y / tile_size < bands.size and covers(bands[y / tile_size], x / tile_size)
    }
  }
}

inline fn add_tiles(edit bands: [List<Span>], run: Run, width: Side) {
  claim has_tiles(bands, run, width)
  claim every other: Run {
    if has_tiles(old bands, other, width) { has_tiles(bands, other, width) }
  }

  start = max(run.x - margin, 0) / tile_size
  end = min(run.x + run.length + margin, width).ceil_div(tile_size)
  (top, bottom) = (max(run.y - margin, 0) / tile_size, (run.y + margin) / tile_size + 1)
  for band in top..bottom { bands[band].push(Span { start, end }) }
}

// How many of a picture's rows, from the top, may be in the area.
pub fn Area.rows(self, height: Side) -> Size {
  if @below.tiles.is_empty() { min(@bands.size * tile_size, height) } else { height }
}

pub fn Area.tile_count(self, height: Side) -> Int {
  var count = 0
  for y in 0..@rows(height) by tile_size {
    count += @at(y).tiles.sum(span => span.end - span.start)
  }

  count
}

pub fn Area.at(self, y: Int) -> read Band { @bands.get(y / tile_size) else @below }

fn Band.of(tiles: [Span]) -> Band {
  claim every tile: Int { covers(result.tiles, tile) == covers(tiles, tile) }

  joined = merged(tiles)
  groups = joined.map(span => Span {
    start: span.start / tiles_in_group,
    end: span.end.ceil_div(tiles_in_group),
  })

  Band { tiles: joined, groups: merged(groups) }
}

// Sorts the spans, and joins those that touch.
pub fn merged(take spans: List<Span>) -> List<Span> {
  claim every n: Int { covers(result, n) == covers(old spans, n) }
  claim are_apart(result)

  spans.sort_by_int(span => span.start)
  var out = List<Span>()
  for i, span in spans {
    invariant every n: Int { covers(out, n) == covers(spans[..i], n) }
    invariant every earlier in out {
      every later in spans[i..] { earlier.start <= later.start }
    }

    if edit out.last() is some(last) and span.start <= last.end {
      last.end = max(last.end, span.end)
    } else {
      out.push(span)
    }
  }

  out
}
