// The translucent layers that go over a background, drawn once for all the backgrounds of a size.
import cpu/simd512
import ./area { Area }
import ./color { Rgba }
import ./lanes { Group, Lanes, group_size }
import ./paint { Paint }
import ./picture { Side }

// The layers go from the bottom up. Only the area is drawn, and `row_starts` says how many of its
// groups are above each row.
pub type Scene {
  pub readonly width: Side,
  pub readonly height: Side,
  pub readonly area: Area,
  row_starts: List<Size>,
  layers: List<Layer>,
}

type Layer = flat(Rgba) | drawn(Drawing)

// Each group names its red, green, blue and opacity among the `vectors`. A gradient has the same
// few thousand over and over, so it stays in the cache.
type Drawing { groups: List<[u32; 4]> = [], vectors: List<Lanes> = [] }

// Any layer that's a picture has to have this size.
pub fn Scene.of(layers: [Paint], width: Side, height: Side, take area: Area) -> Scene {
  claim result.width == width and result.height == height and result.area == area

  var row_starts: List<Size> = [0]
  for y in 0..area.rows(height) {
    row_starts.push(row_starts[y] + area.at(y).groups.sum(span => span.end - span.start))
  }

  prepared = layers.map(layer => match layer {
    :solid(shade) => Layer.flat(shade)
    :gradient(_) | :picture(_) | :crop(_) =>
      Layer.drawn(Drawing.of(layer, width, height, area, row_starts[row_starts.size - 1]))
  })

  Scene { width, height, area, row_starts, layers: prepared }
}

simd fn Drawing.of(paint: Paint, width: Side, height: Side, area: Area, count: Size) -> Drawing {
  simd512.enable()
  var drawing = Drawing {}, line = List.filled(width.round_up(group_size), color.clear)
  var recent = List.filled(1 << min(count.bit_width() + 2, 17), u32(0))
  drawing.groups.reserve_exact(count)
  for y in 0..area.rows(height) {
    for span in area.at(y).groups {
      paint.fill(width, height, y, span, edit line)
      for i in span.start..span.end {
        (shades, opacity) = lanes.split(line.chunk(i, group_size))
        places = [
          drawing.place(shades.red, edit recent),
          drawing.place(shades.green, edit recent),
          drawing.place(shades.blue, edit recent),
          drawing.place(opacity, edit recent),
        ]
        drawing.groups.push(places)
      }
    }
  }

  drawing
}

// `recent` has the place of the last vector with each hash.
inline fn Drawing.place(edit self, vector: Lanes, edit recent: [u32]) -> u32 {
  // Two vectors that have the same hash are never mistaken for each other.
  claim @vectors.get(result) == vector and (old @vectors).is_prefix_of(@vectors)

  var hash: u64 = 0
  for k in 0..8 {
    hash = (hash.rotate_left(29) ^ vector.load_le64(8 * k)) *% 0x9e37_79b9_7f4a_7c15
  }

  edit found = recent[Int(hash.mul_high(u64(recent.size)))]
  if not (@vectors.get(found) is some(known) and known == vector) {
    found = u32(@vectors.size)
    @vectors.push(vector)
  }

  found
}

// Blends the layers into the area's part of a row of the background.
pub fn Scene.cover(self, y: Int, edit row: [Group]) {
  var at = @row_starts[y]
  for span in @area.at(y).groups {
    edit part = row[span.start..span.end]
    for layer in @layers {
      match layer {
        :flat(shade) => tint(edit part, shade)
        :drawn(drawing) => blend(edit part, drawing.groups[at..], drawing.vectors)
      }
    }

    at += part.size
  }
}

simd fn tint(edit row: [Group], shade: Rgba) {
  claim every i in 0..row.size {
    every k in 0..group_size { row[i].pixel(k) == color.blend((old row)[i].pixel(k), shade) }
  }

  simd512.enable()
  for edit group in row { group = group.tinted(shade) }
}

// One pixel of a drawing's group.
spec fn stored_pixel(places: [u32; 4], vectors: [Lanes], k: Int) -> Rgba {
  require 0 <= k < group_size

  if any place in places { place >= vectors.size } { return color.clear }
  [red, green, blue, opacity] = places
  color.rgba(vectors[red][k], vectors[green][k], vectors[blue][k], vectors[opacity][k])
}

const prefetch_distance = 24

simd fn blend(edit row: [Group], over: [[u32; 4]], vectors: [Lanes]) {
  require over.size >= row.size
  claim every i in 0..row.size {
    every k in 0..group_size {
      row[i].pixel(k) == color.blend((old row)[i].pixel(k), stored_pixel(over[i], vectors, k))
    }
  }

  simd512.enable()
  for i in 0..row.size {
    invariant row[i..] == (old row)[i..]
    invariant every j in 0..i {
      every k in 0..group_size {
        row[j].pixel(k) == color.blend((old row)[j].pixel(k), stored_pixel(over[j], vectors, k))
      }
    }

    if over.get(i + prefetch_distance) is some(later) {
      for place in later { vectors.prefetch(place) }
    }

    [red, green, blue, opacity] = over[i]
    shades = Group { red: vectors[red], green: vectors[green], blue: vectors[blue] }
    opacities = vectors[opacity]
    prove every k in 0..group_size {
      color.with_alpha(shades.pixel(k), opacities[k]) == stored_pixel(over[i], vectors, k)
    }

    row[i] = row[i].under(shades, opacities)
  }
}
