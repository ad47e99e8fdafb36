// What a layer or a background shows.
import cpu/simd512
import ./area { Area, Span }
import ./color { Rgba }
import ./crop { Crop }
import ./gradient { Gradient }
import ./lanes { Group, group_size }
import ./picture { Picture, Side }

pub type Paint = solid(Rgba) | gradient(Gradient) | picture(Picture) | crop(Crop)

pub fn Paint.size(self) -> (Side, Side)? {
  match self {
    :solid(_) | :gradient(_) => none
    :picture(picture) => (picture.width, picture.height)
    :crop(crop) => crop.size()
  }
}

fn Paint.is_opaque(self) -> Bool {
  match self {
    :solid(shade) => color.alpha(shade) == 255
    :gradient(gradient) => gradient.is_opaque()
    :picture(picture) => picture.is_opaque()
    :crop(_) => true
  }
}

// Writes the pixels of some of a row's groups, at their places in `line`.
pub fn Paint.fill(self, width: Side, height: Side, y: Int, groups: Span, edit line: [Rgba]) {
  x = groups.start * group_size
  edit out = line[x..min(groups.end * group_size, width)]
  match self {
    :solid(shade) => out.fill(shade)
    :gradient(gradient) => gradient.fill(width, height, x, y, edit out)
    :picture(picture) => out.copy_from(picture.row(y)[x..x + out.size])
    :crop(crop) => crop.fill(x, y, edit out)
  }
}

// Passes `visit` each row that's in the area, from the top. Only the area's groups are drawn.
// Returns whether all of the paint is opaque.
pub fn Paint.each_row<E>(
  self,
  width: Side,
  height: Side,
  area: Area,
  visit: fn(Int, edit [Group]) fails E,
) -> Bool {
  var line = List.filled(width.round_up(group_size), color.clear), row = lanes.new_row(width)
  for y in 0..area.rows(height) {
    spans = area.at(y).groups
    for span in spans {
      @fill(width, height, y, span, edit line)
      to_groups(line, span, edit row)
    }

    if not spans.is_empty() { visit(y, edit row) }
  }

  @is_opaque()
}

pub simd fn to_groups(line: [Rgba], span: Span, edit row: [Group]) {
  simd512.enable()
  for i in span.start..span.end { row[i] = lanes.split(line.chunk(i, group_size)).0 }
}
