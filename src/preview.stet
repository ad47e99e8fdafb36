// Draws the words on the rows of a scene, and marks whatever fails.
import cpu/simd512
import ./color { Rgba }
import ./lanes { Group, Lanes, group_size }
import ./mask { Bounds }
import ./measure { failing_lanes }
import ./picture { Side }
import ./word { Word }

const marker: Rgba = 0xff00c8ff

// A word's part of one group of pixels. `touched` has a bit for each of its letter pixels there.
type Stroke { word: u32, group: u32, touched: u64, opacity: Lanes }

// `rows` has the strokes in each row, in the order of the words, down to the last that has any.
pub type Lettering { words: [Word], rows: List<List<Stroke>> }

pub fn Lettering.of(words: [Word]) -> Lettering {
  var rows = List<List<Stroke>>()
  for i, word in words {
    rows.grow_to(word.mask.bounds.bottom, [])
    var index = 0
    for run in word.mask.runs {
      edit strokes = rows[run.y]
      for x in run.x..run.x + run.length {
        (group, lane) = (u32(x / group_size), x % group_size)
        if not (strokes.last() is some(last) and last.word == i and last.group == group) {
          strokes.push(Stroke { word: u32(i), group, touched: 0, opacity: [0; group_size] })
        }

        edit stroke = strokes[strokes.size - 1]
        stroke.touched |= u64(1) << lane
        stroke.opacity[lane] = color.mix(0, color.alpha(word.ink), word.mask.coverage[index])
        index += 1
      }
    }
  }

  for edit strokes in rows { strokes.shrink_to_fit() }
  Lettering { words, rows }
}

// One picture of a scene. `failing` says which words fail there, under the overlay.
pub data Preview { width: Side, height: Side, overlay: Rgba, failing: List<Bool> }

// Each failing pixel gets the marker's color, and each failing word gets a box.
pub simd fn Preview.draw(self, lettering: Lettering, y: Int, row: [Group], edit out: [Group]) {
  require out.size == row.size

  simd512.enable()
  if @overlay == color.clear {
    for i in 0..row.size { out[i] = row[i] }
  } else {
    overlay = @overlay
    for i in 0..row.size { out[i] = row[i].tinted(overlay) }
  }

  // Words may overlap, so all of them are judged before any is drawn.
  strokes: [Stroke] = lettering.rows.get(y) else []
  var failures = List<(u32, u64)>()
  for stroke in strokes {
    if not @failing[stroke.word] { continue }
    word = lettering.words[stroke.word]
    failures.push(
      (stroke.group, failing_lanes(out[stroke.group], stroke.touched, word.ink, word.required))
    )
  }

  for i, word in lettering.words {
    if @failing[i] { @draw_box(word.mask.bounds, y, edit out) }
  }

  for stroke in strokes {
    edit group = out[stroke.group]
    group = group.under(Group.filled(lettering.words[stroke.word].ink), stroke.opacity)
  }

  for (group, chosen) in failures { paint(edit out[group], chosen, marker) }
}

inline fn paint(edit group: Group, chosen: u64, shade: Rgba) {
  for k in 0..64 {
    group.red[k] = if ((chosen >> k) & 1) != 0 { color.red(shade) } else { group.red[k] }
  }

  for k in 0..64 {
    group.green[k] = if ((chosen >> k) & 1) != 0 { color.green(shade) } else { group.green[k] }
  }

  for k in 0..64 {
    group.blue[k] = if ((chosen >> k) & 1) != 0 { color.blue(shade) } else { group.blue[k] }
  }
}

// The box has a white edge and a black one, so that it shows on any picture.
inline fn Preview.draw_box(self, bounds: Bounds, y: Int, edit row: [Group]) {
  unit = max(@width, @height).ceil_div(1200)
  distance = max(bounds.top - y, y + 1 - bounds.bottom)
  if distance >= 7 * unit { return }
  for ring, shade in [color.black, marker, marker, color.white] {
    (inner, outer) = ((3 + ring) * unit, (4 + ring) * unit - 1)
    if distance < inner {
      @fill(bounds.left - outer, bounds.left - inner + 1, shade, edit row)
      @fill(bounds.right + inner - 1, bounds.right + outer, shade, edit row)
    } else if distance <= outer {
      @fill(bounds.left - outer, bounds.right + outer, shade, edit row)
    }
  }
}

// Fills the pixels from `left` to just before `right` that are on the picture.
inline fn Preview.fill(self, left: Int, right: Int, shade: Rgba, edit row: [Group]) {
  for x in max(left, 0)..min(right, @width) { row[x / group_size].set(x % group_size, shade) }
}
