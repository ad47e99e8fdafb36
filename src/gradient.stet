// CSS's linear gradients, with stops in percent.
import colors
import ./color { Rgba }
import ./stops { Stop, Stops, Stretch, shading_at }

// `toward` is a side or a corner, as steps of -1, 0 or 1 to the right and down.
type Direction = degrees(F64) | toward(right: Int, down: Int)

pub type Gradient { direction: Direction, stops: Stops }

// Parses what's between the parentheses of `linear-gradient(…)`.
pub fn parse(arguments: Str) -> Gradient? {
  parts = split_outside_parentheses(arguments, ',')
  direction = parse_direction(parts[0].trim())
  var shades = List<Rgba>(), places = List<F64?>()
  for part in parts[Int(direction is not none)..] {
    words = split_outside_parentheses(part.trim(), ' ').filter(word => not word.is_empty())
    if not 1 <= words.size <= 3 or not is_legacy(words[0]) { return none }
    shade = (try colors.parse(words[0])).rgba
    if words.size == 1 { places.push(none) }
    for word in words[1..] { places.push((try number_before(word, "%")) / 100.0) }
    shades.grow_to(places.size, shade)
  }

  if shades.size < 2 { return none }
  Gradient { direction: direction else :toward(0, 1), stops: Stops.of(shades, places) }
}

// CSS only mixes a gradient in sRGB if its colors are all written in these older ways. Otherwise it
// uses Oklab, and it fills in a `none` from the next stop.
fn is_legacy(shade: Str) -> Bool {
  written = shade.lower_ascii()
  (name, some(arguments)) = written.cut('(') else return true
  name is "rgb" | "rgba" | "hsl" | "hsla" | "hwb" and not arguments.contains("none")
}

fn split_outside_parentheses(text: Str, separator: u8) -> List<Str> {
  var parts = List<Str>(), start = 0, depth = 0
  for at, byte in text.bytes {
    depth += Int(byte == '(') - Int(byte == ')')
    if byte == separator and depth == 0 {
      parts.push(text[start..at])
      start = at + 1
    }
  }

  parts.push(text[start..])
  parts
}

// Like a browser, this holds a number in 32 bits, so that no sum of them can overflow an F64.
fn number_before(text: Str, unit: Str) -> F64? {
  number = try (try text.strip_suffix(unit)).to_float()
  if number.abs() <= F64(F32.max_value()) { number } else { none }
}

fn parse_direction(text: Str) -> Direction? {
  if number_before(text, "deg") is some(angle) { return at_angle(angle) }

  var right = 0, down = 0
  for word in (try text.strip_prefix("to ")).words() {
    match word {
      "left" if right == 0 => right = -1
      "right" if right == 0 => right = 1
      "top" if down == 0 => down = -1
      "bottom" if down == 0 => down = 1
      else => return none
    }
  }

  :toward(right, down)
}

// A quarter turn becomes its side, since its sine and cosine wouldn't be exact.
fn at_angle(degrees: F64) -> Direction {
  angle = degrees % 360.0
  for i, side in [Direction.toward(0, -1), :toward(1, 0), :toward(0, 1), :toward(-1, 0)] {
    if angle == F64(90 * i) or angle == F64(90 * i - 360) { return side }
  }

  :degrees(angle)
}

pub fn Gradient.is_opaque(self) -> Bool { @stops.are_opaque() }

// Writes the pixels from (x, y) rightward, when the gradient fills a box of this width and height.
pub fn Gradient.fill(self, width: Int, height: Int, x: Int, y: Int, edit out: [Rgba]) {
  line = Line.of(@direction, width, height, y)
  onward = if line.step > 0.0 { 1 } else { -1 }
  var done = 0, section = 0
  while done < out.size {
    section = @stops.section_at(line.at(F64(x + done)), line.pixel_length, guess: section + onward)
    stretch = @stops.stretch_of(section, line.pixel_length)
    end = done + line.count_in(stretch, x + done, out.size - done)
    fill_section(@stops.sections[section], line, x + done, edit out[done..end])
    done = end
  }
}

// Draws pixels that have no hard stop among them.
inline fn fill_section(section: [Stop], line: Line, x: Int, edit out: [Rgba]) {
  var done = 0
  while done < out.size {
    (shading, stretch) = shading_at(section, line.at(F64(x + done)))
    end = done + line.count_in(stretch, x + done, out.size - done)
    match shading {
      :flat(shade) => out[done..end].fill(shade)
      :fade(before, after) => fade(before, after, line, x + done, edit out[done..end])
    }

    done = end
  }
}

// How far along the gradient the middle of each pixel of a row is. `pixel_length` is how far a move
// of one pixel in the gradient's own direction would go.
data Line { start: F64, step: F64, pixel_length: F64 }

inline fn Line.of(direction: Direction, width: Int, height: Int, y: Int) -> Line {
  (w, h) = (F64(width), F64(height))
  (right, down) = match direction {
    :degrees(angle) => (angle.to_radians().sin(), -angle.to_radians().cos())
    // This is square to the diagonal between the two other corners.
    :toward(across, along) => (F64(across) * h, F64(along) * w)
  }

  length = (w * right).abs() + (h * down).abs()
  Line {
    start: ((0.5 - w / 2.0) * right + (F64(y) + 0.5 - h / 2.0) * down) / length + 0.5,
    step: right / length,
    pixel_length: (right * right + down * down).sqrt() / length,
  }
}

inline fn Line.at(self, x: F64) -> F64 { @start + @step * x }

// How many pixels are in the stretch, from the one at `x`, which is, and up to `most`. A row never
// comes back to a stretch that it has left.
inline fn Line.count_in(self, stretch: Stretch, x: Int, most: Int) -> Int {
  if stretch.has(@at(F64(x + most - 1))) { return most }

  var count = 1
  while stretch.has(@at(F64(x + count))) { count += 1 }
  count
}

const lanes = 8
const lane_numbers: [F64; lanes] = [0.0, 1.0, 2.0, 3.0, 4.0, 5.0, 6.0, 7.0]

// The last row's spare lanes may be past either stop. They're computed, and thrown away.
simd fn fade(before: Stop, after: Stop, line: Line, x: Int, edit out: [Rgba]) {
  (start, end, first, span) = (before.color, after.color, before.at, after.at - before.at)
  for at in 0..out.size by lanes {
    column = F64(x + at)
    var progress = [0.0; lanes], row = [color.clear; lanes]
    for k in 0..lanes {
      progress[k] = (line.at(column + lane_numbers[k]) - first) / span
    }

    for k in 0..lanes { row[k] = between(start, end, progress[k]) }
    if at + lanes <= out.size {
      for k in 0..lanes { out[at + k] = row[k] }
    } else {
      out[at..].copy_from(row[..out.size - at])
    }
  }
}

// Each color counts in proportion to its alpha, so fading to `transparent` doesn't pass through
// gray.
inline fn between(start: Rgba, end: Rgba, progress: F64) -> Rgba {
  end_weight = F64(color.alpha(end)) * progress
  opacity = F64(color.alpha(start)) * (1.0 - progress) + end_weight
  share = if opacity > 0.0 { end_weight / opacity } else { 0.0 }
  color.rgba(
    mix(color.red(start), color.red(end), share),
    mix(color.green(start), color.green(end), share),
    mix(color.blue(start), color.blue(end), share),
    nearest_level(opacity),
  )
}

inline fn mix(start: u8, end: u8, share: F64) -> u8 {
  nearest_level(F64(start) + (F64(end) - F64(start)) * share)
}

inline fn nearest_level(level: F64) -> u8 { u8((level + 0.5).to_int_clamped(0, 255)) }
