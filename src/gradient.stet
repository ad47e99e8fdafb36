// CSS's linear gradients, with stops in percent.
import colors
import ./color { Rgba }

// `toward` is a side or a corner, as steps of -1, 0 or 1 to the right and down.
type Direction = degrees(F64) | toward(right: Int, down: Int)

// `at` runs from 0 at the start of the gradient's line to 1 at its end. Stops that share a place
// make a hard stop, and `hard_at` is the first such place from this one on.
data Stop { color: Rgba, at: F64, hard_at: F64 = F64.infinity() }

pub type Gradient { direction: Direction, stops: List<Stop> } where stops.size >= 2

// Parses what's between the parentheses of `linear-gradient(…)`.
pub fn parse(arguments: Str) -> Gradient? {
  parts = split_outside_parentheses(arguments, ',')
  direction = parse_direction(parts[0].trim())
  var shades = List<Rgba>(), places = List<F64?>()
  for part in parts[Int(direction is not none)..] {
    words = split_outside_parentheses(part.trim(), ' ').filter(word => not word.is_empty())
    if not 1 <= words.size <= 3 or not is_legacy(words[0]) { return none }
    shade = (try colors.parse(words[0])).rgba
    if words.size == 1 { places.push(none) }
    for word in words[1..] { places.push((try number_before(word, "%")) / 100.0) }
    shades.grow_to(places.size, shade)
  }

  if shades.size < 2 { return none }
  Gradient { direction: direction else :toward(0, 1), stops: placed(shades, places) }
}

// CSS only mixes a gradient in sRGB if its colors are all written in these older ways. Otherwise it
// uses Oklab, and it fills in a `none` from the next stop.
fn is_legacy(shade: Str) -> Bool {
  written = shade.lower_ascii()
  (name, some(arguments)) = written.cut('(') else return true
  name is "rgb" | "rgba" | "hsl" | "hsla" | "hwb" and not arguments.contains("none")
}

fn split_outside_parentheses(text: Str, separator: u8) -> List<Str> {
  var parts = List<Str>(), start = 0, depth = 0
  for at, byte in text.bytes {
    depth += Int(byte == '(') - Int(byte == ')')
    if byte == separator and depth == 0 {
      parts.push(text[start..at])
      start = at + 1
    }
  }

  parts.push(text[start..])
  parts
}

// Like a browser, this holds a number in 32 bits, so that no sum of them can overflow an F64.
fn number_before(text: Str, unit: Str) -> F64? {
  number = try (try text.strip_suffix(unit)).to_float()
  if number.abs() <= F64(F32.max_value()) { number } else { none }
}

fn parse_direction(text: Str) -> Direction? {
  if number_before(text, "deg") is some(angle) { return at_angle(angle) }

  var right = 0, down = 0
  for word in (try text.strip_prefix("to ")).words() {
    match word {
      "left" if right == 0 => right = -1
      "right" if right == 0 => right = 1
      "top" if down == 0 => down = -1
      "bottom" if down == 0 => down = 1
      else => return none
    }
  }

  :toward(right, down)
}

// A quarter turn becomes its side, since its sine and cosine wouldn't be exact.
fn at_angle(degrees: F64) -> Direction {
  angle = degrees % 360.0
  for i, side in [Direction.toward(0, -1), :toward(1, 0), :toward(0, 1), :toward(-1, 0)] {
    if angle == F64(90 * i) or angle == F64(90 * i - 360) { return side }
  }

  :degrees(angle)
}

// As in CSS, no stop comes before an earlier one, and those with no place are spread evenly.
fn placed(shades: [Rgba], places: [F64?]) -> List<Stop> {
  var stops: List<Stop> = [Stop { color: shades[0], at: places[0] else 0.0 }]
  for i in 1..shades.size {
    if places[i] is none and i < shades.size - 1 { continue }
    (known, start) = (stops.size - 1, stops[stops.size - 1].at)
    end = max(places[i] else 1.0, start)
    for between in known + 1..i {
      stops.push(Stop {
        color: shades[between],
        at: start + (end - start) * F64(between - known) / F64(i - known),
      })
    }

    stops.push(Stop { color: shades[i], at: end })
  }

  for i in reverse 1..stops.size {
    if stops[i - 1].at == stops[i].at { stops[i].hard_at = stops[i].at }
    stops[i - 1].hard_at = stops[i].hard_at
  }

  stops
}

pub fn Gradient.is_opaque(self) -> Bool { @stops.all(stop => color.alpha(stop.color) == 255) }

// Writes the pixels from (x, y) rightward, when the gradient fills a box of this width and height.
pub fn Gradient.fill(self, width: Int, height: Int, x: Int, y: Int, edit out: [Rgba]) {
  (w, h) = (F64(width), F64(height))
  (right, down) = match @direction {
    :degrees(angle) => (angle.to_radians().sin(), -angle.to_radians().cos())
    // This is square to the diagonal between the two other corners.
    :toward(across, along) => (F64(across) * h, F64(along) * w)
  }

  length = (w * right).abs() + (h * down).abs()
  at_left_edge = ((0.5 - w / 2.0) * right + (F64(y) + 0.5 - h / 2.0) * down) / length + 0.5
  line = Line { start: at_left_edge, step: right / length }
  reach = hard_stop_reach * (right * right + down * down).sqrt() / length

  // A row passes each stop only once, so it's drawn in stretches that lie between two stops.
  var done = 0
  while done < out.size {
    at = line.at(F64(x + done))
    var next = @stops.partition_point(stop => stop.at <= at)
    while next < @stops.size and @stops[next].edge(reach) <= at { next += 1 }
    low = if next == 0 { -F64.infinity() } else { @stops[next - 1].edge(reach) }
    high = if next == @stops.size { F64.infinity() } else { @stops[next].edge(reach) }
    var end = out.size
    if not low <= line.at(F64(x + end - 1)) < high {
      end = done + 1
      while low <= line.at(F64(x + end)) < high { end += 1 }
    }

    if next == 0 or next == @stops.size {
      out[done..end].fill(@stops[max(next - 1, 0)].color)
    } else {
      fade(@stops[next - 1], @stops[next], line, x + done, edit out[done..end])
    }

    done = end
  }
}

// How far along the gradient each pixel of a row is.
data Line { start: F64, step: F64 }

inline fn Line.at(self, x: F64) -> F64 { @start + @step * x }

// Rounding can leave a pixel's middle just short of a hard stop that it's exactly at. So one that's
// within this much of a pixel counts as at it, which is far more than the rounding.
const hard_stop_reach = 0.5e-6

// Where pixels begin to be past this stop. `reach` is `hard_stop_reach` as a share of the line.
inline fn Stop.edge(self, reach: F64) -> F64 { min(@at, @hard_at - reach) }

const lanes = 8
const lane_numbers: [F64; lanes] = [0.0, 1.0, 2.0, 3.0, 4.0, 5.0, 6.0, 7.0]

// The last row's spare lanes may be past the stop. They're computed, and thrown away.
simd fn fade(before: Stop, after: Stop, line: Line, x: Int, edit out: [Rgba]) {
  (start, end, first, span) = (before.color, after.color, before.at, after.at - before.at)
  for at in 0..out.size by lanes {
    column = F64(x + at)
    var progress = [0.0; lanes], row = [color.clear; lanes]
    for k in 0..lanes {
      // A pixel that counts as at a hard stop may be just short of it.
      past = line.at(column + lane_numbers[k]) - first
      progress[k] = (if past > 0.0 { past } else { 0.0 }) / span
    }

    for k in 0..lanes { row[k] = between(start, end, progress[k]) }
    if at + lanes <= out.size {
      for k in 0..lanes { out[at + k] = row[k] }
    } else {
      out[at..].copy_from(row[..out.size - at])
    }
  }
}

// Each color counts in proportion to its alpha, so fading to `transparent` doesn't pass through
// gray.
inline fn between(start: Rgba, end: Rgba, progress: F64) -> Rgba {
  end_weight = F64(color.alpha(end)) * progress
  opacity = F64(color.alpha(start)) * (1.0 - progress) + end_weight
  share = if opacity > 0.0 { end_weight / opacity } else { 0.0 }
  color.rgba(
    mix(color.red(start), color.red(end), share),
    mix(color.green(start), color.green(end), share),
    mix(color.blue(start), color.blue(end), share),
    nearest_level(opacity),
  )
}

inline fn mix(start: u8, end: u8, share: F64) -> u8 {
  nearest_level(F64(start) + (F64(end) - F64(start)) * share)
}

inline fn nearest_level(level: F64) -> u8 { u8((level + 0.5).to_int_clamped(0, 255)) }
