// Where a gradient's colors are along its line, and which of them a pixel gets.
import ./color { Rgba }

// `at` runs from 0 at the start of the line to 1 at its end.
pub data Stop { color: Rgba, at: F64 }

// Stops that share a place make a hard stop, which ends one section and starts the next. So the
// stops in a section all have different places. `hard_stops` has the places between the sections.
pub type Stops { pub readonly sections: List<List<Stop>>, hard_stops: List<F64> }
  where sections.size == hard_stops.size + 1

pub fn Stops.of(shades: [Rgba], places: [F64?]) -> Stops {
  require shades.size >= 2, places.size == shades.size

  var sections = List<List<Stop>>(), hard_stops = List<F64>(), section = List<Stop>()
  for stop in placed(shades, places) {
    if section.last()?.at == stop.at {
      sections.push(replace(edit section, []))
      hard_stops.push(stop.at)
    }

    section.push(stop)
  }

  sections.push(section)
  Stops { sections, hard_stops }
}

// As in CSS, no stop comes before an earlier one, and those with no place are spread evenly.
fn placed(shades: [Rgba], places: [F64?]) -> List<Stop> {
  var stops: List<Stop> = [Stop { color: shades[0], at: places[0] else 0.0 }]
  for i in 1..shades.size {
    if places[i] is none and i < shades.size - 1 { continue }
    (known, start) = (stops.size - 1, stops[stops.size - 1].at)
    end = max(places[i] else 1.0, start)
    for between in known + 1..i {
      stops.push(Stop {
        color: shades[between],
        at: start + (end - start) * F64(between - known) / F64(i - known),
      })
    }

    stops.push(Stop { color: shades[i], at: end })
  }

  stops
}

pub fn Stops.are_opaque(self) -> Bool {
  @sections.all(section => section.all(stop => color.alpha(stop.color) == 255))
}

// A part of the line.
pub data Stretch { low: F64, high: F64 }

pub inline fn Stretch.has(self, at: F64) -> Bool { @low <= at < @high }

// In pixels. It's far more than any rounding.
const hard_stop_reach = 0.5e-6

// A pixel at a hard stop has the color after it. Rounding can leave its middle just short of a stop
// that it's exactly at, so the next section begins a little early. `pixel_length` is a pixel's
// share of the line.
inline fn section_start(hard_stop: F64, pixel_length: F64) -> F64 {
  hard_stop - hard_stop_reach * pixel_length
}

// All that a section colors.
pub inline fn Stops.stretch_of(self, section: Size, pixel_length: F64) -> Stretch {
  Stretch {
    low: section_start(@hard_stops.get(section - 1) else -F64.infinity(), pixel_length),
    high: section_start(@hard_stops.get(section) else F64.infinity(), pixel_length),
  }
}

// Which section colors the pixel whose middle is `at`. A right `guess` saves the search.
pub inline fn Stops.section_at(self, at: F64, pixel_length: F64, guess: Int) -> Size {
  if 0 <= guess < @sections.size and @stretch_of(guess, pixel_length).has(at) { return guess }

  @hard_stops.partition_point(place => section_start(place, pixel_length) <= at)
}

pub type Shading = flat(Rgba) | fade(Stop, Stop)

// Returns how a section colors the pixel at `at`, and all that it colors in the same way. Its first
// color goes on before its first stop, and its last after its last.
pub inline fn shading_at(section: [Stop], at: F64) -> (Shading, Stretch) {
  next = section.partition_point(stop => stop.at <= at)
  if next == 0 {
    return (:flat(section[0].color), Stretch { low: -F64.infinity(), high: section[0].at })
  }

  before = section[next - 1]
  after = section.get(next)
    else return (:flat(before.color), Stretch { low: before.at, high: F64.infinity() })

  // A plain stripe would come out the same as a fade, but more slowly.
  shading: Shading = if before.color == after.color {
    :flat(before.color)
  } else {
    :fade(before, after)
  }

  (shading, Stretch { low: before.at, high: after.at })
}
