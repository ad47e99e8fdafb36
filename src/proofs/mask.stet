// How a mask's runs make up its letter pixels.
part of mask

proof fn gap_adds_nothing(row: [Rgba], start: Int, end: Int, paper: Paper, left: Int, y: Int) {
  require 0 <= start <= end <= row.size, every x in start..end { not is_letter(row[x], paper) }
  claim letters_in_row(row, end, paper, left, y) == letters_in_row(row, start, paper, left, y)
}

proof fn run_adds_its_places(row: [Rgba], start: Int, run: Run, paper: Paper, left: Int) {
  require 0 <= start, start + run.length <= row.size, run.x == start + left
  require every x in start..start + run.length { is_letter(row[x], paper) }
  claim letters_in_row(row, start + run.length, paper, left, run.y)
    == letters_in_row(row, start, paper, left, run.y) + run.places()

  prove every n in 0..=run.length {
    letters_in_row(row, start + n, paper, left, run.y)
      == letters_in_row(row, start, paper, left, run.y) + run.places()[..n]
  }
}

proof fn has_every_letter(picture: Picture, rows: Int, paper: Paper, left: Int, top: Int) {
  require 0 <= rows <= picture.height
  claim every y in 0..rows {
    every x, pixel in picture.row(y) {
      if is_letter(pixel, paper) {
        letters_in(picture, rows, paper, left, top).has(Place { x: left + x, y: top + y })
      }
    }
  }

  if rows > 0 { has_every_letter(picture, rows - 1, paper, left, top) }
}

pub proof fn run_is_among_places(runs: [Run], i: Int) {
  require 0 <= i < runs.size
  claim places_of(runs[..i + 1]) == places_of(runs[..i]) + runs[i].places()
  claim places_of(runs) == places_of(runs[..i]) + runs[i].places() + places_of(runs[i + 1..])
}

pub proof fn runs_fit(runs: [Run], width: Int, height: Int) {
  require every run in runs { run.length > 0 }
  claim (every place in places_of(runs) { 0 <= place.x < width and 0 <= place.y < height })
    == every run in runs {
      0 <= run.x and run.x + run.length <= width and 0 <= run.y < height
    }

  if runs.last() is some(run) {
    runs_fit(runs[..runs.size - 1], width, height)
    prove places_of(runs)[places_of(runs).size - run.length] == run.places()[0]
  }
}
