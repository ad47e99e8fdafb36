// Says which overlay each screen would need by itself, and which background and word set it.
import cores
import ./audit { Audit, BadInput, Entry, Sampler }
import ./color { Rgba, clear, with_alpha }
import ./findings { Findings, Survey }
import ./measure { Sample, measure, passes }
import ./overlay { Fix, all_pass }

// The first background and word that fail when the overlay is one step fainter, by their indexes.
pub data Culprit { background: Size, word: Size }

pub type Need = nothing | overlay(Fix, Culprit) | impossible

// `surveys` has one for each screen.
pub fn of_screens(loaded: Audit, folder: Path, surveys: [Survey]) -> List<Need> {
  alone = surveys.map(survey => Findings.of(survey))
  culprits = first_failures(
    loaded,
    folder,
    alone.map(found => found.proposal().map(fix => one_step_fainter(fix))),
  )
  var needs = List<Need>()
  for s, found in alone {
    needs.push(
      if found.is_readable {
        :nothing
      } else if found.proposal() is some(fix) {
        :overlay(fix, culprits[s]
          else fail BadInput { message: "a background changed while it was being read" })
      } else {
        :impossible
      }
    )
  }

  needs
}

fn one_step_fainter(fix: Fix) -> Rgba { with_alpha(fix.shade.tint, fix.opacity - 1) }

// This many backgrounds are read side by side, before seeing whether any more are needed.
const batch_size = 32

// Finds what fails first on each screen that has an overlay here. A survey doesn't keep where its
// colors were, so the backgrounds are read again. One that passed can't be skipped, since an
// overlay can make a word fail.
fn first_failures(loaded: Audit, folder: Path, take overlays: List<Rgba?>) -> List<Culprit?> {
  var culprits = List<Culprit?>.filled(overlays.size, none)
  if overlays.all(each => each is none) { return culprits }

  samplers = loaded.samplers(folder)
  for start in 0..loaded.backgrounds.size by batch_size {
    batch = loaded.backgrounds[start..].first_items(batch_size)
    for i, words in cores.map(
      batch,
      entry => failing_words(loaded, folder, entry, samplers, overlays),
    ) {
      for s, failing in words {
        if culprits[s] is none and failing is some(word) {
          (culprits[s], overlays[s]) = (Culprit { background: start + i, word }, none)
        }
      }
    }

    if overlays.all(each => each is none) { break }
  }

  culprits
}

// The first word that fails on this background, for each screen that has an overlay here.
fn failing_words(
  loaded: Audit,
  folder: Path,
  entry: Entry,
  samplers: [Sampler],
  overlays: [Rgba?],
) -> List<Size?> {
  shown = loaded.open(folder, entry)
  List.filled_by(shown.size, s => {
    tint = try overlays[s]
    first_failing(samplers[s].samples(shown[s], entry.name), tint)
  })
}

fn first_failing(samples: [Sample], tint: Rgba) -> Size? {
  for i, sample in samples {
    if measure(sample, tint).failing > 0 { return i }
  }

  none
}
