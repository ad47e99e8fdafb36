// Goes through an audit's backgrounds, and keeps what the findings need of each.
import cores
import ./audit { Audit }
import ./bad_input { BadInput, attempt }
import ./entry { Entry }
import ./findings { Measured, Survey }
import ./need { Need }
import ./sampler { Sampler, samplers_of }
import ./screen { Screen }
import ./trail { Trail }

// There's a survey for each layout.
pub data Surveyed { surveys: List<Survey>, needs: List<ScreenNeed> }

pub data ScreenNeed { screen: read Screen, need: Need }

pub fn survey(audit: Audit, folder: Path) -> Surveyed {
  if audit.setup is :screens(screens) { return survey_screens(audit, folder, screens) }

  // A survey takes the backgrounds in any order, so a slow one holds no others back.
  only = fold_backgrounds(
    audit,
    folder,
    :any_order,
    Survey.new(audit.backgrounds.size),
    (edit so_far, background, measured) => so_far.add(background, measured[0]),
  )

  Surveyed { surveys: [only], needs: [] }
}

// A screen's line names the first word to fail, which takes a trail. That keeps where each color
// was first seen, so it has to get the backgrounds in the report's order.
fn survey_screens(audit: Audit, folder: Path, screens: [Screen]) -> Surveyed {
  (surveys, trails) = take fold_backgrounds(
    audit,
    folder,
    :in_order,
    (screens.map(_ => Survey.new(audit.backgrounds.size)), screens.map(_ => Trail.new())),
    (edit so_far, background, measured) => for s, on_screen in measured {
      so_far.0[s].add(background, on_screen)
      so_far.1[s].add(on_screen.samples)
    },
  )

  var needs = List<ScreenNeed>()
  for s, screen in screens {
    needs.push(ScreenNeed { screen, need: Need.of(surveys[s], trails[s], audit.step) })
  }

  Surveyed { surveys, needs }
}

// Measures the backgrounds on all cores. `add` gets each one's index, and what was measured with
// each layout. As in `load_each`, the first mistake in the list is the one that's reported.
fn fold_backgrounds<S: Owned>(
  audit: Audit,
  folder: Path,
  order: cores.Order,
  take initial: S,
  add: concurrent fn(edit S, Size, [Measured]),
) -> S {
  samplers = samplers_of(audit, folder)
  (total, mistakes) = take cores.fold(
    List.filled_by(audit.backgrounds.size, i => i),
    order,
    (initial, List<(Int, BadInput)>()),
    i => (i, attempt(() => measure(audit, folder, audit.backgrounds[i], samplers))),
    (edit found, take item) => match item.1 {
      :loaded(measured) => add(edit found.0, item.0, measured)
      :refused(mistake) => found.1.push((item.0, mistake))
    },
  )

  if mistakes.min_by(((i, _)) => i) is some((_, first)) { fail first }
  total
}

fn measure(audit: Audit, folder: Path, entry: Entry, samplers: [Sampler]) -> List<Measured> {
  var measured = List<Measured>()
  for i, background in audit.open(folder, entry) {
    measured.push(Measured.of(samplers[i].samples(background, entry.name)))
  }

  measured
}
