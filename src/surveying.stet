// Goes through an audit's backgrounds, and keeps what the findings need of each.
import cores
import ./audit { Audit }
import ./bad_input { BadInput, attempt }
import ./entry { Entry }
import ./findings { Measured, Survey }
import ./sampler { Sampler, samplers_of }
import ./trail { Trail }

// What's kept of the backgrounds for each screen. Only screens that the audit lists have trails.
pub data Surveyed { surveys: List<Survey>, trails: List<Trail> }

// Measures the backgrounds on all cores. As in `load_each`, the first mistake in the list is the
// one that's reported.
pub fn survey(audit: Audit, folder: Path) -> Surveyed {
  samplers = samplers_of(audit, folder)
  surveys = audit.screens.map(_ => Survey.new(audit.backgrounds.size))
  trails = if audit.scales() { audit.screens.map(_ => Trail.new()) } else { [] }
  (surveyed, mistakes) = cores.fold(
    List.filled_by(audit.backgrounds.size, i => i),
    if trails.is_empty() { :any_order } else { :in_order },
    (Surveyed { surveys, trails }, List<(Int, BadInput)>()),
    i => (i, attempt(() => measure(audit, folder, audit.backgrounds[i], samplers))),
    (edit found, take item) => match item.1 {
      :loaded(screens) => found.0.add(item.0, screens)
      :refused(mistake) => found.1.push((item.0, mistake))
    },
  )

  if mistakes.min_by(((i, _)) => i) is some((_, first)) { fail first }
  surveyed
}

fn Surveyed.add(edit self, background: Size, screens: [Measured]) {
  for s, measured in screens { @surveys[s].add(background, measured) }
  for s, edit trail in @trails { trail.add(screens[s].samples) }
}

fn measure(audit: Audit, folder: Path, entry: Entry, samplers: [Sampler]) -> List<Measured> {
  var screens = List<Measured>()
  for s, background in audit.open(folder, entry) {
    screens.push(Measured.of(samplers[s].samples(background, entry.name)))
  }

  screens
}
