// The backgrounds nearly always have one size, so what depends on it is made once for them all.
import ./audit { Audit }
import ./bad_input { BadInput }
import ./layout { Layout }
import ./picture { Side }

// A layout, with what was made of it for the usual size, if there is one. Both methods have to be
// given the same `make`.
pub type PerSize<T> { pub readonly layout: Layout, pub readonly usual: ((Side, Side), T)? }

pub inline fn PerSize.of<T>(
  audit: Audit,
  folder: Path,
  layout: Layout,
  make: fn(Layout, Side, Side) -> T,
) -> PerSize<T> {
  size = usual_size(audit, folder, layout) else return PerSize { layout, usual: none }
  PerSize { layout, usual: (size, make(layout, size.0, size.1)) }
}

// Passes `work` what suits this size. For any but the usual one, that's made afresh.
pub inline fn PerSize.use<T, R: Owned, E>(
  self,
  size: (Side, Side),
  make: fn(Layout, Side, Side) -> T,
  work: fn(T) -> R fails E,
) -> R {
  if @usual is some((usual, made)) and usual == size { return work(made) }

  work(make(@layout, size.0, size.1))
}

fn usual_size(audit: Audit, folder: Path, layout: Layout) -> (Side, Side)? {
  if audit.backgrounds.size == 1 { return none }
  if audit.setup is :screens(_) { return layout.size }

  // A mistake here is reported when this background's turn comes.
  first = audit.backgrounds[0]
  layout.size_of(first.open(folder), first.name) catch BadInput(_) { return none }
}
