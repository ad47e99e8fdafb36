// Looks at what's already in the folder that --out names.
import io
import system
import ./bad_input { bad }
import ./disk

pub const marked_ending = "-marked.png"
pub const fixed_ending = "-fixed.png"

// Fails if writing these files in `out` would replace one of the `inputs` in the audit's `folder`.
pub fn check_not_inputs(inputs: [Text], folder: Path, out: Path, names: [Text]) {
  replaced = Set.of(names.filter_map(name => identity("{out}/{name}")))
  for name in inputs {
    if identity(disk.locate(folder, name)) is some(file) and replaced.has(file) {
      fail bad(name, "--out would overwrite it")
    }
  }
}

// Which file a path leads to, under any name. It's none if there's no such file.
fn identity(path: Path) -> (Int, Int)? { io.stat(path).map(stat => (stat.device, stat.inode)) }

// The files in `out` that are named like a run's pictures, but that this run didn't save.
pub fn stale_pictures(out: Path, saved: [Text]) -> List<Text> {
  current = Set.of(saved)
  io.list_names(out)
    .filter(name => name.ends_with(marked_ending) or name.ends_with(fixed_ending))
    .filter(name => not current.has(name) and disk.may_be_file("{out}/{name}"))
    .sorted_by(name => system.raw_name_bytes(name))
}
