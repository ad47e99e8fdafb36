// Finds and reads the files that an audit names.
import io
import ./background { Source }
import ./bad_input { BadInput, bad }
import ./png

pub fn locate(folder: Path, name: Str) -> Path {
  folder.inside(name.trim_prefix("./")) else fail bad(name, "it isn't inside the audit's folder")
}

pub fn read(folder: Path, name: Str) -> List<u8> {
  path = locate(folder, name)
  io.read(path) catch e { fail BadInput { message: "{e.unquoted()}" } }
}

const large_file_size = 1 << 18

// Anything that goes wrong with a large PNG goes wrong again when it's read whole, and is reported
// then.
pub fn open_source(folder: Path, name: Str) -> Source {
  path = locate(folder, name)
  if (open_large_png(path) catch _ { none }) is some(file) { return :large_png(file) }
  :bytes(read(folder, name))
}

fn open_large_png(path: Path) -> io.File? {
  stat = try io.stat(path)
  if stat.kind != :file or stat.size < large_file_size { return none }
  file = io.open(path)
  start = try file.read_exact(0, png.signature.size)
  if start == png.signature[..] { file } else { none }
}

// A link counts as what it leads to. What can't be looked at, such as a link out of the folder, may
// be a file.
pub fn may_be_file(path: Path) -> Bool {
  found = io.stat(path) catch _ { return true }
  found is some(stat) and stat.kind != :folder
}
