import cli
import io
import system
import ./audit
import ./findings { Findings }
import ./report { report }

// Measures the contrast of text at every letter pixel, and finds the faintest overlay that makes it
// pass. Exits with 0 if every word passes, 1 if any fails, 2 for bad input and 3 if output was
// lost.
data Options {
  folder: cli.File,  // holds audit.json and the pictures that it names
}

Options is cli.Cli { folder as "FOLDER" }

// Returns whether every word passes.
fn run(folder: Path) -> Bool {
  loaded = audit.load(folder)
  findings = Findings.of(loaded.samples(folder))
  io.write_stdout(report(loaded, findings))
  findings.is_readable
}

fn main() -> u8 {
  options = cli.read<Options>("legible") catch e { return cli.report(e) }
  is_readable = run(options.folder.path()) catch failure {
    return match failure {
      audit.BadInput(e) => io.report(2, "legible: {system.unquoted_line(e.message)}")
      io.Error(e) => io.report(3, "legible: output was lost: {e}")
    }
  }

  if is_readable { 0 } else { 1 }
}
