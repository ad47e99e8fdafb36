import cli
import io
import system
import ./audit
import ./bad_input { BadInput }
import ./color
import ./evidence
import ./findings { Findings, Survey }
import ./out_folder
import ./overlay
import ./report { report }
import ./surveying

// Measures the contrast of text at every letter pixel, and finds the faintest overlay that makes it
// pass. Exits with 0 if every word passes, 1 if any fails, 2 for bad input and 3 if output was
// lost.
data Options {
  folder: cli.File,  // holds audit.json and the pictures that it names
  out: cli.File?,    // save marked and fixed pictures in this folder
}

Options is cli.Cli { folder as "FOLDER", out as "-o --out DIR" }

// Returns whether every word passes.
fn run(folder: Path, out: Path?) -> Bool {
  claim if succeeds {
    any Survey.joined(_) returned all { result == overlay.all_pass(all.backgrounds, color.clear) }
  }

  loaded = audit.load(folder)
  surveying.Surveyed { surveys, needs } = take surveying.survey(loaded, folder)
  findings = Findings.of(Survey.joined(surveys), loaded.step)
  saved = if out is some(dir) { evidence.save(loaded, findings, folder, dir) } else { [] }
  stale = if out is some(dir) { look_for_stale(dir, saved) } else { [] }
  io.write_stdout(report(loaded, findings, needs, saved, stale))
  findings.is_readable
}

// Old pictures never change the exit code, so a folder that can't be listed only gets a warning.
fn look_for_stale(out: Path, saved: [Text]) -> List<Text> {
  out_folder.stale_pictures(out, saved) catch e {
    io.print_error("legible: couldn't look for old pictures: {e}")
    []
  }
}

fn main() -> u8 {
  // Whatever goes wrong, the exit code never says that an audit passed.
  claim after cli.read(_, _, _, _, _) returned _ { run called }
  claim if run called {
    (result == 0) == (run returned true) and (result == 1) == (run returned false)
  }

  options = cli.read<Options>("legible") catch e { return cli.report(e) }
  is_readable = run(options.folder.path(), options.out?.path()) catch failure {
    return match failure {
      BadInput(e) => io.report(2, "legible: {system.unquoted_line(e.message)}")
      io.Error(e) => io.report(3, "legible: output was lost: {e}")
    }
  }

  if is_readable { 0 } else { 1 }
}
