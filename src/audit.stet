// Reads audit.json with its masks and layers, and opens its backgrounds.
import json
import ./background { Background }
import ./bad_input { bad }
import ./crop { Photo }
import ./disk
import ./entry { Entry, load_layers }
import ./job { Job }
import ./layout { Layout }
import ./paint { Paint }
import ./picture { Side }
import ./screen { Screen, load_screens }
import ./step_size { StepSize }
import ./word { Word, load_words }

// Whether an audit lists screens. If it doesn't, it has a single layout, and nothing is scaled.
pub type Setup =
  | single(size: (Side, Side)?, layers: List<Paint>, words: List<Word>)
  | screens(List<Screen>)

// The backgrounds are only listed here, since all of them together may not fit in memory.
pub data Audit {
  backgrounds: List<Entry>,
  setup: Setup,
  step: StepSize?,
  files: List<Text>,  // all that the audit reads
}

pub fn Audit.layouts(self) -> List<Layout> {
  match @setup {
    :single(size, layers, words) => [Layout { screen_name: none, size, layers, words }]
    :screens(screens) => {
      var layouts = List<Layout>()
      for screen in screens { layouts.push(screen.layout()) }
      layouts
    }
  }
}

pub fn load(folder: Path) -> Audit {
  asked = read_job(folder)
  backgrounds =
    List.filled_by(asked.backgrounds.size, i => Entry.background(folder, asked.backgrounds[i], i))
  files = files_of(asked, backgrounds)
  Audit { backgrounds, setup: load_setup(folder, asked), step: asked.step else none, files }
}

fn load_setup(folder: Path, asked: Job) -> Setup {
  if asked.screens is some(listed) { return :screens(load_screens(folder, asked, listed)) }

  words = load_words(folder, asked, asked.words else panic("a job has words or screens"))
  layers = load_layers(folder, asked.layers)
  size: (Side, Side)? = if asked.size is some(some((width, height))) {
    (width, height)
  } else {
    none
  }

  :single(size, layers, words)
}

fn files_of(asked: Job, backgrounds: [Entry]) -> List<Text> {
  var files: List<Text> = ["audit.json"]
  files += backgrounds.filter_map(entry => entry.file_name())
  files += files_in(asked.layers, asked.words else [])
  for screen in asked.screens else [] { files += files_in(screen.layers else [], screen.words) }
  files
}

fn files_in(layers: [Text], words: [job.Word]) -> List<Text> {
  Entry.layers(layers).filter_map(layer => layer.file_name())
    + words.filter_map(word => Entry.mask(word).file_name())
}

fn read_job(folder: Path) -> Job {
  source = disk.read(folder, "audit.json")
  json.decode_strict<Job>(source) catch json.Error(e) {
    mistake = bad("audit.json", "{e}")
    fail if job.screen_at(source, e) is some(name) { mistake.on_screen(name) } else { mistake }
  }
}

// Returns the background as each layout has it. A picture that's scaled is decoded whole, once for
// all the screens.
pub fn Audit.open(self, folder: Path, entry: Entry) -> List<Background> {
  :screens(screens) = @setup else return [entry.open(folder)]
  match take entry.paint(folder) {
    :picture(picture) => {
      photo = Photo.of(picture) else fail bad(entry.name, background.Problem.translucent.message)
      screens.map(screen => Background.paint(:crop(screen.crop(photo, entry.position))))
    }
    other => screens.map(_ => Background.paint(other))
  }
}
