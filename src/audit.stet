// Reads audit.json with its masks and layers, and opens its backgrounds.
import json
import ./background { Background }
import ./bad_input { BadInput, bad }
import ./crop { Photo }
import ./disk
import ./entry { Entry, load_layers }
import ./job { Job }
import ./picture { Side }
import ./screen { Screen, load_screens }
import ./steps { Step }
import ./word { load_words }

// The backgrounds are only listed here, since all of them together may not fit in memory.
pub data Audit {
  backgrounds: List<Entry>,
  screens: List<Screen>,
  step: Step?,
  files: List<Text>,  // all that the audit reads
}

pub fn Audit.scales(self) -> Bool { @screens.any(screen => screen.device is not none) }

pub fn load(folder: Path) -> Audit {
  asked = read_job(folder)
  backgrounds =
    List.filled_by(asked.backgrounds.size, i => Entry.background(folder, asked.backgrounds[i], i))
  step = asked.step else none
  files = files_of(asked, backgrounds)
  if asked.screens is some(listed) {
    return Audit { backgrounds, screens: load_screens(folder, asked, listed), step, files }
  }

  words = load_words(folder, asked, asked.words else panic("a job has words or screens"))
  layers = load_layers(folder, asked.layers)
  size: (Side, Side)? = if asked.size is some(some((width, height))) {
    (width, height)
  } else {
    none
  }

  Audit { backgrounds, screens: [Screen { device: none, size, layers, words }], step, files }
}

fn files_of(asked: Job, backgrounds: [Entry]) -> List<Text> {
  var files: List<Text> = ["audit.json"]
  files += backgrounds.filter_map(entry => entry.file_name())
  files += files_in(asked.layers, asked.words else [])
  for screen in asked.screens else [] { files += files_in(screen.layers else [], screen.words) }
  files
}

fn files_in(layers: [Text], words: [job.Word]) -> List<Text> {
  Entry.layers(layers).filter_map(layer => layer.file_name())
    + words.filter_map(word => Entry.mask(word).file_name())
}

fn read_job(folder: Path) -> Job {
  source = disk.read(folder, "audit.json")
  json.decode_strict<Job>(source) catch json.Error(e) {
    mistake = bad("audit.json", "{e}")
    fail if job.screen_at(source, e) is some(name) { mistake.on_screen(name) } else { mistake }
  }
}

// Returns what each screen shows of a background. A picture that's scaled is decoded whole, once
// for them all.
pub fn Audit.open(self, folder: Path, entry: Entry) -> List<Background> {
  if not @scales() { return [entry.open(folder)] }

  match take entry.paint(folder) {
    :picture(picture) => {
      photo = Photo.of(picture) else fail bad(entry.name, background.Problem.translucent.message)
      @screens.map(screen => Background.paint(:crop(screen.crop(photo, entry.position))))
    }
    other => @screens.map(_ => Background.paint(other))
  }
}

// The backgrounds nearly always have one size, so what depends on it is made ready for them all.
pub fn Audit.usual_size(self, folder: Path, screen: Screen) -> (Side, Side)? {
  if @backgrounds.size == 1 { return none }
  if screen.device is not none { return screen.size }

  // A mistake here is reported when this background's turn comes.
  first = @backgrounds[0]
  screen.size_of(first.open(folder), first.name) catch BadInput(_) { return none }
}
