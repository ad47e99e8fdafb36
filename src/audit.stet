// Reads what a job names, and collects the pixels under each word on each background.
import cores
import json
import ./background { Background }
import ./bad_input { BadInput, attempt, bad, load_each, reading_picture }
import ./color { Rgba }
import ./contrast { Ratio }
import ./crop { Crop, Photo, Position }
import ./disk
import ./entry { Entry }
import ./findings { Measured, Survey }
import ./job { Job }
import ./letters { Letters }
import ./mask { Mask, Tone }
import ./measure { Sample }
import ./paint { Paint }
import ./picture { Side }
import ./png
import ./steps { Step }
import ./trail { Trail }

pub data Word { text: Text, mask: Mask, ink: Rgba, required: Ratio }

spec fn Word.is_sampled_by(self, sample: Sample) -> Bool {
  sample.ink == @ink and sample.required == @required and sample.pixels.size == @mask.places().size
}

// One layout of the words and layers, which is measured on every background. An audit that lists no
// screens has one with no `device`, which scales nothing.
pub data Screen { device: Device?, size: (Side, Side)?, layers: List<Paint>, words: List<Word> }
  where device is none or size is not none

pub data Device { name: Text, position: Position }

// What the report calls a background on this screen.
pub fn Screen.title(self, entry: Entry) -> Text {
  if @device is some(device) { "{entry.name} on {device.name}" } else { entry.name }
}

// The backgrounds are only listed here, since all of them together may not fit in memory.
pub data Audit {
  backgrounds: List<Entry>,
  screens: List<Screen>,
  step: Step?,
  files: List<Text>,  // all that the audit reads
}

fn Audit.scales(self) -> Bool { @screens.any(screen => screen.device is not none) }

pub fn load(folder: Path) -> Audit {
  asked = read_job(folder)
  backgrounds =
    List.filled_by(asked.backgrounds.size, i => Entry.background(folder, asked.backgrounds[i], i))
  step = asked.step else none
  files = files_of(asked, backgrounds)
  if asked.screens is some(listed) {
    return Audit { backgrounds, screens: load_screens(folder, asked, listed), step, files }
  }

  words = load_words(folder, asked, asked.words else panic("a job has words or screens"))
  layers = load_layers(folder, asked.layers)
  size: (Side, Side)? = if asked.size is some(some((width, height))) {
    (width, height)
  } else {
    none
  }

  Audit { backgrounds, screens: [Screen { device: none, size, layers, words }], step, files }
}

fn files_of(asked: Job, backgrounds: [Entry]) -> List<Text> {
  var files: List<Text> = ["audit.json"]
  files += backgrounds.filter_map(entry => entry.file_name())
  files += files_in(asked.layers, asked.words else [])
  for screen in asked.screens else [] { files += files_in(screen.layers else [], screen.words) }
  files
}

fn files_in(layers: [Text], words: [job.Word]) -> List<Text> {
  Entry.layers(layers).filter_map(layer => layer.file_name())
    + words.filter_map(word => Entry.mask(word).file_name())
}

fn read_job(folder: Path) -> Job {
  source = disk.read(folder, "audit.json")
  json.decode_strict<Job>(source) catch json.Error(e) {
    mistake = bad("audit.json", "{e}")
    fail if job.screen_at(source, e) is some(name) { mistake.on_screen(name) } else { mistake }
  }
}

fn load_screens(folder: Path, asked: Job, listed: [job.Screen]) -> List<Screen> {
  var screens = List<Screen>(), names = Set<Text>()
  for written in listed {
    if not names.add(written.name) {
      fail bad("audit.json", "two screens are called {written.name}")
    }

    screens.push(Screen {
      device: Device { name: written.name, position: written.position },
      size: (written.size.0, written.size.1),
      layers: [],
      words: load_words(folder, asked, written.words) catch e { fail e.on_screen(written.name) },
    })
  }

  shared_layers = load_layers(folder, asked.layers)
  for s, written in listed {
    {
      screens[s].layers = if written.layers is some(own) {
        load_layers(folder, own)
      } else {
        shared_layers
      }

      screens[s].check_fit(written.layers else asked.layers, written.size.0, written.size.1)
    } catch e {
      fail e.on_screen(written.name)
    }
  }

  screens
}

// With screens, this doesn't depend on any background. `layers` has them as they're written.
fn Screen.check_fit(self, layers: [Text], width: Side, height: Side) {
  pixels = "{width} by {height} pixels"
  for i, layer in @layers {
    if layer.size() is some(size) and size != (width, height) {
      fail bad(Entry.layers(layers)[i].name, "it isn't {pixels}, and layers aren't scaled")
    }
  }

  if @words.first_where(word => not word.mask.fits(width, height)) is some(word) {
    fail BadInput { message: "\"{word.text}\" runs off its {pixels}" }
  }
}

// What's kept of the backgrounds for each screen. Only screens that the audit lists have trails.
pub data Surveyed { surveys: List<Survey>, trails: List<Trail> }

// Measures the backgrounds on all cores. As in `load_each`, the first mistake in the list is the
// one that's reported.
pub fn Audit.survey(self, folder: Path) -> Surveyed {
  samplers = @samplers(folder)
  surveys = @screens.map(_ => Survey.new(@backgrounds.size))
  trails = if @scales() { @screens.map(_ => Trail.new()) } else { [] }
  (surveyed, mistakes) = cores.fold(
    List.filled_by(@backgrounds.size, i => i),
    if trails.is_empty() { :any_order } else { :in_order },
    (Surveyed { surveys, trails }, List<(Int, BadInput)>()),
    i => (i, attempt(() => @measure(folder, @backgrounds[i], samplers))),
    (edit found, take item) => match item.1 {
      :loaded(screens) => found.0.add(item.0, screens)
      :refused(mistake) => found.1.push((item.0, mistake))
    },
  )

  if mistakes.min_by(((i, _)) => i) is some((_, first)) { fail first }
  surveyed
}

fn Surveyed.add(edit self, background: Size, screens: [Measured]) {
  for s, measured in screens { @surveys[s].add(background, measured) }
  for s, edit words in @trails {
    for sample in screens[s].samples { words.add(sample) }
  }
}

fn Audit.measure(self, folder: Path, entry: Entry, samplers: [Sampler]) -> List<Measured> {
  var screens = List<Measured>()
  for s, background in @open(folder, entry) {
    screens.push(Measured.of(samplers[s].samples(background, entry.name)))
  }

  screens
}

// Returns what each screen shows of a background. A picture that's scaled is decoded whole, once
// for them all.
pub fn Audit.open(self, folder: Path, entry: Entry) -> List<Background> {
  if not @scales() { return [entry.open(folder)] }

  match take entry.paint(folder) {
    :picture(picture) => {
      photo = Photo.of(picture) else fail bad(entry.name, background.Problem.translucent.message)
      @screens.map(screen => Background.paint(:crop(screen.crop(photo, entry.position))))
    }
    other => @screens.map(_ => Background.paint(other))
  }
}

// A background's own position wins.
fn Screen.crop(self, photo: Photo, position: Position?) -> Crop {
  (some(device), some((width, height))) = (@device, @size) else panic("only a device scales")
  Crop.of(photo, width, height, position else device.position)
}

// The backgrounds nearly always have one size, so what depends on it is made ready for them all.
pub fn Audit.usual_size(self, folder: Path, screen: Screen) -> (Side, Side)? {
  if @backgrounds.size == 1 { return none }
  if screen.device is not none { return screen.size }

  // A mistake here is reported when this background's turn comes.
  first = @backgrounds[0]
  screen.size_of(first.open(folder), first.name) catch BadInput(_) { return none }
}

// A screen, with its letters made ready for backgrounds of the usual size.
type Sampler { screen: read Screen, usual: Letters? }
  claim if @usual is some(letters) { @screen.has_letters(letters) }

fn Audit.samplers(self, folder: Path) -> List<Sampler> {
  var samplers = List<Sampler>()
  for screen in @screens {
    usual = @usual_size(folder, screen).map(((width, height)) => screen.letters(width, height))
    samplers.push(Sampler { screen, usual })
  }

  samplers
}

fn Sampler.samples(self, background: Background, name: Str) -> List<Sample> {
  // The report finds a reading's word, and the place of its worst pixel, by their indexes.
  claim if succeeds {
    result.size == @screen.words.size
      and every i, word in @screen.words { word.is_sampled_by(result[i]) }
  }

  var samples = List<Sample>()
  for i, pixels in take @pixels_under_words(background, name) {
    word = @screen.words[i]
    samples.push(Sample { pixels, ink: word.ink, required: word.required })
  }

  samples
}

spec fn Screen.has_letters(self, letters: Letters) -> Bool {
  letters.places.size == @words.size
    and every i, word in @words { letters.places[i] == word.mask.places() }
}

fn Screen.letters(self, width: Side, height: Side) -> Letters {
  claim @has_letters(result)

  var masks = List<read Mask>()
  for word in @words { masks.push(word.mask) }
  Letters.of(masks, @layers, width, height)
}

fn Sampler.pixels_under_words(self, background: Background, name: Str) -> List<List<Rgba>> {
  claim if succeeds {
    result.size == @screen.words.size
      and every i, word in @screen.words { result[i].size == word.mask.places().size }
  }

  (width, height) = @screen.size_of(background, name)
  reading_picture(name, () => {
    if @usual is some(letters) and letters.scene.has_size(width, height) {
      return letters.on(background)
    }

    @screen.letters(width, height).on(background)
  })
}

// Fails unless the background has the right size, and room for the words.
pub fn Screen.size_of(self, shown: Background, name: Str) -> (Side, Side) {
  // A letter that's off the picture is an error, and is never left out.
  claim if succeeds {
    every word in @words {
      every place in word.mask.places() { 0 <= place.x < result.0 and 0 <= place.y < result.1 }
    }
  }

  (width, height) = reading_picture(name, () => shown.size(@layers, @size))
  if @words.first_where(word => not word.mask.fits(width, height)) is some(word) {
    reading_picture(name, () => shown.check(width, height))
    fail bad(name, "\"{word.text}\" runs off its {width} by {height} pixels")
  }

  (width, height)
}

fn load_words(folder: Path, asked: Job, words: [job.Word]) -> List<Word> {
  load_each(words, word => Word {
    text: word.text,
    mask: load_mask(folder, word, asked.tone(word)),
    ink: word.color.rgba,
    required: asked.required(word),
  })
}

// A mask can't be a JPEG, whose noise would count as letters.
fn load_mask(folder: Path, word: job.Word, tone: Tone?) -> Mask {
  entry = Entry.mask(word)
  picture = reading_picture(entry.name, () => png.decode(entry.bytes(folder), is_mask: true))
  Mask.of(picture, word.x, word.y, tone) catch problem { fail bad(entry.name, problem.message) }
}

fn load_layers(folder: Path, texts: [Text]) -> List<Paint> {
  load_each(Entry.layers(texts), layer => layer.paint(folder))
}
