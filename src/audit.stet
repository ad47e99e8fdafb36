// Reads what a job names, and collects the pixels under each word on each background.
import codec
import colors
import cores
import json
import ./background { Background }
import ./bad_input { BadInput, attempt, bad, load_each, reading_picture }
import ./color { Rgba }
import ./contrast { Ratio }
import ./crop { Crop, Photo, Position }
import ./disk
import ./findings { Measured, Survey }
import ./gradient
import ./job { Job }
import ./letters { Letters }
import ./mask { Mask, Tone }
import ./measure { Sample }
import ./paint { Paint }
import ./picture { Side }
import ./png
import ./steps { Step }
import ./trail { Trail }

pub data Word { text: Text, mask: Mask, ink: Rgba, required: Ratio }

spec fn Word.is_sampled_by(self, sample: Sample) -> Bool {
  sample.ink == @ink and sample.required == @required and sample.pixels.size == @mask.places().size
}

// A background or a layer, as it's written in audit.json. Messages and the report use its `name`.
pub data Entry { text: Text, name: Text, position: Position? = none }

// `kind` and `index` say where it's listed.
fn Entry.of(text: Str, kind: Str, index: Size) -> Entry {
  Entry { text, name: if is_inline(text) { "{kind} {index + 1}" } else { text } }
}

// One layout of the words and layers, which is measured on every background. An audit that lists no
// screens has one with no `device`, which scales nothing.
pub data Screen { device: Device?, size: (Side, Side)?, layers: List<Paint>, words: List<Word> }
  where device is none or size is not none

pub data Device { name: Text, position: Position }

// What the report calls a background on this screen.
pub fn Screen.title(self, entry: Entry) -> Text {
  if @device is some(device) { "{entry.name} on {device.name}" } else { entry.name }
}

// The backgrounds are only listed here, since all of them together may not fit in memory.
pub data Audit {
  backgrounds: List<Entry>,
  screens: List<Screen>,
  step: Step?,
  files: List<Text>,  // all that the audit reads
}

fn Audit.scales(self) -> Bool { @screens.any(screen => screen.device is not none) }

pub fn load(folder: Path) -> Audit {
  asked = read_job(folder)
  backgrounds =
    List.filled_by(asked.backgrounds.size, i => list_background(folder, asked.backgrounds[i], i))
  step = asked.step else none
  files = files_of(asked, backgrounds)
  if asked.screens is some(listed) {
    return Audit { backgrounds, screens: load_screens(folder, asked, listed), step, files }
  }

  words = load_words(folder, asked, asked.words else panic("a job has words or screens"))
  layers = load_layers(folder, asked.layers)
  size: (Side, Side)? = if asked.size is some(some((width, height))) {
    (width, height)
  } else {
    none
  }

  Audit { backgrounds, screens: [Screen { device: none, size, layers, words }], step, files }
}

fn files_of(asked: Job, backgrounds: [Entry]) -> List<Text> {
  var files: List<Text> = ["audit.json"]
  for entry in backgrounds {
    if is_file_name(entry.text) { files.push(entry.text) }
  }

  add_files(edit files, asked.layers, asked.words else [])
  for screen in asked.screens else [] { add_files(edit files, screen.layers else [], screen.words) }
  files
}

fn add_files(edit files: List<Text>, layers: [Text], words: [job.Word]) {
  files.extend(layers.filter(text => is_file_name(text)))
  for word in words {
    if not is_inline(word.mask) { files.push(word.mask) }
  }
}

fn read_job(folder: Path) -> Job {
  source = disk.read(folder, "audit.json")
  json.decode_strict<Job>(source) catch json.Error(e) {
    mistake = bad("audit.json", "{e}")
    fail if job.screen_at(source, e) is some(name) { mistake.on_screen(name) } else { mistake }
  }
}

fn list_background(folder: Path, written: job.Background, index: Size) -> Entry {
  match written {
    :plain(text) => Entry.of(text, "background", index)
    :placed(job.Placed { picture, position }) => {
      if not is_inline(picture) and not is_file_name(picture) {
        check_hides_no_file(folder, picture)
        fail bad(picture, "\"picture\" can't be a color or a gradient")
      }

      Entry { ..Entry.of(picture, "background", index), position }
    }
  }
}

fn load_screens(folder: Path, asked: Job, listed: [job.Screen]) -> List<Screen> {
  var screens = List<Screen>(), names = Set<Text>()
  for written in listed {
    if not names.add(written.name) {
      fail bad("audit.json", "two screens are called {written.name}")
    }

    screens.push(Screen {
      device: Device { name: written.name, position: written.position },
      size: (written.size.0, written.size.1),
      layers: [],
      words: load_words(folder, asked, written.words) catch e { fail e.on_screen(written.name) },
    })
  }

  shared_layers = load_layers(folder, asked.layers)
  for s, written in listed {
    {
      screens[s].layers = if written.layers is some(own) {
        load_layers(folder, own)
      } else {
        shared_layers
      }

      screens[s].check_fit(written.layers else asked.layers, written.size.0, written.size.1)
    } catch e {
      fail e.on_screen(written.name)
    }
  }

  screens
}

// With screens, this doesn't depend on any background. `layers` has them as they're written.
fn Screen.check_fit(self, layers: [Text], width: Side, height: Side) {
  pixels = "{width} by {height} pixels"
  for i, layer in @layers {
    if layer.size() is some(size) and size != (width, height) {
      fail bad(Entry.of(layers[i], "layer", i).name, "it isn't {pixels}, and layers aren't scaled")
    }
  }

  if @words.first_where(word => not word.mask.fits(width, height)) is some(word) {
    fail BadInput { message: "\"{word.text}\" runs off its {pixels}" }
  }
}

// What's kept of the backgrounds for each screen. Only screens that the audit lists have trails.
pub data Surveyed { surveys: List<Survey>, trails: List<Trail> }

// Measures the backgrounds on all cores. As in `load_each`, the first mistake in the list is the
// one that's reported.
pub fn Audit.survey(self, folder: Path) -> Surveyed {
  samplers = @samplers(folder)
  surveys = @screens.map(_ => Survey.new(@backgrounds.size))
  trails = if @scales() { @screens.map(_ => Trail.new()) } else { [] }
  (surveyed, mistakes) = cores.fold(
    List.filled_by(@backgrounds.size, i => i),
    if trails.is_empty() { :any_order } else { :in_order },
    (Surveyed { surveys, trails }, List<(Int, BadInput)>()),
    i => (i, attempt(() => @measure(folder, @backgrounds[i], samplers))),
    (edit found, take item) => match item.1 {
      :loaded(screens) => found.0.add(item.0, screens)
      :refused(mistake) => found.1.push((item.0, mistake))
    },
  )

  if mistakes.min_by(((i, _)) => i) is some((_, first)) { fail first }
  surveyed
}

fn Surveyed.add(edit self, background: Size, screens: [Measured]) {
  for s, measured in screens { @surveys[s].add(background, measured) }
  for s, edit words in @trails {
    for sample in screens[s].samples { words.add(sample) }
  }
}

fn Audit.measure(self, folder: Path, entry: Entry, samplers: [Sampler]) -> List<Measured> {
  var screens = List<Measured>()
  for s, background in @open(folder, entry) {
    screens.push(Measured.of(samplers[s].samples(background, entry.name)))
  }

  screens
}

// Returns what each screen shows of a background. A picture that's scaled is decoded whole, once
// for them all.
pub fn Audit.open(self, folder: Path, entry: Entry) -> List<Background> {
  if not @scales() { return [load_background(folder, entry)] }

  match take load_paint(folder, entry) {
    :picture(picture) => {
      photo = Photo.of(picture) else fail bad(entry.name, background.Problem.translucent.message)
      @screens.map(screen => Background.paint(:crop(screen.crop(photo, entry.position))))
    }
    other => @screens.map(_ => Background.paint(other))
  }
}

// A background's own position wins.
fn Screen.crop(self, photo: Photo, position: Position?) -> Crop {
  (some(device), some((width, height))) = (@device, @size) else panic("only a device scales")
  Crop.of(photo, width, height, position else device.position)
}

// The backgrounds nearly always have one size, so what depends on it is made ready for them all.
pub fn Audit.usual_size(self, folder: Path, screen: Screen) -> (Side, Side)? {
  if @backgrounds.size == 1 { return none }
  if screen.device is not none { return screen.size }

  // A mistake here is reported when this background's turn comes.
  first = @backgrounds[0]
  screen.size_of(load_background(folder, first), first.name) catch BadInput(_) { return none }
}

// A screen, with its letters made ready for backgrounds of the usual size.
type Sampler { screen: read Screen, usual: Letters? }
  claim if @usual is some(letters) { @screen.has_letters(letters) }

fn Audit.samplers(self, folder: Path) -> List<Sampler> {
  var samplers = List<Sampler>()
  for screen in @screens {
    usual = @usual_size(folder, screen).map(((width, height)) => screen.letters(width, height))
    samplers.push(Sampler { screen, usual })
  }

  samplers
}

fn Sampler.samples(self, background: Background, name: Str) -> List<Sample> {
  // The report finds a reading's word, and the place of its worst pixel, by their indexes.
  claim if succeeds {
    result.size == @screen.words.size
      and every i, word in @screen.words { word.is_sampled_by(result[i]) }
  }

  var samples = List<Sample>()
  for i, pixels in take @pixels_under_words(background, name) {
    word = @screen.words[i]
    samples.push(Sample { pixels, ink: word.ink, required: word.required })
  }

  samples
}

spec fn Screen.has_letters(self, letters: Letters) -> Bool {
  letters.places.size == @words.size
    and every i, word in @words { letters.places[i] == word.mask.places() }
}

fn Screen.letters(self, width: Side, height: Side) -> Letters {
  claim @has_letters(result)

  var masks = List<read Mask>()
  for word in @words { masks.push(word.mask) }
  Letters.of(masks, @layers, width, height)
}

fn Sampler.pixels_under_words(self, background: Background, name: Str) -> List<List<Rgba>> {
  claim if succeeds {
    result.size == @screen.words.size
      and every i, word in @screen.words { result[i].size == word.mask.places().size }
  }

  (width, height) = @screen.size_of(background, name)
  reading_picture(name, () => {
    if @usual is some(letters) and letters.scene.has_size(width, height) {
      return letters.on(background)
    }

    @screen.letters(width, height).on(background)
  })
}

// Fails unless the background has the right size, and room for the words.
pub fn Screen.size_of(self, shown: Background, name: Str) -> (Side, Side) {
  // A letter that's off the picture is an error, and is never left out.
  claim if succeeds {
    every word in @words {
      every place in word.mask.places() { 0 <= place.x < result.0 and 0 <= place.y < result.1 }
    }
  }

  (width, height) = reading_picture(name, () => shown.size(@layers, @size))
  if @words.first_where(word => not word.mask.fits(width, height)) is some(word) {
    reading_picture(name, () => shown.check(width, height))
    fail bad(name, "\"{word.text}\" runs off its {width} by {height} pixels")
  }

  (width, height)
}

fn load_words(folder: Path, asked: Job, words: [job.Word]) -> List<Word> {
  load_each(words, word => Word {
    text: word.text,
    mask: load_mask(folder, word, asked.tone(word)),
    ink: word.color.rgba,
    required: asked.required(word),
  })
}

// A mask can't be a JPEG, whose noise would count as letters.
fn load_mask(folder: Path, word: job.Word, tone: Tone?) -> Mask {
  (name, file) = if is_inline(word.mask) {
    title = "the mask of \"{word.text}\""
    (title, read_inline(title, word.mask))
  } else {
    (word.mask, disk.read(folder, word.mask))
  }

  picture = png.decode(file, is_mask: true) catch picture.Unreadable(e) { fail bad(name, e.why) }
  Mask.of(picture, word.x, word.y, tone) catch problem { fail bad(name, problem.message) }
}

// Whether a picture is written out in audit.json, and isn't a file's name.
fn is_inline(text: Str) -> Bool { text.starts_with("data:") }

const inline_prefix = "data:image/png;base64,"

fn read_inline(name: Str, url: Str) -> List<u8> {
  encoded =
    url.strip_prefix(inline_prefix) else fail bad(name, "expected it to begin with {inline_prefix}")
  codec.from_base64_exact(encoded, codec.base64_standard)
    else fail bad(name, "it isn't valid base64")
}

fn load_layers(folder: Path, texts: [Text]) -> List<Paint> {
  load_each(
    List.filled_by(texts.size, i => Entry.of(texts[i], "layer", i)),
    layer => load_paint(folder, layer),
  )
}

fn load_paint(folder: Path, entry: Entry) -> Paint {
  reading_picture(entry.name, () => load_background(folder, entry).into_paint())
}

fn load_background(folder: Path, entry: Entry) -> Background {
  Entry { text, name, .. } = entry
  if is_inline(text) {
    return reading_picture(name, () => Background.open_png(:bytes(read_inline(name, text))))
  }

  if colors.parse(text) is some(solid) {
    check_hides_no_file(folder, text)
    return :paint(:solid(solid.rgba))
  }

  if is_gradient(text) {
    if text.strip_prefix("linear-gradient(") is some(rest)
        and gradient.parse(rest.trim_suffix(")")) is some(linear) {
      return :paint(:gradient(linear))
    }

    example = "linear-gradient(to right, white, #0008 80%)"
    fail bad(name, "expected a gradient like {example}, with named, hex, rgb, hsl or hwb colors")
  }

  reading_picture(name, () => Background.open(disk.open_source(folder, text)))
}

fn is_file_name(text: Str) -> Bool {
  not is_inline(text) and colors.parse(text) is none and not is_gradient(text)
}

// Fails if this color or gradient is a color's name, and a file's too.
fn check_hides_no_file(folder: Path, text: Str) {
  if text.bytes.all(c => c.is_letter()) and disk.may_be_file(disk.locate(folder, text)) {
    fail bad(text, "it's a color and a file, so write ./{text} for the file, or the color in hex")
  }
}

fn is_gradient(text: Str) -> Bool { text.contains("-gradient(") and text.ends_with(")") }
