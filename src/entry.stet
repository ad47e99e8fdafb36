// A background, a layer or a mask, as it's written in audit.json.
import codec
import colors
import ./background { Background }
import ./bad_input { bad, load_each, reading_picture }
import ./color { Rgba }
import ./crop { Position }
import ./disk
import ./gradient
import ./job
import ./paint { Paint }

type Kind = data_url | color(Rgba) | gradient | file

// Messages and the report use its `name`. Most mistakes in it are only found when it's opened,
// which keeps them in the order that NOTES.md gives.
pub type Entry {
  text: Text,
  kind: Kind,
  pub readonly name: Text,
  pub readonly position: Position? = none,
}

// `title` stands in for a data URL, which is too long to print. A mask can't be CSS, so one that's
// called `red` is a file.
fn Entry.of(text: Str, title: Str, may_be_css: Bool) -> Entry {
  kind: Kind = if text.starts_with("data:") {
    :data_url
  } else if not may_be_css {
    :file
  } else if colors.parse(text) is some(solid) {
    :color(solid.rgba)
  } else if text.contains("-gradient(") and text.ends_with(")") {
    :gradient
  } else {
    :file
  }

  Entry { text, kind, name: if kind is :data_url { title } else { text } }
}

pub fn Entry.background(folder: Path, written: job.Background, index: Size) -> Entry {
  title = "background {index + 1}"
  match written {
    :plain(text) => Entry.of(text, title, may_be_css: true)
    :placed(job.Placed { picture, position }) => {
      entry = Entry { ..Entry.of(picture, title, may_be_css: true), position }
      match entry.kind {
        :data_url | :file => return entry
        // If a file has this color's name, opening it fails with a more helpful message.
        :color(_) => _ = entry.open(folder)
        :gradient => {}
      }

      fail bad(entry.name, "\"picture\" can't be a color or a gradient")
    }
  }
}

pub fn Entry.layers(texts: [Text]) -> List<Entry> {
  List.filled_by(texts.size, i => Entry.of(texts[i], "layer {i + 1}", may_be_css: true))
}

pub fn Entry.mask(word: job.Word) -> Entry {
  Entry.of(word.mask, "the mask of \"{word.text}\"", may_be_css: false)
}

pub fn Entry.file_name(self) -> Text? {
  if @kind is :file { @text } else { none }
}

// A picture's pixels aren't decoded until it's drawn.
pub fn Entry.open(self, folder: Path) -> Background {
  reading_picture(@name, () => match @kind {
    :data_url => Background.open_png(:bytes(@bytes(folder)))
    :color(shade) => {
      check_hides_no_file(folder, @text)
      Background.paint(:solid(shade))
    }
    :gradient => Background.paint(:gradient(parse_gradient(@text)))
    :file => Background.open(disk.open_source(folder, @text))
  })
}

// Decodes all of a picture.
pub fn Entry.paint(self, folder: Path) -> Paint {
  reading_picture(@name, () => @open(folder).into_paint())
}

pub fn load_layers(folder: Path, texts: [Text]) -> List<Paint> {
  load_each(Entry.layers(texts), layer => layer.paint(folder))
}

const data_url_prefix = "data:image/png;base64,"

// The whole of a picture's file.
pub fn Entry.bytes(self, folder: Path) -> List<u8> {
  if @kind is not :data_url { return disk.read(folder, @text) }

  encoded = @text.strip_prefix(data_url_prefix)
    else fail bad(@name, "expected it to begin with {data_url_prefix}")
  codec.from_base64_exact(encoded, codec.base64_standard)
    else fail bad(@name, "it isn't valid base64")
}

// Fails if this color is written as its name, and that's a file's name too.
fn check_hides_no_file(folder: Path, text: Str) {
  if text.bytes.all(c => c.is_letter()) and disk.may_be_file(disk.locate(folder, text)) {
    fail bad(text, "it's a color and a file, so write ./{text} for the file, or the color in hex")
  }
}

fn parse_gradient(text: Str) -> gradient.Gradient {
  if text.strip_prefix("linear-gradient(") is some(rest)
      and gradient.parse(rest.trim_suffix(")")) is some(linear) {
    return linear
  }

  example = "linear-gradient(to right, white, #0008 80%)"
  fail bad(text, "expected a gradient like {example}, with named, hex, rgb, hsl or hwb colors")
}
