// Writes the audits for the tests in this folder. Each file here runs the whole command on one
// topic, by `with_audit` in ../main.tests.
import codec
import ../helpers { plain_png, sketch }

pub fn data_url(file: [u8]) -> Text { "data:image/png;base64,{codec.base64(file)}" }

// A mask that's all letters, as a data URL.
pub fn block(width: Size, height: Size) -> Text {
  data_url(plain_png(sketch(List.filled(height, "o".repeat(width)[..]))))
}

// Writes a word for `audit_of`. `more` has any other fields.
pub fn word(text: Str, mask: Str, ink: Str = "white", more: Str = "") -> Text {
  object([field("text", text), field("mask", mask), field("color", ink), more])
}

// A word of a single pixel.
pub fn dot(text: Str, ink: Str = "white", more: Str = "") -> Text {
  word(text, block(1, 1), ink, more)
}

// A white word, whose mask is two pixels wide unless the test writes another.
pub const hi = word("Hi", "word.png", more: `"letters": "light"`)

// Writes a screen for `audit_of`. `more` has any other fields.
pub fn screen(name: Str, width: Int, height: Int, words: [Text], more: Str = "") -> Text {
  object([field("name", name), "\"size\": [{width}, {height}]", list("words", words), more])
}

// Writes an audit.json, leaving out whatever is empty. `ratio` and `step` go in just as they're
// given.
pub fn audit_of(
  backgrounds: [Text],
  words: [Text] = [],
  screens: [Text] = [],
  size: (Int, Int)? = none,
  ratio: Str = "4.5",
  step: Str = "",
  letters: Str = "",
) -> Text {
  object([
    "\"ratio\": {ratio}",
    if step.is_empty() { "" } else { "\"step\": {step}" },
    if size is some((width, height)) { "\"size\": [{width}, {height}]" } else { "" },
    if letters.is_empty() { "" } else { field("letters", letters) },
    list("backgrounds", quoted(backgrounds)),
    list("words", words),
    list("screens", screens),
  ])
}

// Adds layers to a whole audit.
pub fn with_layers(job_text: Str, layers: [Text]) -> Text {
  job_text.replace(`"backgrounds"`, "{list("layers", quoted(layers))}, \"backgrounds\"")
}

fn object(fields: [Text]) -> Text { "\{{fields.filter(each => not each.is_empty()).join(", ")}}" }

fn field(name: Str, text: Str) -> Text { "\"{name}\": \"{text}\"" }

fn list(name: Str, items: [Text]) -> Text {
  if items.is_empty() { "" } else { "\"{name}\": [{items.join(", ")}]" }
}

fn quoted(texts: [Text]) -> List<Text> { texts.map(text => "\"{text}\"") }

// How a report ends if a white word is on white, and needs 4.5:1.
pub const fixed_on_white = """
  Faintest dark overlay:  #00000089, opacity 137/255 (53.8%)
  Faintest light overlay: none works
  Proposed: put #00000089 under the text. Measured again, every word passes (lowest 4.54:1).
  """

// These two are written out, so that a test can change any part of their text. In each, "small"
// fails on photo.png.
pub const job = """
  \{"ratio": 4.5, "size": [4, 2], "backgrounds": ["photo.png", "#111"], "letters": "light", "words": [
    \{"text": "Big", "mask": "word.png", "color": "white", "ratio": 3},
    \{"text": "small", "mask": "word.png", "x": 2, "y": 1, "color": "#fff"}]}
  """

pub const screens_job = """
  \{"ratio": 4.5, "letters": "light", "backgrounds": ["photo.png", "#111"], "screens": [
    \{"name": "desktop", "size": [8, 4], "words": [
      \{"text": "Big", "mask": "word.png", "color": "white", "ratio": 3}]},
    \{"name": "phone", "size": [2, 2], "position": [70, 50], "layers": [], "words": [
      \{"text": "small", "mask": "./word.png", "y": 1, "color": "#fff"}]}]}
  """

pub const small_jpeg: [u8] = embed "../../samples/jpeg/gray.2b0ec0ef.jpg"
