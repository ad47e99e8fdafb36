// What the tests in this folder share. Each of the other files runs the whole command, on one
// topic.
import codec
import ../helpers { plain_png, sketch }

pub fn data_url(file: [u8]) -> Text { "data:image/png;base64,{codec.base64(file)}" }

// A mask that's all letters, as a data URL.
pub fn block(width: Size, height: Size) -> Text {
  data_url(plain_png(sketch(List.filled(height, "o".repeat(width)[..]))))
}

// Adds layers to a whole audit.
pub fn with_layers(job_text: Str, layers: [Str]) -> Text {
  list = layers.map(layer => "\"{layer}\"").join(", ")
  job_text.replace(`"backgrounds"`, "\"layers\": [{list}], \"backgrounds\"")
}

// How a report ends if a white word is on white, and needs 4.5:1.
pub const fixed_on_white = """
  Faintest dark overlay:  #00000089, opacity 137/255 (53.8%)
  Faintest light overlay: none works
  Proposed: put #00000089 under the text. Measured again, every word passes (lowest 4.54:1).
  """
