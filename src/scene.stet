// A background with translucent layers over it, which is what the words are drawn on.
import ./color { Rgba }
import ./gradient { Gradient }
import ./mask { Mask }
import ./picture { Picture, Side }

pub type Paint = solid(Rgba) | gradient(Gradient) | picture(Picture)

// Pictures are never scaled, so each has the scene's size. The layers go from the bottom up.
pub type Scene {
  pub readonly width: Side,
  pub readonly height: Side,
  background: Paint,
  layers: [Paint],
}

pub table Problem  | message: Str {
  no_size          | "a color or a gradient needs the audit's \"size\""
  wrong_size       | "it isn't the audit's \"size\", and pictures aren't scaled"
  wrong_layer_size | "a layer is a picture of another size, and pictures aren't scaled"
  translucent      | "it isn't opaque, so list it in \"layers\", over what shows through it"
}

pub fn Scene.of(take background: Paint, layers: [Paint], size: (Side, Side)?) -> Scene {
  (width, height) = size else background.size() else fail Problem.no_size
  if not background.suits(width, height) { fail Problem.wrong_size }
  if not layers.all(layer => layer.suits(width, height)) { fail Problem.wrong_layer_size }
  if not background.is_opaque() { fail Problem.translucent }
  Scene { width, height, background, layers }
}

fn Paint.size(self) -> (Side, Side)? {
  if self is :picture(picture) { (picture.width, picture.height) } else { none }
}

fn Paint.suits(self, width: Side, height: Side) -> Bool {
  (@size() else return true) == (width, height)
}

fn Paint.is_opaque(self) -> Bool {
  match self {
    :solid(shade) => color.alpha(shade) == 255
    :gradient(gradient) => gradient.is_opaque()
    :picture(picture) => picture.is_opaque()
  }
}

// The pixels under a word's letters, in the mask's order. No others are drawn.
pub fn Scene.under(self, mask: Mask) -> List<Rgba> {
  require mask.fits(@width, @height)

  // A word's runs are short, so they're joined into one long row before they're blended.
  var pixels = List.filled(mask.coverage.size, color.clear), layer_pixels = List<Rgba>()
  @gather(@background, mask, edit pixels)
  for layer in @layers {
    layer_pixels.grow_to(pixels.size, color.clear)
    @gather(layer, mask, edit layer_pixels)
    color.blend_row(edit pixels, layer_pixels)
  }

  pixels
}

// Every pixel, with one more layer on top.
pub fn Scene.draw(self, overlay: Rgba) -> Picture {
  var pixels = List.filled(@width * @height, color.clear)
  pixels.parallel_chunks(@width, (start, edit row) => {
    y = start / @width
    var layer_pixels = List.filled(row.size, color.clear)
    @fill(@background, 0, y, edit row)
    for layer in @layers {
      @fill(layer, 0, y, edit layer_pixels)
      color.blend_row(edit row, layer_pixels)
    }

    layer_pixels.fill(overlay)
    color.blend_row(edit row, layer_pixels)
  })

  Picture { width: @width, height: @height, pixels }
}

fn Scene.gather(self, paint: Paint, mask: Mask, edit out: [Rgba]) {
  var at = 0
  for run in mask.runs {
    @fill(paint, run.x, run.y, edit out[at..at + run.length])
    at += run.length
  }
}

// Writes one paint's pixels from (x, y) rightward.
fn Scene.fill(self, paint: Paint, x: Int, y: Int, edit out: [Rgba]) {
  match paint {
    :solid(shade) => out.fill(shade)
    :gradient(gradient) => gradient.fill(@width, @height, x, y, edit out)
    :picture(picture) => out.copy_from(picture.row(y)[x..x + out.size])
  }
}
