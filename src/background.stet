// Draws a background with its layers, a row at a time.
import ./area { Area }
import ./jpeg
import ./lanes { Group }
import ./paint { Paint }
import ./picture { Picture, Side, Unreadable }
import ./png
import ./scene { Scene }

pub type Background = paint(Paint)

pub table Problem  | message: Str {
  no_size          | "a color or a gradient needs the audit's \"size\""
  wrong_size       | "it isn't the audit's \"size\", and pictures aren't scaled"
  wrong_layer_size | "a layer is a picture of another size, and pictures aren't scaled"
  translucent      | "it isn't opaque, so list it in \"layers\", over what shows through it"
}

pub fn decode(file: [u8]) -> Picture {
  if file.starts_with(jpeg.signature) { return jpeg.decode(file) }
  if file.starts_with(png.signature) { return png.decode(file) }
  fail Unreadable { why: "it isn't a PNG or a JPEG" }
}

// Pictures are never scaled, so the background and the layers have to agree with the audit's size.
pub fn Background.size(self, layers: [Paint], wanted: (Side, Side)?) -> (Side, Side) {
  :paint(paint) = self
  own = paint.size()
  size = wanted else own else fail Problem.no_size
  if (own else size) != size { fail Problem.wrong_size }
  if layers.any(layer => (layer.size() else size) != size) { fail Problem.wrong_layer_size }
  size
}

// Passes `visit` each row that's in the scene's area, from the top, with the layers over it.
pub fn Background.draw<E>(self, scene: Scene, visit: fn(Int, [Group]) fails E) {
  :paint(paint) = self
  if not paint.is_opaque() { fail Problem.translucent }
  paint.each_row(scene.width, scene.height, scene.area, (y, edit row) => {
    scene.cover(y, edit row)
    visit(y, row)
  })
}

// Fails if the background can't be drawn.
pub fn Background.check(self, width: Side, height: Side) {
  @draw(Scene.of([], width, height, Area.nothing()), (_, _) => {})
}
