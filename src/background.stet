// Draws a background with its layers, a row at a time.
import ./area { Area }
import ./jpeg { Jpeg }
import ./lanes { Group }
import ./paint { Paint }
import ./picture { Side, Unreadable }
import ./png
import ./scene { Scene }

pub type Background = paint(Paint) | jpeg(Jpeg)

pub table Problem  | message: Str {
  no_size          | "a color or a gradient needs the audit's \"size\""
  wrong_size       | "it isn't the audit's \"size\", and pictures aren't scaled"
  wrong_layer_size | "a layer is a picture of another size, and pictures aren't scaled"
  translucent      | "it isn't opaque, so list it in \"layers\", over what shows through it"
}

pub fn Background.open(take file: List<u8>) -> Background {
  if file.starts_with(jpeg.signature) { return :jpeg(Jpeg.open(file)) }
  if file.starts_with(png.signature) { return :paint(:picture(png.decode(file))) }
  fail Unreadable { why: "it isn't a PNG or a JPEG" }
}

// Decodes all of it, for use as a layer.
pub fn Background.into_paint(take self) -> Paint {
  match take self {
    :paint(paint) => paint
    :jpeg(photo) => :picture(photo.picture())
  }
}

// Pictures are never scaled, so the background and the layers have to agree with the audit's size.
pub fn Background.size(self, layers: [Paint], wanted: (Side, Side)?) -> (Side, Side) {
  own: (Side, Side)? = match self {
    :paint(paint) => paint.size()
    :jpeg(photo) => photo.turn.size(photo.size())
  }

  size = wanted else own else fail Problem.no_size
  fits = (own else size) == size
  if fits and layers.all(layer => (layer.size() else size) == size) { return size }

  // Damage is reported first.
  _ = @each_row(size.0, size.1, Area.nothing(), (_, edit _) => {})
  fail if fits { Problem.wrong_layer_size } else { Problem.wrong_size }
}

// Passes `visit` each row that's in the scene's area, from the top, with the layers over it.
pub fn Background.draw<E>(self, scene: Scene, visit: fn(Int, [Group]) fails E) {
  is_opaque = @each_row(scene.width, scene.height, scene.area, (y, edit row) => {
    scene.cover(y, edit row)
    visit(y, row)
  })

  if not is_opaque { fail Problem.translucent }
}

// Fails if the background can't be drawn.
pub fn Background.check(self, width: Side, height: Side) {
  @draw(Scene.of([], width, height, Area.nothing()), (_, _) => {})
}

// Returns whether the whole background is opaque.
fn Background.each_row<E>(
  self,
  width: Side,
  height: Side,
  area: Area,
  visit: fn(Int, edit [Group]) fails E,
) -> Bool {
  match self {
    :paint(paint) => paint.each_row(width, height, area, visit)
    :jpeg(photo) if photo.turn.is_upright() => {
      photo.each_row(area, visit)
      true
    }
    :jpeg(photo) => Paint.picture(photo.picture()).each_row(width, height, area, visit)
  }
}
